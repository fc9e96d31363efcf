// Filling in the public form, and sending it.
import test_tabs { css, open_tab }
import server/scenarios { wait }
import ../share/lengths { centimeters, inches }
import ./account { signed_in }
import ./helpers/actor { own_line }
import ./helpers/page { form_with_name, link_in, on_line }
import ./helpers/sheets { add_production, close_production }
import ./main { play }
import ./productions

test "switching units on the form leaves what was typed in its own unit, even after a reload"
    with scenarios, test_tabs {
  play(() => {
    tab = form_with_name()
    tab.type("Waist", "30 1/2")
    for unit in ["centimeters", "inches", "centimeters"] { tab.click(unit) }
    tab.type("Hips", "101,5")
    if each(false, true) {
      wait(2s)
      tab.reload()
    }

    expect tab.value("Waist") == "30 1/2" and tab.texts(on_line(:waist, ".unit")) == ["in"]
    expect tab.texts(css(".hint")) == ["Kept as you entered it, which is ≈ 77.5 cm."]
    tab.click("Send to the wardrobe")
    expect own_line(link_in(tab), :waist).length == inches("30.5")
    expect own_line(link_in(tab), :hips).length == centimeters("101.5")
  })
}

test "a line keeps its unit while it's edited, and takes the chosen one once it's cleared"
    with scenarios, test_tabs {
  play(() => {
    tab = form_with_name()
    tab.type("Waist", "30")
    tab.type("Hips", "40")
    tab.click("centimeters")
    tab.type("Waist", "30.5")
    tab.type("Hips", "")
    tab.type("Hips", "102")
    tab.click("Send to the wardrobe")
    expect own_line(link_in(tab), :waist).length == inches("30.5")
    expect own_line(link_in(tab), :hips).length == centimeters("102")
  })
}

test "the form explains each mistake, and Enter doesn't send it" with scenarios, test_tabs {
  play(() => {
    tab = form_with_name()
    tab.click("Send to the wardrobe")
    expect tab.is_visible("Enter at least one measurement.")
    tab.type("Waist", "thirty")
    wait(1s)
    tab.click("Send to the wardrobe")
    expect tab.is_visible("Waist on line 6 can't be read.") and tab.value("Waist") == "thirty"
    tab.type("Waist", "30")
    form_address = tab.address()
    tab.press_in("Waist", "enter")
    expect tab.is_focused("Hips") and tab.address() == form_address
    tab.type("Your name", " ")
    tab.click("Send to the wardrobe")
    expect tab.is_visible("Enter your name, in up to 80 characters.")
  })
}

test "a form that was open as its production closed says so, and keeps what was typed"
    with scenarios, test_tabs {
  play(() => {
    tab = form_with_name()
    tab.type("Waist", "30 1/4")
    close_production(signed_in("admin"))
    tab.click("Send to the wardrobe")
    expect tab.is_visible(
      "This production is no longer taking sheets. Please contact the wardrobe."
    )
    expect tab.has_text(css("body"), "30 1/4")
    tab.reload()
    expect tab.is_visible("Your name: Ann") and tab.is_visible("Waist: 30 1/4")
    tab.click("Discard")
    expect not tab.has_text(css("body"), "30 1/4")
  })
}

test "a half-filled form is still there after a second production opens" with scenarios, test_tabs {
  play(() => {
    tab = form_with_name()
    tab.type("Waist", "30")
    hamlets_form = tab.address()
    tab.hide()
    our_town = add_production(signed_in("admin"), title: "Our Town")
    wait(5m)
    tab.show()
    wait(3s)
    tab.visit("/measure/{our_town}")
    expect tab.value("Waist") == "" and not tab.screen().contains("Ann")
    tab.click("centimeters")
    tab.visit(hamlets_form)
    expect tab.value("Your name") == "Ann" and tab.value("Waist") == "30"
    tab.click("Send to the wardrobe")
    expect own_line(link_in(tab), :waist).length == inches("30")
  })
}

test "an actor sees their own production's due date, and is told if they're late"
    with scenarios, test_tabs {
  play(() => {
    ids = ["Hamlet", "Our Town"].map(title => add_production(signed_in("admin"), title: title))
    wait(24h)
    tab = open_tab("/measure/{ids[1]}")
    expect tab.texts(css("h1")) == ["Our Town"]
      and tab.is_visible("Please send this by Mar 2, 2027.")
    wait(24h)
    tab.reload()
    expect tab.is_visible("This was due on Mar 2, 2027, so please send it soon.")
  })
}

test "a sheet is saved once, and its actor gets the link, whatever the network does"
    with scenarios, test_tabs {
  play(() => {
    tab = form_with_name()
    tab.type("Waist", "30")
    tab.set_network(each(:lost_request(1), :lost_reply(1), :repeat(5s)))
    tab.click("Send to the wardrobe")
    wait(45s)
    expect own_line(link_in(tab), :waist).length == inches("30")
    expect signed_in("admin").send(Server.productions.list())[0].sheets == 1
  })
}

test "all that an actor writes about themselves reaches the designer" with scenarios, test_tabs {
  play(() => {
    form = form_with_name()
    form.type("Your part (optional)", "Ophelia")
    form.type("Email for retakes (optional)", "ann@example.com")
    form.type("Anything else we should know? (optional)", "No wool")
    form.type("Height", "5'6")
    form.click("Send to the wardrobe")
    tab = signed_in("admin").open_tab("/wardrobe")
    tab.click("Hamlet")
    tab.click("Ann")
    expect tab.is_visible("Ophelia") and tab.is_visible("“No wool”")
    expect tab.is_visible("Retakes are emailed to ann@example.com.")
    expect tab.texts(on_line(:height, ".figure")) == ["66 in"]
  })
}
