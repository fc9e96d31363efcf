import test_tabs { css, open_tab }
import server/scenarios { anonymous }
import ./account { joined, signed_in }
import ./actors
import ./helpers/actor { own_line, send_in }
import ./helpers/sheets { add_production, close_production }
import ./main { play }
import ./sample

test "staff add a production and close it" with scenarios, test_tabs {
  play(() => {
    tab = signed_in("admin").open_tab("/wardrobe")
    expect tab.has_text(css("main"), "There are no productions yet.")
    for title in ["Hamlet", "Our Town"] {
      tab.click("New production")
      tab.type("Title", title)
      tab.type("Sheets due (optional)", "2027-03-20")
      tab.click("Add")
    }

    tab.click("Edit Hamlet")
    tab.click("Take new sheets")
    tab.click("Save")
    expect tab.texts(css(".productions h2")) == ["Our Town", "Hamlet"]
    expect tab.texts(css(".productions .status")) == ["Open", "Closed"]
    expect tab.is_visible("Sheets due Mar 20, 2027")
  })
}

test "nobody but staff lists or adds productions" with scenarios, test_tabs {
  play(() => {
    adding = Server.productions.add(Details { title: "Hamlet", due: none, is_open: true })
    member = joined("bo")
    expect anonymous().send(adding) fails e and e.kind is :signed_out
    expect member.send(adding) fails e and e.kind is :forbidden
    expect member.open_tab("/wardrobe").is_visible("This is for wardrobe staff")
  })
}

test "the front page names no production and has no form, even if just one is open"
    with scenarios, test_tabs {
  play(() => {
    id = signed_in("admin").send(Server.sample.load())
    tab = if each(false, true) { joined("bo").open_tab("/") } else { open_tab("/") }
    expect tab.is_visible("To send your measurements, ask the wardrobe for the form's link.")
    expect tab.count(css("form")) == 0
    for secret in ["Twelfth Night", id[..]] {
      expect not tab.screen().contains(secret) and not tab.received_text().contains(secret)
    }

    tab.click("Wardrobe staff sign in here")
    expect tab.address() == "/wardrobe"
  })
}

test "a copied address opens its own production alone, and once closed reads as a made-up one"
    with scenarios, test_tabs {
  play(() => {
    admin = signed_in("admin")
    workroom = admin.open_tab("/wardrobe")
    workroom.click("Load the sample")
    workroom.click("Copy the form's link")
    copied = workroom.copied() else ""
    id = copied.cut_text("/measure/").1 else panic("it's a form's address")
    hamlet = add_production(admin)

    tab = open_tab("/measure/{id}", browser: "phone")
    expect tab.texts(css("h1")) == ["Twelfth Night (sample)"]
    tab.type("Your name", "Ann")
    tab.type("Waist", "30")
    tab.click("Send to the wardrobe")
    expect own_line(tab.address().strip_prefix("/sheet#") else "", :waist).status is :unchecked
    expect not tab.received_text().contains("Hamlet") and not tab.received_text().contains(hamlet)

    workroom.visit("/wardrobe")
    workroom.click("Edit Twelfth Night (sample)")
    workroom.click("Take new sheets")
    workroom.click("Save")
    pages = [id, "made-up"].map(address => {
      tab.visit("/measure/{address}")
      expect tab.texts(css("h1")) == ["This production isn't taking sheets"]
      (tab.title(), tab.screen().replace(address, "the address"))
    })

    expect pages[0] == pages[1]
  })
}

test "a sheet for an unknown production is refused just as one for a closed one is" with scenarios {
  play(() => {
    admin = signed_in("admin")
    hamlet = add_production(admin)
    close_production(admin)
    for id in [hamlet[..], hamlet.first_bytes(31), "made-up", ""] {
      expect anonymous().send(Server.actors.open_production(id)) is none
      expect send_in(id, "Ann", [(:waist, "30")]) fails e
        and e.kind is :invalid
        and e.message == "This production is no longer taking sheets. Please contact the wardrobe."
    }
  })
}
