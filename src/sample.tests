import test_tabs { css, open_tab }
import server/scenarios { wait }
import ./account { sign_in_by_form, signed_in }
import ./helpers/page { on_line }
import ./main { play }
import ./people { invited }

test "an admin loads the sample, which has a sheet at each stage" with scenarios, test_tabs {
  play(() => {
    tab = signed_in("admin").open_tab("/wardrobe")
    tab.click("Load the sample")
    expect tab.texts(css("tbody a"))
      == ["Gus Lindqvist", "Hélène Duval", "June Park", "Marcus Bell", "Priya Raman", "Tom Okafor"]
    expect tab.texts(css("tbody .status"))
      == ["To check", "Ready to cut", "Has blanks", "To check", "To check", "With the actor"]
    expect tab.texts(css(".stats dd")) == ["3", "9", "3", "2", "0"]
    tab.click("Tom Okafor")
    expect tab.texts(css(".doubt")) == [
      "Neck is usually between 9½ in and 22 in.",
      "Rise and inside leg add up to 39 in, which is 4 in off waist to floor. They should be within 1½ in.",
    ]
    expect tab.count(css("[aria-label=Legs] .doubt")) == 1
    expect tab.is_visible("Tom Okafor gave no email, so pass on the link yourself.")
  })
}

test "only an admin loads the sample, and only once" with scenarios {
  play(() => {
    (admin, (cutter, _)) = (signed_in("admin"), invited("cutter", :staff))
    expect not cutter.send(Server.sample.may_load())
    expect cutter.send(Server.sample.load()) fails e and e.kind is :forbidden
    _ = admin.send(Server.sample.load())
    expect not admin.send(Server.sample.may_load())
    expect admin.send(Server.sample.load()) fails e and e.message.contains("already been loaded")
  })
}

test "the example in README.md runs as it's told" with scenarios, test_tabs {
  play(() => {
    tab = open_tab("/wardrobe")
    sign_in_by_form(tab, "admin", "a-password")
    for label in ["Load the sample", "Hélène Duval", "centimeters"] { tab.click(label) }
    expect tab.texts(on_line(:waist, ":is(.verdict, .figure)")) == ["✓ Accepted", "74 cm"]
    for label in ["Retake Waist", "Send back 1 ticked", "Send back", "Copy link"] {
      tab.click(label)
    }

    copied = tab.copied() else ""
    own = open_tab("/sheet#{copied.cut('#').1 else ""}", browser: "private window")
    expect own.is_visible("Please take 1 measurement again")
    own.click("centimeters")
    own.type("Waist", "77")
    own.click("Send to the wardrobe")
    wait(3s)
    expect tab.texts(css(".flagged h3, .flag"))
      == ["Mourning gown", "Waist has gone from 74 cm to 77 cm."]
    expect tab.texts(css(".history li")).map(it => it.cut_text(" from").0) == ["77 cm", "74 cm"]
  })
}
