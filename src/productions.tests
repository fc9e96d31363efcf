import test_tabs { css }
import server/scenarios { anonymous }
import ./account { joined, signed_in }
import ./main { play }

test "staff add a production and close it" with scenarios, test_tabs {
  play(() => {
    tab = signed_in("admin").open_tab("/wardrobe")
    expect tab.has_text(css("main"), "There are no productions yet.")
    for title in ["Hamlet", "Our Town"] {
      tab.click("New production")
      tab.type("Title", title)
      tab.type("Sheets due (optional)", "2027-03-20")
      tab.click("Add")
    }

    tab.click("Edit Hamlet")
    tab.click("Take new sheets")
    tab.click("Save")
    expect tab.texts(css(".productions h2")) == ["Our Town", "Hamlet"]
    expect tab.texts(css(".productions .status")) == ["Open", "Closed"]
    expect tab.is_visible("Sheets due Mar 20, 2027")
  })
}

test "nobody but staff lists or adds productions" with scenarios, test_tabs {
  play(() => {
    adding = Server.productions.add(Details { title: "Hamlet", due: none, is_open: true })
    member = joined("bo")
    expect anonymous().send(adding) fails e and e.kind is :signed_out
    expect member.send(adding) fails e and e.kind is :forbidden
    expect member.open_tab("/wardrobe").is_visible("This is for wardrobe staff")
  })
}
