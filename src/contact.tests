import test_tabs { css }
import server/scenarios
import ./actors { own_line, send_corrections }
import ./cast { receive_anns_sheet }
import ./main { play }
import ./review { open_review }
import ./notes

test "a replaced link stops working, and the new one opens the same sheet"
    with scenarios, test_tabs {
  play(() => {
    ann = receive_anns_sheet()
    tab = open_review(ann)
    expect tab.is_visible("Retakes are emailed to ann@example.com.")
    tab.click("Replace link")
    tab.click("Replace it")
    tab.click("Copy link")
    copied = tab.copied() else ""
    expect own_line(copied.cut('#').1 else "", :waist).status is :unchecked
    expect own_line(ann.link, :waist) fails e and e.kind is :not_found
    expect send_corrections(ann.link, [(:waist, "31")]) fails e and e.kind is :not_found
  })
}

test "deleting a sheet ends its link, and takes its notes with it" with scenarios, test_tabs {
  play(() => {
    ann = receive_anns_sheet()
    ann.designer.send(Server.notes.add(ann.id, "Sent twice"))
    tab = open_review(ann)
    tab.click("Delete this sheet")
    tab.click("Delete it")
    expect tab.has_text(css("main"), "No sheets have come in yet.")
    expect ann.designer.send(Server.notes.list(ann.id)).is_empty()
    expect own_line(ann.link, :waist) fails e and e.kind is :not_found
  })
}
