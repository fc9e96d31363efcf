import test_tabs { BrowserTab, css }
import server/scenarios { TestClient, anonymous, checkpoint, last_as_reply, wait }
import ../share/lengths { inches }
import ./account { joined }
import ./cast
import ./helpers/actor { own_line, send_corrections }
import ./helpers/page { open_review }
import ./helpers/sheets {
  Received, beside, listed_cy, listed_sheet, receive_anns_sheet, sample_sheet,
}
import ./helpers/staff {
  cut, edit_particulars, enter, garment_named, garments, link_now, replace_link, send_lines_back,
  strike_as_seen, undo,
}
import ./main { play, play_without_mail }
import ./notes
import ./people { invited }

test "a replaced link stops working, and the new one opens the same sheet"
    with scenarios, test_tabs {
  play(() => {
    ann = receive_anns_sheet()
    tab = open_review(ann)
    expect tab.is_visible("Retakes are emailed to ann@example.com.")
    tab.click("Replace link")
    tab.click("Replace it")
    tab.click("Copy link")
    copied = tab.copied() else ""
    expect own_line(copied.cut('#').1 else "", :waist).status is :unchecked
    expect own_line(ann.link, :waist) fails e and e.kind is :not_found
    expect send_corrections(ann.link, [(:waist, "31")]) fails e and e.kind is :not_found
  })
}

test "deleting a sheet ends its link, and takes its notes with it" with scenarios, test_tabs {
  play(() => {
    ann = receive_anns_sheet()
    ann.designer.send(Server.notes.add(ann.id, "Sent twice"))
    tab = open_review(ann)
    tab.click("Delete this sheet")
    tab.click("Delete it")
    expect tab.has_text(css("main"), "No sheets have come in yet.")
    expect ann.designer.send(Server.notes.list(ann.id)).is_empty()
    expect own_line(ann.link, :waist) fails e and e.kind is :not_found
  })
}

test "an actor who owes a retake is mailed their new link" with scenarios {
  play(() => {
    ann = receive_anns_sheet()
    send_lines_back(ann, [:whole_arm])
    wait(1m)
    since = checkpoint()
    replace_link(ann)
    wait(1m)
    mail = last_as_reply(since.outgoing_calls("MAIL ann@example.com"))
    expect mail.contains(link_now(ann)) and not mail.contains(ann.link)
  })
}

test "staff can shut out a stranger who is mailed a link because of a mistyped address"
    with scenarios, test_tabs {
  play(() => {
    (since, ann) = (checkpoint(), receive_anns_sheet())
    send_lines_back(ann, [:whole_arm])
    wait(1m)
    expect last_as_reply(since.outgoing_calls("MAIL ann@example.com")).contains(ann.link)

    tab = open_review(ann)
    tab.click("Wrong email")
    tab.click("Remove the address")
    send_lines_back(ann, [:waist])
    wait(1m)
    expect since.outgoing_calls("MAIL").size == 1
    expect own_line(ann.link, :waist) fails e and e.kind is :not_found
    tab.click("Copy link")
    copied = tab.copied() else ""
    expect own_line(copied.cut('#').1 else "", :whole_arm).status is :sent_back
  })
}

test "a sheet isn't deleted if it has gained a figure since it was seen" with scenarios {
  play(() => {
    ann = receive_anns_sheet()
    seen = Seen.of(ann.designer.send(Server.contact.details(ann.id)))
    send_corrections(ann.link, [(:neck, "14")])
    expect ann.designer.send(Server.contact.delete_sheet(ann.id, seen)) fails e
      and e.code == "changed_elsewhere"
  })
}

test "a sheet isn't deleted along with a note that was written after the question was asked"
    with scenarios, test_tabs {
  play(() => {
    ann = receive_anns_sheet()
    tab = open_review(ann)
    tab.click("Delete this sheet")
    ann.designer.send(Server.notes.add(ann.id, "Keep this one. The other is the mistake."))
    wait(3s)
    tab.click("Delete it")
    expect ann.designer.send(Server.notes.list(ann.id)).size == 1
  })
}

type Addition = correction | fitting | note | note_in_place_of_another

test "whatever is added while Delete is on its way stops it, until that has been seen"
    with scenarios, test_tabs {
  play(() => {
    ann = receive_anns_sheet()
    ann.designer.send(Server.notes.add(ann.id, "Sent twice?"))
    tab = open_review(ann)
    tab.click("Delete this sheet")
    tab.set_network(:late_request(5s))
    tab.click("Delete it")
    match each(Addition.all) {
      :correction => send_corrections(ann.link, [(:waist, "30")])
      :fitting => enter(ann, :neck, inches("14"))
      :note => ann.designer.send(Server.notes.add(ann.id, "No"))
      :note_in_place_of_another => {
        first = copy ann.designer.send(Server.notes.list(ann.id))[0]
        ann.designer.send(Server.notes.remove(ann.id, first.id))
        ann.designer.send(Server.notes.add(ann.id, "No"))
      }
    }

    tab.set_network(:ok)
    wait(20s)
    listing = Server.cast.list(ann.production_id)
    expect ann.designer.send(listing).rows.size == 1
    tab.click("Delete this sheet")
    tab.click("Delete it")
    expect ann.designer.send(listing).rows.is_empty()
  })
}

// ## Correcting a name, a part or an email

test "a name and a part are corrected with no warning, and the link stays"
    with scenarios, test_tabs {
  play(() => {
    ann = receive_anns_sheet()
    send_lines_back(ann, [:waist])
    wait(1m)
    (since, tab) = (checkpoint(), open_review(ann))
    tab.click("Edit name, part or email")
    tab.type("Name", "Anne")
    tab.type("Part (optional)", "Gertrude")
    tab.type("Email (optional)", "ANN@example.com")
    tab.click("Save")
    wait(1m)
    expect tab.texts(css(".sheet hgroup > *")) == ["Hamlet", "Anne", "Gertrude"]
    expect link_now(ann) == ann.link and since.outgoing_calls("MAIL").is_empty()
  })
}

test "an address replaces the link after a warning, and an actor who owes retakes is mailed it"
    with scenarios, test_tabs {
  play(() => {
    (since, tom) = (checkpoint(), listed_sheet("Tom Okafor"))
    tab = open_review(tom)
    tab.click("Edit name, part or email")
    tab.type("Email (optional)", "tom@example.com")
    tab.click("Save")
    expect tab.is_visible(
      "The old one will stop working, so Tom Okafor will need the new one. It's emailed to tom@example.com with their retakes."
    )
    tab.press("escape")
    expect link_now(tom) == tom.link

    tab.click("Save")
    tab.click("Save and replace it")
    wait(1m)
    expect tab.is_visible("Retakes are emailed to tom@example.com.")
    expect own_line(tom.link, :neck) fails e and e.kind is :not_found
    expect since.outgoing_calls("MAIL").size == 1
    expect last_as_reply(since.outgoing_calls("MAIL tom@example.com")).contains(link_now(tom))
  })
}

test "changing or removing an address replaces the link, and mails nobody who owes no retake"
    with scenarios, test_tabs {
  play(() => {
    (since, ana) = (checkpoint(), listed_sheet("Ana Silva"))
    tab = open_review(ana)
    tab.click("Edit name, part or email")
    tab.type("Email (optional)", each("silva@example.com", ""))
    tab.click("Save")
    expect tab.has_text(css("dialog.confirm"), "No email will go out, so pass it on yourself.")
    tab.click("Save and replace it")
    wait(1m)
    expect own_line(ana.link, :neck) fails e and e.kind is :not_found
    expect own_line(link_now(ana), :neck).status is :blank
    expect since.outgoing_calls("MAIL").is_empty()
  })
}

test "a correction is refused if it's not from staff, or would undo another's" with scenarios {
  play(() => {
    ann = receive_anns_sheet()
    asking = Server.contact.particulars(ann.id)
    saved = ann.designer.send(asking)
    renaming = Server.contact.correct(ann.id, Edit.of(saved, Particulars { ..saved, name: "Amy" }))
    expect anonymous().send(renaming) fails e and e.kind is :signed_out
    expect joined("bo").send(renaming) fails e and e.kind is :forbidden
    edit_particulars(ann, it => { it.email = none })
    expect ann.designer.send(renaming) fails e and e.code == "changed_elsewhere"
    expect ann.designer.send(asking) == Particulars { ..saved, email: none }
  })
}

// ## A sheet whose garments are struck out

fn delete_as(caller: TestClient, sheet: Received) {
  seen = Seen.of(caller.send(Server.contact.details(sheet.id)))
  caller.send(Server.contact.delete_sheet(sheet.id, seen))
}

fn strike(sheet: Received, name: Str) {
  strike_as_seen(sheet, garment_named(sheet, name), :struck_out)
}

test "only an admin deletes a sheet whose garments are all struck out, and is warned of them"
    with scenarios, test_tabs {
  play(() => {
    (helene, (cutter, _)) = (sample_sheet("Hélène Duval"), invited("cutter", :staff))
    tab = open_review(helene)
    expect not tab.is_visible("Delete this sheet")
    expect delete_as(helene.designer, helene) fails e and e.message.contains("has to be kept")

    cutters_tab = cutter.open_tab("/wardrobe/sheets/{helene.id}")
    cutters_tab.click("Remove Mourning gown")
    cutters_tab.click("Remove it")
    expect not cutters_tab.is_visible("Delete this sheet")
    expect delete_as(cutter, helene) fails e and e.kind is :forbidden

    tab.reload()
    tab.click("Delete this sheet")
    expect tab.is_visible(
      "This can't be undone. Its struck-out garments will go too, with their records: Mourning gown."
    )
    tab.click("Delete it")
    expect tab.texts(css("tbody a"))
      == ["Gus Lindqvist", "June Park", "Marcus Bell", "Priya Raman", "Tom Okafor"]
    tab.click("Garments")
    expect tab.texts(css(".garment h3")) == ["Doublet", "Breeches", "Page's cap"]
  })
}

test "one garment that isn't struck out keeps its sheet, even from an admin" with scenarios {
  play(() => {
    priya = sample_sheet("Priya Raman")
    for garment in garments(priya) { strike(priya, garment.name) }
    strike_as_seen(priya, garments(priya)[each(0..3)], :put_back)
    expect delete_as(priya.designer, priya) fails e and e.message.contains("has to be kept")
  })
}

test "staff who aren't admins can delete a sheet that has no garments" with scenarios, test_tabs {
  play(() => {
    ann = receive_anns_sheet()
    tab = invited("cutter", :staff).0.open_tab("/wardrobe/sheets/{ann.id}")
    tab.click("Delete this sheet")
    expect tab.is_visible("This can't be undone.")
    tab.click("Delete it")
    expect own_line(ann.link, :waist) fails e and e.kind is :not_found
  })
}

type Meanwhile = put_back | put_back_and_struck_again | another_cut_and_struck

test "an admin's Delete doesn't erase a garment or a record that they weren't warned of"
    with scenarios, test_tabs {
  play(() => {
    helene = sample_sheet("Hélène Duval")
    strike(helene, "Mourning gown")
    tab = open_review(helene)
    tab.click("Delete this sheet")
    tab.set_network(:late_request(5s))
    tab.click("Delete it")
    meanwhile = each(Meanwhile.all)
    if meanwhile is :another_cut_and_struck {
      cut(helene, "Veil", [:head])
      strike(helene, "Veil")
    } else {
      strike_as_seen(helene, garments(helene)[0], :put_back)
      if meanwhile is :put_back_and_struck_again { strike(helene, "Mourning gown") }
    }

    wait(20s)
    expect garments(helene)[0].name == "Mourning gown"
  })
}

// ## What's promised of a new link

const no_mail = "No email will go out, so pass it on yourself."

test "\"Replace link\" promises a mail only to an actor who has an email and owes a retake"
    with scenarios, test_tabs {
  set_time_limit(120s)
  play(() => {
    (since, cy) = (checkpoint(), listed_cy())
    tab = open_review(cy)
    tab.click("Replace link")
    expect tab.has_text(css("dialog.confirm"), no_mail)
    tab.click("Replace it")
    wait(1m)
    expect since.outgoing_calls("MAIL").is_empty()

    tab.click("Retake Waist")
    tab.click("Send back 1 ticked")
    tab.click("Send back")
    wait(1m)
    tab.click("Replace link")
    expect tab.is_visible(
      "The old one will stop working, so Cy Dunn will need the new one. It's emailed to cy@example.com with their retakes."
    )
    tab.click("Replace it")
    wait(1m)
    expect since.outgoing_calls("MAIL").size == 2
    expect last_as_reply(since.outgoing_calls("MAIL cy@example.com")).contains(link_now(cy))

    toms_tab = open_review(beside(cy, "Tom Okafor"))
    toms_tab.click("Replace link")
    expect toms_tab.has_text(css("dialog.confirm"), no_mail)
  })
}

type Renewal = replace_link | change_email

// Leaves the question open, and returns the button that goes ahead.
fn ask_for_new_link(tab: BrowserTab, renewal: Renewal) -> Str {
  if renewal is :replace_link {
    tab.click("Replace link")
    return "Replace it"
  }

  if not tab.is_visible("Save") { tab.click("Edit name, part or email") }
  tab.type("Email (optional)", "new@example.com")
  tab.click("Save")
  "Save and replace it"
}

// Another member of staff sends the waist back, or takes that back.
fn toggle_retake(sheet: Received) {
  if own_line(link_now(sheet), :waist).status is :sent_back {
    undo(sheet, :waist)
  } else {
    send_lines_back(sheet, [:waist])
  }

  wait(10s)
}

fn check_promise(renewal: Renewal, changes_meanwhile: Bool) {
  sheet = listed_sheet(each("Ana Silva", "Ben Cho"))
  if each(false, true) { toggle_retake(sheet) }
  tab = open_review(sheet)
  var go_ahead = ask_for_new_link(tab, renewal)
  if changes_meanwhile { toggle_retake(sheet) }

  var question = tab.texts(css("dialog.confirm"))[0]
  since = checkpoint()
  tab.click(go_ahead)
  if changes_meanwhile and link_now(sheet) == sheet.link {
    expect tab.is_visible("This sheet has just changed. Look it over, and try again.")
    go_ahead = ask_for_new_link(tab, renewal)
    question = tab.texts(css("dialog.confirm"))[0]
    tab.click(go_ahead)
  }

  wait(1m)
  saved = sheet.designer.send(Server.contact.details(sheet.id))
  mails = since.outgoing_calls("MAIL")
  expect saved.link != sheet.link and mails.size <= 1
  expect question.contains(no_mail) == mails.is_empty()
  expect question.contains("emailed") == (mails.size == 1)
  if saved.email is some(address) and not mails.is_empty() {
    expect question.contains("emailed to {address} ")
    expect last_as_reply(since.outgoing_calls("MAIL {address}")).contains(saved.link)
  }
}

test "however a link is replaced, it's mailed just when the question said so, even a stale one"
    with scenarios, test_tabs {
  set_time_limit(5m)
  play(() => check_promise(each(Renewal.all), each(false, true)))
}

test "with no mail, no question promises to send a new link" with scenarios, test_tabs {
  set_time_limit(120s)
  play_without_mail(() => check_promise(each(Renewal.all), false))
}
