import test_tabs { BrowserTab, css }
import server/scenarios { anonymous, checkpoint, last_as_reply, wait }
import ./account { joined }
import ./helpers/actor { own_line, send_corrections }
import ./helpers/page { open_review }
import ./helpers/sheets { Received, beside, listed_cy, listed_sheet, receive_anns_sheet }
import ./helpers/staff {
  edit_particulars, link_now, outline_of, replace_link, send_lines_back, undo,
}
import ./main { play, play_without_mail }

test "a replaced link stops working, and the new one opens the same sheet"
    with scenarios, test_tabs {
  play(() => {
    ann = receive_anns_sheet()
    tab = open_review(ann)
    expect tab.is_visible("Retakes are emailed to ann@example.com.")
    tab.click("Replace link")
    tab.click("Replace it")
    tab.click("Copy link")
    copied = tab.copied() else ""
    expect own_line(copied.cut('#').1 else "", :waist).status is :unchecked
    expect own_line(ann.link, :waist) fails e and e.kind is :not_found
    expect send_corrections(ann.link, [(:waist, "31")]) fails e and e.kind is :not_found
  })
}

test "an actor who owes a retake is mailed their new link" with scenarios {
  play(() => {
    ann = receive_anns_sheet()
    send_lines_back(ann, [:whole_arm])
    wait(1m)
    since = checkpoint()
    replace_link(ann)
    wait(1m)
    mail = last_as_reply(since.outgoing_calls("MAIL ann@example.com"))
    expect mail.contains(link_now(ann)) and not mail.contains(ann.link)
  })
}

test "staff can shut out a stranger who is mailed a link because of a mistyped address"
    with scenarios, test_tabs {
  play(() => {
    (since, ann) = (checkpoint(), receive_anns_sheet())
    send_lines_back(ann, [:whole_arm])
    wait(1m)
    expect last_as_reply(since.outgoing_calls("MAIL ann@example.com")).contains(ann.link)

    tab = open_review(ann)
    tab.click("Wrong email")
    tab.click("Remove the address")
    send_lines_back(ann, [:waist])
    wait(1m)
    expect since.outgoing_calls("MAIL").size == 1
    expect own_line(ann.link, :waist) fails e and e.kind is :not_found
    tab.click("Copy link")
    copied = tab.copied() else ""
    expect own_line(copied.cut('#').1 else "", :whole_arm).status is :sent_back
  })
}

// ## Correcting a name, a part or an email

test "a name and a part are corrected with no warning, and the link stays"
    with scenarios, test_tabs {
  play(() => {
    ann = receive_anns_sheet()
    send_lines_back(ann, [:waist])
    wait(1m)
    (since, tab) = (checkpoint(), open_review(ann))
    tab.click("Edit name, part or email")
    tab.type("Name", "Anne")
    tab.type("Part (optional)", "Gertrude")
    tab.type("Email (optional)", "ANN@example.com")
    tab.click("Save")
    wait(1m)
    expect tab.texts(css(".sheet hgroup > *")) == ["Hamlet", "Anne", "Gertrude"]
    expect link_now(ann) == ann.link and since.outgoing_calls("MAIL").is_empty()
  })
}

test "an address replaces the link after a warning, and an actor who owes retakes is mailed it"
    with scenarios, test_tabs {
  play(() => {
    (since, tom) = (checkpoint(), listed_sheet("Tom Okafor"))
    tab = open_review(tom)
    tab.click("Edit name, part or email")
    tab.type("Email (optional)", "tom@example.com")
    tab.click("Save")
    expect tab.is_visible(
      "The old one will stop working, so Tom Okafor will need the new one. It's emailed to tom@example.com with their retakes."
    )
    tab.press("escape")
    expect link_now(tom) == tom.link

    tab.click("Save")
    tab.click("Save and replace it")
    wait(1m)
    expect tab.is_visible("Retakes are emailed to tom@example.com.")
    expect own_line(tom.link, :neck) fails e and e.kind is :not_found
    expect since.outgoing_calls("MAIL").size == 1
    expect last_as_reply(since.outgoing_calls("MAIL tom@example.com")).contains(link_now(tom))
  })
}

test "changing or removing an address replaces the link, and mails nobody who owes no retake"
    with scenarios, test_tabs {
  play(() => {
    (since, ana) = (checkpoint(), listed_sheet("Ana Silva"))
    tab = open_review(ana)
    tab.click("Edit name, part or email")
    tab.type("Email (optional)", each("silva@example.com", ""))
    tab.click("Save")
    expect tab.has_text(css("dialog.confirm"), "No email will go out, so pass it on yourself.")
    tab.click("Save and replace it")
    wait(1m)
    expect own_line(ana.link, :neck) fails e and e.kind is :not_found
    expect own_line(link_now(ana), :neck).status is :blank
    expect since.outgoing_calls("MAIL").is_empty()
  })
}

test "a correction is refused if it's not from staff, or would undo another's" with scenarios {
  play(() => {
    ann = receive_anns_sheet()
    asking = Server.contact.particulars(ann.id)
    saved = ann.designer.send(asking)
    renaming =
      Server.contact.correct(ann.id, Edit.of(saved, Particulars { ..saved, name: "Amy" }), false)
    expect anonymous().send(renaming) fails e and e.kind is :signed_out
    expect joined("bo").send(renaming) fails e and e.kind is :forbidden
    edit_particulars(ann, it => { it.email = none })
    expect ann.designer.send(renaming) fails e and e.code == "changed_elsewhere"
    expect ann.designer.send(asking) == Particulars { ..saved, email: none }
  })
}

// ## What's promised of a new link

const no_mail = "No email will go out, so pass it on yourself."

test "\"Replace link\" promises a mail only to an actor who has an email and owes a retake"
    with scenarios, test_tabs {
  set_time_limit(120s)
  play(() => {
    (since, cy) = (checkpoint(), listed_cy())
    tab = open_review(cy)
    tab.click("Replace link")
    expect tab.has_text(css("dialog.confirm"), no_mail)
    tab.click("Replace it")
    wait(1m)
    expect since.outgoing_calls("MAIL").is_empty()

    tab.click("Retake Waist")
    tab.click("Send back 1 ticked")
    tab.click("Send back")
    wait(1m)
    tab.click("Replace link")
    expect tab.is_visible(
      "The old one will stop working, so Cy Dunn will need the new one. It's emailed to cy@example.com with their retakes."
    )
    tab.click("Replace it")
    wait(1m)
    expect since.outgoing_calls("MAIL").size == 2
    expect last_as_reply(since.outgoing_calls("MAIL cy@example.com")).contains(link_now(cy))

    toms_tab = open_review(beside(cy, "Tom Okafor"))
    toms_tab.click("Replace link")
    expect toms_tab.has_text(css("dialog.confirm"), no_mail)
  })
}

type Renewal = replace_link | change_email

// Leaves the question open, and returns the button that goes ahead.
fn ask_for_new_link(tab: BrowserTab, renewal: Renewal) -> Str {
  if renewal is :replace_link {
    tab.click("Replace link")
    return "Replace it"
  }

  if not tab.is_visible("Save") { tab.click("Edit name, part or email") }
  tab.type("Email (optional)", "new@example.com")
  tab.click("Save")
  "Save and replace it"
}

// Another member of staff sends the waist back, or takes that back.
fn toggle_retake(sheet: Received) {
  if own_line(link_now(sheet), :waist).status is :sent_back {
    undo(sheet, :waist)
  } else {
    send_lines_back(sheet, [:waist])
  }

  wait(10s)
}

fn check_promise(renewal: Renewal, changes_meanwhile: Bool) {
  sheet = listed_sheet(each("Ana Silva", "Ben Cho"))
  if each(false, true) { toggle_retake(sheet) }
  tab = open_review(sheet)
  var go_ahead = ask_for_new_link(tab, renewal)
  if changes_meanwhile { toggle_retake(sheet) }

  var question = tab.texts(css("dialog.confirm"))[0]
  since = checkpoint()
  tab.click(go_ahead)
  if changes_meanwhile and link_now(sheet) == sheet.link {
    expect tab.is_visible("This sheet has just changed. Look it over, and try again.")
    go_ahead = ask_for_new_link(tab, renewal)
    question = tab.texts(css("dialog.confirm"))[0]
    tab.click(go_ahead)
  }

  wait(1m)
  saved = outline_of(sheet).contact
  mails = since.outgoing_calls("MAIL")
  expect saved.link != sheet.link and mails.size <= 1
  expect question.contains(no_mail) == mails.is_empty()
  expect question.contains("emailed") == (mails.size == 1)
  if saved.email is some(address) and not mails.is_empty() {
    expect question.contains("emailed to {address} ")
    expect last_as_reply(since.outgoing_calls("MAIL {address}")).contains(saved.link)
  }
}

test "however a link is replaced, it's mailed just when the question said so, even a stale one"
    with scenarios, test_tabs {
  set_time_limit(5m)
  play(() => check_promise(each(Renewal.all), each(false, true)))
}

test "with no mail, no question promises to send a new link" with scenarios, test_tabs {
  set_time_limit(120s)
  play_without_mail(() => check_promise(each(Renewal.all), false))
}
