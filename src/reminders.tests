import email
import test_tabs { BrowserTab, css }
import server/scenarios { anonymous, checkpoint, last_as_reply, set_peer, wait }
import ./account { joined }
import ./cast_list
import ./helpers/actor { send_corrections }
import ./helpers/inbox { lines_of }
import ./helpers/page { open_review }
import ./helpers/sheets { Received, add_production, listed_sheet, sheet_named }
import ./helpers/staff { edit_particulars, link_now, remind, send_lines_back, undo }
import ./main { play, play_without_mail }

fn open_reminders(sheet: Received) -> BrowserTab {
  tab = sheet.designer.open_tab("/wardrobe/productions/{sheet.production_id}")
  tab.click("Send reminders")
  tab
}

test "each actor who owes something is mailed just their own link, once, even if the reply is lost"
    with scenarios, test_tabs {
  play(() => {
    tom = listed_sheet("Tom Okafor")
    Received { designer, production_id, .. } = tom
    edit_particulars(tom, it => { it.email = email.Email.read("tom@example.com") })
    _ = designer.send(Server.cast_list.paste(add_production(designer), "Eve, , eve@example.com"))
    wait(1m)

    (since, tab) = (checkpoint(), open_reminders(tom))
    expect tab.texts(css(".mailed :is(b, small, span)")) == [
      "Tom Okafor", "To retake: Neck, Rise, Inside leg", "tom@example.com",
      "Ana Silva", "Not sent yet", "ana@example.com",
    ]
    expect tab.texts(css(".by-hand b")) == ["Ben Cho", "Dee Ford"]
    tab.click("Copy Dee Ford's link")
    expect (tab.copied() else "").ends_with(
      "/sheet#{sheet_named(designer, production_id, "Dee Ford").link}"
    )
    wait(1m)
    expect since.outgoing_calls("MAIL").is_empty()

    tab.set_network(each(:ok, :lost_reply(1)))
    tab.click("Email 2 actors")
    wait(1m)
    expect since.outgoing_calls("MAIL").size == 2 and tab.count(css("dialog")) == 0
    expect lines_of(last_as_reply(since.outgoing_calls("MAIL ana@example.com")).body) == [
      "The wardrobe doesn't have your measurements for Twelfth Night (sample) yet.",
      "Answer by your private link:",
      "https://app.example/sheet#{sheet_named(designer, production_id, "Ana Silva").link}",
    ]

    advice = "Please use the inch side of the tape, and ask someone to help."
    expect lines_of(last_as_reply(since.outgoing_calls("MAIL tom@example.com")).body) == [
      "The wardrobe would like you to take these again:",
      "- Neck: {advice}",
      "- Rise: {advice}",
      "- Inside leg: {advice}",
      "Answer by your private link:",
      "https://app.example/sheet#{link_now(tom)}",
    ]
  })
}

test "each press reminds again, until nothing is owed" with scenarios {
  play(() => {
    (since, ana) = (checkpoint(), listed_sheet("Ana Silva"))
    for _ in 0..2 { remind(ana) }
    send_corrections(ana.link, [(:waist, "28")])
    remind(ana)
    expect since.outgoing_calls("MAIL").size == 2
  })
}

test "with no mail, every link is there to copy" with scenarios, test_tabs {
  play_without_mail(() => {
    tab = open_reminders(listed_sheet("Ana Silva"))
    expect tab.texts(css(".by-hand b")) == ["Tom Okafor", "Ana Silva", "Ben Cho", "Dee Ford"]
    expect tab.is_visible("This site can't send email, so pass on their links yourself")
    expect tab.count(css("dialog .primary")) == 0
  })
}

const warning = "The email with this sheet's link may not have gone out, so pass it on yourself."

test "a reminder that fails warns on its sheet, until one gets through or nothing is owed"
    with scenarios, test_tabs {
  play(() => {
    ana = listed_sheet("Ana Silva")
    set_peer("smtp", :status(each(550, 451)))
    remind(ana)
    tab = open_review(ana)
    expect tab.is_visible(warning)
    if each(false, true) {
      set_peer("smtp", :ok)
      remind(ana)
    } else {
      send_corrections(ana.link, [(:waist, "28")])
    }

    tab.reload()
    expect not tab.is_visible(warning)
  })
}

test "a retake that's undone before its mail goes neither makes a reminder nor cancels one"
    with scenarios {
  set_time_limit(120s)
  play(() => {
    (ana, is_reminded) = (listed_sheet("Ana Silva"), each(false, true))
    set_peer("smtp", :down)
    if is_reminded { remind(ana) }
    send_lines_back(ana, [:waist])
    undo(ana, :waist)
    wait(1m)
    since = checkpoint()
    set_peer("smtp", :ok)
    wait(15m)
    expect since.outgoing_calls("MAIL").size == (if is_reminded { 1 } else { 0 })
  })
}

test "reminders are refused if they're not from staff, or the list has changed unseen"
    with scenarios {
  play(() => {
    (ana, member) = (listed_sheet("Ana Silva"), joined("bo"))
    (since, asking) = (checkpoint(), Server.reminders.preview(ana.production_id))
    sending = Server.reminders.send(ana.production_id, Seen.of(ana.designer.send(asking)))
    expect anonymous().send(asking) fails e and e.kind is :signed_out
    expect anonymous().send(sending) fails e and e.kind is :signed_out
    expect member.send(asking) fails e and e.kind is :forbidden
    expect member.send(sending) fails e and e.kind is :forbidden
    _ = ana.designer.send(Server.cast_list.paste(ana.production_id, "Eve, , eve@example.com"))
    expect ana.designer.send(sending) fails e and e.code == "changed_elsewhere"
    wait(1m)
    expect since.outgoing_calls("MAIL").is_empty()
  })
}
