import test_tabs { css }
import server/scenarios { PeerResponse, checkpoint, kill, last_as_reply, set_peer, start, wait }
import ../share/lengths { inches }
import ./cast_list
import ./contact
import ./helpers/actor { own_line, send_corrections }
import ./helpers/inbox { lines_of }
import ./helpers/page { open_review }
import ./helpers/sheets { Received, beside, listed_cy, receive_anns_sheet }
import ./helpers/staff {
  enter, merge_into, remind, remove_newest_on, replace_link, send_lines_back,
}
import ./main { play, play_without_mail }

test "an actor is mailed once, with their link and just the lines to retake" with scenarios {
  play(() => {
    since = checkpoint()
    ann = receive_anns_sheet()
    send_lines_back(ann, [:whole_arm, :neck])
    wait(1m)
    mails = since.outgoing_calls("MAIL ann@example.com")
    expect mails.size == 1
    sent = last_as_reply(mails)
    lines = sent.body.lines()
    expect lines.filter(it => it.starts_with("- "))
      == ["- Neck: Bend your elbow.", "- Whole arm: Bend your elbow."]
    expect lines.has("https://app.example/sheet#{ann.link}")
  })
}

test "with no mail, a line is still sent back, and staff are told to pass on the link"
    with scenarios, test_tabs {
  play_without_mail(() => {
    tab = open_review(receive_anns_sheet())
    expect tab.is_visible(
      "This site can't send email, so send the link to ann@example.com yourself."
    )
    tab.click("Retake Whole arm")
    tab.click("Send back 1 ticked")
    expect tab.is_visible("No email will go out, so copy their link and send it yourself.")
    tab.click("Send back")
    expect tab.is_visible("3 circled, 1 sent back, 0 accepted")
  })
}

const warning = "The email about these retakes may not have gone out, so pass on the link yourself."

test "staff are told when a retake's mail is refused" with scenarios, test_tabs {
  play(() => {
    ann = receive_anns_sheet()
    tab = open_review(ann)
    set_peer("smtp", :status(550))
    send_lines_back(ann, [:whole_arm])
    wait(1m)
    expect tab.is_visible(warning)
    tab.click("Undo Whole arm")
    expect not tab.is_visible(warning)
  })
}

test "whatever the relay does, a sheet has a warning until its mail is confirmed"
    with scenarios, test_tabs {
  set_time_limit(120s)
  play(() => {
    (first, second) = (receive_anns_sheet(), receive_anns_sheet())
    send_lines_back(first, [:whole_arm])
    wait(1m)
    fault = each(PeerResponse.status(550), :status(451), :down, :drop, :stall)
    set_peer("smtp", fault)
    send_lines_back(second, [:whole_arm])
    expect later_warnings([first, second]) == [false, true]

    replace_link(first)
    expect later_warnings([first, second]) == [true, true]

    // Only a mail that was refused outright isn't tried again.
    (since, is_given_up) = (checkpoint(), fault is :status(550))
    set_peer("smtp", :ok)
    send_lines_back(second, [:waist])
    expect later_warnings([first, second]) == [is_given_up, false]
    expect since.outgoing_calls("MAIL").size == (if is_given_up { 1 } else { 2 })
  })
}

fn later_warnings(sheets: [Received]) -> List<Bool> {
  wait(15m)
  sheets.map(shows_warning)
}

// ## While the relay is down

fn is_stuck_now(sheet: Received) -> Bool {
  sheet.designer.send(Server.contact.is_mail_stuck(sheet.id))
}

// Brings the relay back, and returns the lines of each mail that goes in the next hour.
fn mend_relay() -> List<List<Text>> {
  since = checkpoint()
  set_peer("smtp", :ok)
  wait(1h)
  since.outgoing_calls("MAIL").map(it => lines_of(it.body))
}

test "a merge and a retake make one mail, which tells of both" with scenarios {
  play(() => {
    cy = listed_cy()
    set_peer("smtp", :down)
    merge_into(cy, beside(cy, "Gus Lindqvist"))
    send_lines_back(cy, [:waist], message: "")
    wait(1m)
    expect mend_relay() == [
      [
        "The wardrobe has made one sheet of your two for Twelfth Night (sample). Only this link opens it.",
        "The wardrobe would like you to take these again:",
        "- Waist",
        "Answer by your private link:",
        "https://app.example/sheet#{cy.link}",
      ],
    ]
  })
}

test "a merge's mail and its warning end with the link that it was for" with scenarios {
  play(() => {
    cy = listed_cy()
    set_peer("smtp", :down)
    merge_into(cy, beside(cy, "Gus Lindqvist"))
    expect is_stuck_now(cy)
    replace_link(cy)
    wait(1m)
    expect mend_relay().is_empty() and not is_stuck_now(cy)
  })
}

test "a mail that has failed for four days isn't sent, and warns until a reminder gets through"
    with scenarios {
  set_time_limit(120s)
  play(() => {
    cy = listed_cy()
    set_peer("smtp", :down)
    send_lines_back(cy, [:waist])
    wait(96h)
    expect mend_relay().is_empty() and is_stuck_now(cy)
    since = checkpoint()
    remind(cy)
    expect since.outgoing_calls("MAIL cy@example.com").size == 1 and not is_stuck_now(cy)
  })
}

test "a waiting mail outlasts a restart, as does the order of a merged line's figures"
    with scenarios {
  play(() => {
    cy = listed_cy()
    set_peer("smtp", :down)
    _ = cy.designer.send(Server.cast_list.paste(cy.production_id, "C. Dunn"))
    twin = beside(cy, "C. Dunn")
    for waist in 30..=34 {
      enter(if waist % 2 == 0 { cy } else { twin }, :waist, inches("{waist}"))
      wait(1s)
    }

    merge_into(cy, twin)
    remove_newest_on(cy, :waist)
    send_lines_back(cy, [:neck], message: "")
    wait(2s)
    start([])
    mails = mend_relay()
    expect mails.size == 1 and mails[0].has("- Neck") and not is_stuck_now(cy)
    for waist in reverse 30..=33 {
      expect own_line(cy.link, :waist).length == inches("{waist}")
      remove_newest_on(cy, :waist)
    }

    expect own_line(cy.link, :waist).length is none
  })
}

// ## Mistakes in the settings

// A scene keeps each setting until it's given another, and an empty one counts as missing.
fn restart_with_working_mail() {
  start([
    "SMTP={scenarios.mail_relay_address("smtp")}",
    "SMTP_LOGIN=",
    "MAIL_FROM=app@example.com",
    "SITE_URL=https://app.example",
  ])
}

fn shows_warning(sheet: Received) -> Bool {
  tab = open_review(sheet)
  is_shown = tab.is_visible(warning)
  tab.close()
  is_shown
}

test "a waiting mail outlasts a start with a wrong setting, unless its retake is answered"
    with scenarios, test_tabs {
  set_time_limit(120s)
  play(() => {
    cy = listed_cy()
    set_peer("smtp", :down)
    send_lines_back(cy, [:waist])
    wait(2s)
    expect shows_warning(cy)

    start([each("SMTP_LOGIN=user:password", "SMTP=127.0.0.1", "MAIL_FROM=")])
    wait(15s)
    expect shows_warning(cy)
    is_answered = each(false, true)
    if is_answered {
      send_corrections(cy.link, [(:waist, "32")])
      expect not shows_warning(cy)
    }

    since = checkpoint()
    set_peer("smtp", :ok)
    restart_with_working_mail()
    wait(15m)
    expect since.outgoing_calls("MAIL cy@example.com").size == (if is_answered { 0 } else { 1 })
    expect not shows_warning(cy)
  })
}

// A release then can't send mail, and `stet run` or a scene prints it.
const no_settings: List<Text> = ["SMTP=", "MAIL_FROM=", "SITE_URL="]

const mistakes: List<List<Text>> = [
  ["SMTP_LOGIN=user:password"], ["SMTP=127.0.0.1"], ["SMTP="], ["MAIL_FROM="], ["MAIL_FROM=app"],
  ["SITE_URL="], ["SITE_URL=app"], no_settings,
]

fn cause_mail(sheet: Received, occasion: Occasion) {
  match occasion {
    :retakes => send_lines_back(sheet, [:waist])
    :reminder => remind(sheet)
    :merge => {
      // The other sheet is blank, so that the merge answers nothing that's owed.
      _ = sheet.designer.send(Server.cast_list.paste(sheet.production_id, "C. Dunn"))
      merge_into(sheet, beside(sheet, "C. Dunn"))
    }
  }
}

// Mends the relay and the settings, and returns the mails that then go.
fn mend_mail() -> List<Text> {
  since = checkpoint()
  set_peer("smtp", :ok)
  restart_with_working_mail()
  wait(15m)
  since.outgoing_calls("MAIL").map(it => it.body)
}

test "whatever is wrong with the settings, and whatever staff do then, a waiting mail warns and goes"
    with scenarios {
  set_time_limit(5m)
  play(() => {
    cy = listed_cy()

    // A kill cuts a stalled try short, so that mail has never been seen to fail.
    set_peer("smtp", each(PeerResponse.down, :stall))
    send_lines_back(cy, [:waist])
    wait(2s)
    kill()
    start(mistakes[each(0..mistakes.size)])
    wait(15s)
    expect is_stuck_now(cy)

    adds_hips = each(false, true)
    if adds_hips { send_lines_back(cy, [:hips]) }
    wait(1h)
    expect is_stuck_now(cy)
    mails = mend_mail()
    expect mails.size == 1 and not is_stuck_now(cy)
    expect mails[0].contains("- Waist") and mails[0].contains("- Hips") == adds_hips
  })
}

test "a mail of any kind outlasts wrong settings, whichever other staff ask for meanwhile"
    with scenarios {
  set_time_limit(5m)
  play(() => {
    cy = listed_cy()
    set_peer("smtp", :down)
    waiting = each(Occasion.all)
    cause_mail(cy, waiting)
    wait(2s)
    start(mistakes[0])
    meanwhile = each(Occasion.all)
    if meanwhile != waiting { cause_mail(cy, meanwhile) }
    wait(15m)
    expect is_stuck_now(cy)
    mails = mend_mail()
    expect mails.size == 1 and mails[0].contains(cy.link) and not is_stuck_now(cy)
  })
}

test "a refused mail's warning outlasts wrong settings too" with scenarios {
  play(() => {
    cy = listed_cy()
    set_peer("smtp", :status(550))
    send_lines_back(cy, [:waist])
    wait(2s)
    start(mistakes[0])
    send_lines_back(cy, [:hips])
    wait(15s)
    expect is_stuck_now(cy)
  })
}

test "a link that's replaced under wrong settings isn't mailed later, just as staff were told"
    with scenarios, test_tabs {
  play(() => {
    cy = listed_cy()
    set_peer("smtp", :down)
    send_lines_back(cy, [:waist])
    wait(2s)
    start(mistakes[0])
    tab = open_review(cy)
    tab.click("Replace link")
    expect tab.has_text(css("dialog.confirm"), "No email will go out, so pass it on yourself.")
    tab.click("Replace it")
    tab.close()
    expect mend_mail().is_empty() and not is_stuck_now(cy)
  })
}

test "with no settings at all, a new mail is printed, and warns of nothing" with scenarios {
  play(() => {
    cy = listed_cy()
    start(no_settings)
    since = checkpoint()
    send_lines_back(cy, [:waist])
    wait(1m)
    expect since.was_logged("- Waist") and not is_stuck_now(cy)
  })
}

test "a site that has never had mail warns of no failure, and sends nothing once it's set up"
    with scenarios {
  set_time_limit(120s)
  play_without_mail(() => {
    cy = listed_cy()
    cause_mail(cy, each(Occasion.all))
    if each(false, true) { kill() }
    start([])
    wait(1m)
    expect not is_stuck_now(cy)
    since = checkpoint()
    restart_with_working_mail()
    wait(15m)
    expect since.outgoing_calls("MAIL").is_empty()
  })
}

test "the queue keeps the name that earlier releases saved their waiting mail under" {
  expect ActorMails.name == "retake_mails"
}
