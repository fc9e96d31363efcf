import calls { Seen }
import test_tabs
import server/scenarios { PeerResponse, checkpoint, last_as_reply, set_peer, start, wait }
import ./actors { send_corrections }
import ./cast { Received, receive_anns_sheet }
import ./contact { listed_cy }
import ./decisions { send_lines_back }
import ./main { play, play_without_mail }
import ./review { open_review }

test "an actor is mailed once, with their link and just the lines to retake" with scenarios {
  play(() => {
    since = checkpoint()
    ann = receive_anns_sheet()
    send_lines_back(ann, [:whole_arm, :neck])
    wait(1m)
    mails = since.outgoing_calls("MAIL ann@example.com")
    expect mails.size == 1
    sent = last_as_reply(mails)
    lines = sent.body.lines()
    expect lines.filter(it => it.starts_with("- "))
      == ["- Neck: Bend your elbow.", "- Whole arm: Bend your elbow."]
    expect lines.has("https://app.example/sheet#{ann.link}")
  })
}

test "with no mail, a line is still sent back, and staff are told to pass on the link"
    with scenarios, test_tabs {
  play_without_mail(() => {
    tab = open_review(receive_anns_sheet())
    tab.click("Retake Whole arm")
    tab.click("Send back 1 ticked")
    expect tab.is_visible("No email will go out, so copy their link and send it yourself.")
    tab.click("Send back")
    expect tab.is_visible("3 circled, 1 sent back, 0 accepted")
  })
}

const warning = "The email about these retakes may not have gone out, so pass on the link yourself."

test "staff are told when a retake's mail is refused" with scenarios, test_tabs {
  play(() => {
    ann = receive_anns_sheet()
    tab = open_review(ann)
    set_peer("smtp", :status(550))
    send_lines_back(ann, [:whole_arm])
    wait(1m)
    expect tab.is_visible(warning)
    tab.click("Undo Whole arm")
    expect not tab.is_visible(warning)
  })
}

test "whatever the relay does, a sheet has a warning until its mail is confirmed"
    with scenarios, test_tabs {
  set_time_limit(120s)
  play(() => {
    (first, second) = (receive_anns_sheet(), receive_anns_sheet())
    send_lines_back(first, [:whole_arm])
    wait(1m)
    fault = each(PeerResponse.status(550), :status(451), :down, :drop, :stall)
    set_peer("smtp", fault)
    send_lines_back(second, [:whole_arm])
    expect later_warnings([first, second]) == [false, true]

    asking = Server.contact.details(first.id)
    first.designer.send(Server.contact.replace_link(first.id, Seen.of(first.designer.send(asking))))
    expect later_warnings([first, second]) == [true, true]

    // Only a mail that was refused outright isn't tried again.
    (since, is_given_up) = (checkpoint(), fault is :status(550))
    set_peer("smtp", :ok)
    send_lines_back(second, [:waist])
    expect later_warnings([first, second]) == [is_given_up, false]
    expect since.outgoing_calls("MAIL").size == (if is_given_up { 1 } else { 2 })
  })
}

fn later_warnings(sheets: [Received]) -> List<Bool> {
  wait(15m)
  sheets.map(shows_warning)
}

// ## Mistakes in the settings

// A scene keeps each setting until it's given another, and an empty one counts as missing.
fn restart_with_working_mail() {
  start([
    "SMTP={scenarios.mail_relay_address("smtp")}",
    "SMTP_LOGIN=",
    "MAIL_FROM=app@example.com",
    "SITE_URL=https://app.example",
  ])
}

fn shows_warning(sheet: Received) -> Bool {
  tab = open_review(sheet)
  is_shown = tab.is_visible(warning)
  tab.close()
  is_shown
}

test "a waiting mail outlasts a start with a wrong setting, unless its retake is answered"
    with scenarios, test_tabs {
  set_time_limit(120s)
  play(() => {
    cy = listed_cy()
    set_peer("smtp", :down)
    send_lines_back(cy, [:waist])
    wait(2s)
    expect shows_warning(cy)

    start([each("SMTP_LOGIN=user:password", "SMTP=127.0.0.1", "MAIL_FROM=")])
    wait(15s)
    expect shows_warning(cy)
    is_answered = each(false, true)
    if is_answered {
      send_corrections(cy.link, [(:waist, "32")])
      expect not shows_warning(cy)
    }

    since = checkpoint()
    set_peer("smtp", :ok)
    restart_with_working_mail()
    wait(15m)
    expect since.outgoing_calls("MAIL cy@example.com").size == (if is_answered { 0 } else { 1 })
    expect not shows_warning(cy)
  })
}
