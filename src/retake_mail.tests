import server/scenarios { checkpoint, last_as_reply, wait }
import ./cast { receive_anns_sheet }
import ./decisions { send_lines_back }
import ./main { play }

test "an actor is mailed once, with their link and just the lines to retake" with scenarios {
  play(() => {
    since = checkpoint()
    ann = receive_anns_sheet()
    send_lines_back(ann, [:whole_arm, :neck])
    wait(1m)
    mails = since.outgoing_calls("MAIL ann@example.com")
    expect mails.size == 1
    sent = last_as_reply(mails)
    lines = sent.body.lines()
    expect lines.filter(it => it.starts_with("- "))
      == ["- Neck: Bend your elbow.", "- Whole arm: Bend your elbow."]
    expect lines.has("https://app.example/sheet#{ann.link}")
  })
}
