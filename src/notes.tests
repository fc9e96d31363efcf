import test_tabs { css, open_tab }
import server/scenarios { anonymous, checkpoint, wait }
import server/two_worlds
import ./access { try_pairs_of_ids }
import ./account { mailed_code }
import ./actors
import ./cutting
import ./helpers/actor { in_inches }
import ./helpers/page { open_review }
import ./helpers/sheets { receive_anns_sheet }
import ./helpers/staff { accept_lines }
import ./main { play }
import ./people { invited }
import ./reset

test "staff read each other's notes, and the actor's browser is never sent one"
    with scenarios, test_tabs {
  play(() => {
    ann = receive_anns_sheet()
    designer = open_review(ann)
    cutter = invited("cutter", :staff).0.open_tab("/wardrobe/sheets/{ann.id}")
    cutter.type("New note", "Rounds down")
    cutter.click("Add note")
    wait(3s)
    expect designer.texts(css(".note p, .note small")) == ["Rounds down", "cutter, Mar 1, 2027"]
    received = open_tab("/sheet#{ann.link}", browser: "phone").received_text()
    expect received.contains("Ghost") and not received.contains("Rounds down")
    designer.click("Remove the note Rounds down")
    designer.click("Remove it")
    expect designer.count(css(".note")) == 0
  })
}

test "an actor can't tell by any call that their sheet has a note or a garment" with scenarios {
  set_time_limit(5m)
  is_note = each(true, false)
  two_worlds.run(play, worlds => {
    (ann, actor) = (receive_anns_sheet(), anonymous())
    accept_lines(ann, [:waist])
    _ = worlds.secretly(owner: ann.designer, outsiders: [actor], () => if is_note {
      ann.designer.post_call(Server.notes.add(ann.id, "Rounds down"))
    } else {
      ann.designer.post_call(Server.cutting.record(ann.id, [0], "Belt"))
    })

    actor.send(Server.actors.add_figures(ann.link, in_inches([(:waist, "31")])))
    _ = actor.send(Server.actors.own_sheet(ann.link))

    // The test can't make up these arguments by itself.
    try_pairs_of_ids(actor, ann.id)
    since = checkpoint()
    ann.designer.send(Server.people.invite("Ann", "ann@example.com", :member))
    actor.send(Server.reset.set_password(mailed_code("ann", since), "a-password"))
  })
}
