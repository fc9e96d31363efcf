import tasks
import test_tabs { css }
import server/scenarios { anonymous }
import ../share/measures { Measure }
import ./account { joined }
import ./cast
import ./helpers/actor { own_line, send_corrections }
import ./helpers/page { open_review }
import ./helpers/sheets { receive_anns_sheet }
import ./helpers/staff { accept_lines, seen_lines, send_lines_back }
import ./main { play }
import ./people { invited }

test "the designer accepts the sound figures, and sends back only those she ticks"
    with scenarios, test_tabs {
  play(() => {
    ann = receive_anns_sheet()
    tab = open_review(ann)
    tab.click("Retake Whole arm")
    tab.click("Retake Hips")
    tab.click("Accept 1 sound figure")
    tab.click("Send back 2 ticked")
    tab.type("Message to the actor (optional)", "Bend your elbow.")
    tab.click("Send back")
    expect tab.is_visible("3 circled, 2 sent back, 1 accepted")
    expect [Measure.waist, :hips, :elbow_to_wrist, :whole_arm].map(
      it => own_line(ann.link, it).status
    ) == [:accepted, :sent_back, :unchecked, :sent_back]
    expect own_line(ann.link, :whole_arm).message == "Bend your elbow."
    tab.click("Hamlet")
    expect tab.has_text(css("tbody"), "1 of 20") and tab.texts(css(".stats dd"))[2] == "2"
  })
}

test "a circled figure can be accepted by itself, and a decision can be undone"
    with scenarios, test_tabs {
  play(() => {
    ann = receive_anns_sheet()
    send_lines_back(ann, [:neck, :whole_arm])
    tab = open_review(ann)
    tab.click("Accept Whole arm")
    expect tab.is_visible("2 circled, 1 sent back, 1 accepted")
    tab.click("Undo Neck")
    tab.click("Undo Whole arm")
    expect tab.is_visible("3 circled, 0 sent back, 0 accepted")
  })
}

test "the list says whose move it is" with scenarios {
  play(() => {
    ann = receive_anns_sheet()
    listing = Server.cast.list(ann.production_id)
    send_lines_back(ann, [:whole_arm])
    expect ann.designer.send(listing).rows[0].stage is :to_check
    accept_lines(ann, [:waist, :hips, :shoulder_to_elbow, :elbow_to_wrist])
    expect ann.designer.send(listing).rows[0].stage is :with_actor
    accept_lines(ann, [:whole_arm])
    expect ann.designer.send(listing).rows[0].stage is :has_blanks
  })
}

test "of two people who decide a line at once, one is told that it has changed" with scenarios {
  play(() => {
    (ann, (cutter, _)) = (receive_anns_sheet(), invited("cutter", :staff))
    seen = seen_lines(ann, [:waist])
    replies = tasks.map_index(2, i => if i == 0 {
      ann.designer.post_call(Server.decisions.accept(ann.id, seen))
    } else {
      cutter.post_call(Server.decisions.send_back(ann.id, seen, ""))
    })

    expect replies.count(reply => reply.contains("This sheet has just changed.")) == 1
    expect own_line(ann.link, :waist).status
      == (if replies[0].status() == 200 { :accepted } else { :sent_back })
  })
}

test "a blank can't be accepted, and nobody but staff decides anything" with scenarios {
  play(() => {
    ann = receive_anns_sheet()
    expect accept_lines(ann, [:waist, :neck]) fails e
      and e.message == "A blank line can't be accepted."
    expect send_lines_back(ann, []) fails e and e.message == "Choose at least one measurement."
    seen = seen_lines(ann, [:waist])
    for stranger in [anonymous(), joined("bo")] {
      expect stranger.send(Server.decisions.accept(ann.id, seen)) fails _
      expect stranger.send(Server.decisions.send_back(ann.id, seen, "")) fails _
    }

    expect own_line(ann.link, :waist).status is :unchecked
  })
}

test "a figure isn't accepted if it has been corrected, or put in doubt, since it was seen"
    with scenarios {
  play(() => {
    ann = receive_anns_sheet()
    send_corrections(ann.link, [(:whole_arm, "23")])
    seen = seen_lines(ann, [:whole_arm])
    send_corrections(ann.link, [each((Measure.whole_arm, "23.5"), (:elbow_to_wrist, "12"))])
    expect ann.designer.send(Server.decisions.accept(ann.id, seen)) fails e
      and e.code == "changed_elsewhere"
  })
}
