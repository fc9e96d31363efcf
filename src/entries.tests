import server/scenarios
import ../share/measures { Measure }
import ./helpers/actor { own_line, send_corrections }
import ./helpers/sheets { receive_anns_sheet }
import ./helpers/staff { send_lines_back }
import ./main { play }

test "answering one retake leaves the others owed" with scenarios {
  play(() => {
    ann = receive_anns_sheet()
    send_lines_back(ann, [:waist, :hips, :whole_arm])
    send_corrections(ann.link, [(:waist, "31"), (:neck, "14")])
    expect [Measure.neck, :waist, :hips, :whole_arm].map(it => own_line(ann.link, it).status)
      == [:unchecked, :unchecked, :sent_back, :sent_back]
    expect own_line(ann.link, :whole_arm).message == "Bend your elbow."
  })
}

test "a line takes ten figures from its actor, and then only retakes" with scenarios {
  play(() => {
    ann = receive_anns_sheet()
    for _ in 0..9 { send_corrections(ann.link, [(:waist, "31")]) }
    expect send_corrections(ann.link, [(:waist, "32")]) fails e and e.message.contains("too often")
    send_lines_back(ann, [:waist])
    send_corrections(ann.link, [(:waist, "32")])
  })
}
