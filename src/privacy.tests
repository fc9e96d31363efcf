// What a link shows in a browser that someone else has used. The proofs stop at the server.
import test_tabs { open_tab }
import server/scenarios { wait }
import ./actors { send_in }
import ./cast { receive_anns_sheet }
import ./main { play }

test "a link doesn't show what another actor left unsent in that tab" with scenarios, test_tabs {
  play(() => {
    ann = receive_anns_sheet()
    bo = send_in(ann.production_id, "Bo", [(:waist, "36")])
    tab = open_tab("/sheet#{ann.link}")
    tab.click("Correct Waist")
    tab.type("Waist", "31.77")
    wait(3s)
    tab.visit("/sheet#{bo}")
    wait(3s)
    expect tab.is_visible("Bo") and not tab.screen().contains("31.77")
    tab.visit("/sheet#{ann.link}")
    expect tab.value("Waist") == "31.77"
  })
}
