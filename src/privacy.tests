// What a link shows in a browser that someone else has used. The proofs stop at the server.
import calls { Seen }
import test_server { every_time }
import test_tabs { open_tab }
import server/scenarios { wait }
import ./actors { on_line, send_in }
import ./cast { receive_anns_sheet }
import ./contact
import ./main { play }
import ./sample { sample_sheet }

test "a link doesn't show what another actor left unsent in that tab" with scenarios, test_tabs {
  play(() => {
    ann = receive_anns_sheet()
    bo = send_in(ann.production_id, "Bo", [(:waist, "36")])
    tab = open_tab("/sheet#{ann.link}")
    tab.click("Correct Waist")
    tab.type("Waist", "31.77")
    wait(3s)
    tab.visit("/sheet#{bo}")
    wait(3s)
    expect tab.is_visible("Bo") and not tab.screen().contains("31.77")
    tab.visit("/sheet#{ann.link}")
    expect tab.value("Waist") == "31.77"
  })
}

test "an unsent figure is shown by the link that it was typed under, and at no other address"
    with scenarios, test_tabs {
  set_time_limit(120s)
  play(() => {
    ann = receive_anns_sheet()
    bo = send_in(ann.production_id, "Bo", [(:waist, "36")])
    own = "/sheet#{ann.link}"
    tab = if each(false, true) { ann.designer.open_tab(own) } else { open_tab(own) }
    tab.click("Correct Waist")
    tab.type("Waist", "31.77")
    wait(3s)
    if each(false, true) {
      seen = Seen.of(ann.designer.send(Server.contact.details(ann.id)))
      ann.designer.send(Server.contact.replace_link(ann.id, seen))
      tab.click("Send to the wardrobe")
    }

    is_reloaded = each(false, true)
    for address in [own[..], "/sheet#{bo}", "/sheet#wrong", "/sheet", "/", own[..]] {
      tab.visit(address)
      if is_reloaded { tab.reload() }
      wait(3s)
      expect tab.screen().contains("31.77") == (address == own)
    }
  })
}

test "the public pages don't mention a figure whose reply was lost under a link"
    with scenarios, test_tabs {
  play(() => {
    priya = sample_sheet("Priya Raman")
    tab = open_tab("/sheet#{priya.link}")
    tab.click("Correct Waist")
    tab.type("Waist", "31")
    tab.set_network(:lost_reply(every_time))
    tab.click("Send to the wardrobe")
    wait(90s)
    tab.set_network(:ok)
    for address in ["/", "/measure/{priya.production_id}"] {
      tab.visit(address)
      tab.reload()
      wait(3s)
      expect not tab.screen().contains("sent earlier") and not tab.is_visible("See it")
    }

    tab.visit("/sheet#{priya.link}")
    expect tab.texts(on_line(:waist, ".figure")) == ["31 in"]
  })
}
