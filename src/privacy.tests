// What a link shows in a browser that someone else has used. The proofs stop at the server.
import test_server { every_time }
import test_tabs { BrowserTab, open_tab }
import server/scenarios { wait }
import ./helpers/actor { send_in }
import ./helpers/page { on_line }
import ./helpers/sheets { receive_anns_sheet, sample_sheet }
import ./helpers/staff { replace_link }
import ./main { play }

test "a link doesn't show what another actor left unsent in that tab" with scenarios, test_tabs {
  play(() => {
    ann = receive_anns_sheet()
    bo = send_in(ann.production_id, "Bo", [(:waist, "36")])
    tab = open_tab("/sheet#{ann.link}")
    tab.click("Correct Waist")
    tab.type("Waist", "31.77")
    wait(3s)
    tab.visit("/sheet#{bo}")
    wait(3s)
    expect tab.is_visible("Bo") and not tab.screen().contains("31.77")
    tab.visit("/sheet#{ann.link}")
    expect tab.value("Waist") == "31.77"
  })
}

test "an unsent figure is shown by the link that it was typed under, and at no other address"
    with scenarios, test_tabs {
  set_time_limit(120s)
  play(() => {
    ann = receive_anns_sheet()
    bo = send_in(ann.production_id, "Bo", [(:waist, "36")])
    own = "/sheet#{ann.link}"
    tab = if each(false, true) { ann.designer.open_tab(own) } else { open_tab(own) }
    tab.click("Correct Waist")
    tab.type("Waist", "31.77")
    wait(3s)
    if each(false, true) {
      replace_link(ann)
      tab.click("Send to the wardrobe")
    }

    is_reloaded = each(false, true)
    form = "/measure/{ann.production_id}"
    for address in [own[..], "/sheet#{bo}", "/sheet#wrong", "/sheet", "/", form[..], own[..]] {
      tab.visit(address)
      if is_reloaded { tab.reload() }
      wait(3s)
      expect tab.screen().contains("31.77") == (address == own)
    }
  })
}

test "the public pages don't mention a figure whose reply was lost under a link"
    with scenarios, test_tabs {
  play(() => {
    priya = sample_sheet("Priya Raman")
    tab = open_tab("/sheet#{priya.link}")
    tab.click("Correct Waist")
    tab.type("Waist", "31")
    tab.set_network(:lost_reply(every_time))
    tab.click("Send to the wardrobe")
    wait(90s)
    tab.set_network(:ok)
    for address in ["/", "/measure/{priya.production_id}"] {
      tab.visit(address)
      tab.reload()
      wait(3s)
      expect not tab.screen().contains("sent earlier") and not tab.is_visible("See it")
    }

    tab.visit("/sheet#{priya.link}")
    expect tab.texts(on_line(:waist, ".figure")) == ["31 in"]
  })
}

type Fate = unsent | saved | on_its_way | request_lost | reply_lost

// Corrects the waist under the link that the tab has open.
fn correct_waist(tab: BrowserTab, fate: Fate) {
  tab.click("Correct Waist")
  tab.type("Waist", "31.77")
  match fate {
    :unsent | :saved => {}
    :request_lost => tab.set_network(:lost_request(every_time))
    :on_its_way | :reply_lost => tab.set_network(:lost_reply(every_time))
  }

  if fate is not :unsent { tab.click("Send to the wardrobe") }
  wait(if fate is :request_lost | :reply_lost { 90s } else { 2s })
}

test "a public page reads as it does to a newcomer, whatever became of a figure under a link"
    with scenarios, test_tabs {
  set_time_limit(120s)
  play(() => {
    ann = receive_anns_sheet()
    (tab, newcomer) = (open_tab("/sheet#{ann.link}"), open_tab("/", browser: "phone"))
    correct_waist(tab, each(Fate.all))
    tab.set_network(:ok)
    for address in ["/measure/{ann.production_id}", "/measure/made-up", "/", "/wardrobe"] {
      for visitor in [tab, newcomer] { visitor.visit(address) }
      wait(3s)
      expect tab.screen() == newcomer.screen()
    }
  })
}

test "going back from a new link to the form brings nothing along" with scenarios, test_tabs {
  set_time_limit(120s)
  play(() => {
    tab = open_tab("/measure/{receive_anns_sheet().production_id}")
    blank = tab.screen()
    tab.type("Your name", "Bo")
    tab.type("Waist", "36")
    tab.click("Send to the wardrobe")

    // A screen that was left with nothing sent since comes back without waiting for the server.
    if each(false, true) {
      tab.back()
      tab.forward()
    }

    // This shows a toast, which on a site with no clipboard has the link itself.
    tab.click("Copy my link")
    correct_waist(tab, each(Fate.all))
    tab.back()
    for pause in [1s, 1m] {
      wait(pause)
      expect tab.screen() == blank
    }
  })
}
