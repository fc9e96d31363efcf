// What becomes of an actor's typing in a browser that staff use too.
import test_tabs { BrowserTab, open_tab }
import server/scenarios { wait }
import ./account { sign_in_by_form }
import ./helpers/sheets { listed_sheet }
import ./main { play }

// Opens the form, or a link that has every line to fill in.
fn open_blank_lines() -> BrowserTab {
  ana = listed_sheet("Ana Silva")
  open_tab(if each(false, true) { "/sheet#{ana.link}" } else { "/measure/{ana.production_id}" })
}

fn type_neck(tab: BrowserTab) {
  tab.type("Neck", "15")
  wait(3s)
}

fn sign_in_beside() -> BrowserTab {
  tab = open_tab("/wardrobe")
  sign_in_by_form(tab, "admin", "a-password")
  wait(3s)
  tab
}

fn sign_out(tab: BrowserTab) {
  tab.click("Account menu")
  tab.click("Sign out")
  wait(3s)
}

fn neck_after_reload(tab: BrowserTab) -> Text {
  tab.reload()
  tab.value("Neck")
}

test "typing is lost at the next reload once staff sign in, and signing out doesn't restore it"
    with scenarios, test_tabs {
  set_time_limit(120s)
  play(() => {
    tab = open_blank_lines()
    type_neck(tab)
    workroom = sign_in_beside()
    expect tab.value("Neck") == "15" and neck_after_reload(tab) == ""
    sign_out(workroom)
    expect neck_after_reload(tab) == ""
  })
}

test "typing that's begun while staff are signed in stays with their account, and outlasts its tab"
    with scenarios, test_tabs {
  set_time_limit(120s)
  play(() => {
    tab = open_blank_lines()
    workroom = sign_in_beside()
    tab.reload()
    type_neck(tab)
    address = tab.address()
    tab.close()
    next = open_tab(address)
    expect next.value("Neck") == "15"
    sign_out(workroom)
    expect next.value("Neck") == ""
    sign_in_by_form(workroom, "admin", "a-password")
    expect neck_after_reload(next) == "15"
  })
}

test "if staff sign out first, typing survives a reload and ends with its tab"
    with scenarios, test_tabs {
  set_time_limit(120s)
  play(() => {
    tab = open_blank_lines()
    sign_out(sign_in_beside())
    type_neck(tab)
    expect neck_after_reload(tab) == "15"
    address = tab.address()
    tab.close()
    expect open_tab(address).value("Neck") == ""
  })
}
