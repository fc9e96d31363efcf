// Opening the page, and reading it.
import test_tabs { BrowserTab, css, open_tab }
import ../../share/measures { Measure }
import ../account { signed_in }
import ./sheets { Received, add_production }

pub fn open_review(ann: Received) -> BrowserTab {
  ann.designer.open_tab("/wardrobe/sheets/{ann.id}")
}

// Something on one measurement's line.
pub fn on_line(measure: Measure, selector: Str) -> Text {
  css("[data-measure={measure.name}] {selector}")
}

pub fn warns_of_lost_text(tab: BrowserTab) -> Bool { tab.screen().contains("You had typed") }

// ## The form, and a link

pub fn form_with_name() -> BrowserTab {
  tab = open_tab("/measure/{add_production(signed_in("admin"))}")
  tab.type("Your name", "Ann")
  tab
}

pub fn link_in(tab: BrowserTab) -> Text {
  tab.address().strip_prefix("/sheet#") else panic("not sent")
}

// What the open question says of each figure. It's empty if nothing is being asked.
pub fn queried(tab: BrowserTab) -> List<Text> {
  tab.texts(css("dialog.confirm p")).flat_map(it => it.split_text(", ").map(line => Text(line)))
}
