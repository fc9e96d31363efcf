// Opening the page, and reading it.
import test_tabs { BrowserTab, css }
import ../../share/measures { Measure }
import ./sheets { Received }

pub fn open_review(ann: Received) -> BrowserTab {
  ann.designer.open_tab("/wardrobe/sheets/{ann.id}")
}

// Something on one measurement's line.
pub fn on_line(measure: Measure, selector: Str) -> Text {
  css("[data-measure={measure.name}] {selector}")
}

pub fn warns_of_lost_text(tab: BrowserTab) -> Bool { tab.screen().contains("You had typed") }
