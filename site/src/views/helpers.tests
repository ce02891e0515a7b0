import test_tabs { BrowserTab, css }

// The parts that the drawing labels as suspects, in alphabetical order.
pub fn suspects_shown(tab: BrowserTab) -> List<Text> {
  tab.texts(css(".label:not(.out) b")).sorted()
}

pub fn heading(tab: BrowserTab) -> Text { tab.texts(css("#stage h2")).join("|") }

// This is the part of an address that gives the standard sizes a sheet that stretches.
pub const stretched = "settings=forming-25_35.pressing-10_20.drying-0_5"
