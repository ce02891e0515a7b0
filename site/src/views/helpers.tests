import test_tabs { BrowserTab, css }

// The parts that the drawing labels as suspects, in alphabetical order.
pub fn suspects_shown(tab: BrowserTab) -> List<Text> {
  tab.texts(css(".label:not(.out) b")).sorted()
}

pub fn heading(tab: BrowserTab) -> Text { tab.texts(css("#stage h2")).join("|") }
