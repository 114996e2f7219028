// Helpers that read a screen, or put it on paper.
import test_tabs { BrowserTab, css }

// The cells of one column of the tables in a section. The first column is 1.
pub fn column(tab: BrowserTab, section: Str, position: Int) -> List<Text> {
  tab.texts(css("{section} tbody td:nth-child({position})"))
}

pub const a4_width = 700  // upright, and inside its margins

pub fn print(tab: BrowserTab) {
  tab.resize(a4_width, 1000)
  tab.set_printing(true)
}
