// Helpers that read a screen, or put it on paper.
import test_tabs { BrowserTab, css }
import ./courses
import ./mill { Mill }

// The cells of one column of the tables in a section. The first column is 1.
pub fn column(tab: BrowserTab, section: Str, position: Int) -> List<Text> {
  tab.texts(css("{section} tbody td:nth-child({position})"))
}

// Each bale of a session that has opened: its reference, and what its row says of it.
pub fn floor_of(mill: Mill, session: Int) -> List<Text> {
  tab = mill.meg.open_tab("/courses/{mill.id}/sessions/{session}")
  if tab.count(css("details[open]")) == 0 { tab.click("Which is which") }
  tab.texts(css(".floor .grade")) + tab.texts(css(".floor small"))
}

pub const a4_width = 700  // upright, and inside its margins

pub fn print(tab: BrowserTab) {
  tab.resize(a4_width, 1000)
  tab.set_printing(true)
}

// Every table in the app, how many parts it's printed in, and the button that shows it. The
// counts are those for `closed_class(28, 27)`.
pub table Listing | address: Str               | section: Str | row_count: Int | parts: Int | button: Str? {
  standings       | "/courses/ID/results"      | ".standings" | 27             | 1          | none
  tallies         | "/courses/ID/results"      | ".tallies"   | 28             | 1          | none
  key             | "/courses/ID"              | ".key"       | 28             | 1          | "Show the key"
  progress        | "/courses/ID/sessions/1"   | "main"       | 27             | 3          | none
  shelf           | "/courses/NEXT/sessions/1" | "main"       | 28             | 1          | none
  samples         | "/samples"                 | "main"       | 28             | 1          | none
}

pub fn open_listing(mill: Mill, listing: Listing) -> BrowserTab {
  next = mill.meg.send(Server.courses.add("Fall"))
  mill.meg.open_tab(listing.address.replace("ID", mill.id).replace("NEXT", next))
}
