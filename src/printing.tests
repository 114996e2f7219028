// The tables, on the screen and on paper. Printing needs Chromium.
import test_tabs { BrowserTab, css }
import server/scenarios
import ./main { play }
import ./mill { closed_class, new_mill }
import ./courses

with scenarios, test_tabs

fn names_in(tab: BrowserTab, table: Str) -> List<Text> {
  tab.texts(css("{table} tbody td:first-child"))
}

test "the class's results are in pages on the screen, and whole on paper" {
  set_time_limit(2m)
  play(() => {
    mill = closed_class(28, 27)
    tab = mill.meg.open_tab("/courses/{mill.id}/results")
    tab.resize(each(1280, 390), 800)
    expect names_in(tab, ".tallies").size == 25 and names_in(tab, ".standings").size == 25
    expect tab.has_text(css("main"), "1–25 of 28") and tab.has_text(css("main"), "1–25 of 27")

    tab.set_printing(true)
    expect names_in(tab, ".tallies").size == 28 and names_in(tab, ".standings").size == 27
    expect not tab.has_text(css("main"), "1–25")
  })
}

// Every table in the app, and the button that has to be pressed to see it.
table Listing | address: Str               | section: Str | row_count: Int | button: Str? {
  standings   | "/courses/ID/results"      | ".standings" | 27             | none
  tallies     | "/courses/ID/results"      | ".tallies"   | 28             | none
  key         | "/courses/ID"              | ".key"       | 28             | "Show the key"
  progress    | "/courses/ID/sessions/1"   | "main"       | 27             | none
  shelf       | "/courses/NEXT/sessions/1" | "main"       | 28             | none
  samples     | "/samples"                 | "main"       | 28             | none
}

type TableStep = sort | next_page | ten_rows | fifty_rows

test "paper has each row of any table once, whatever was done to it on the screen" {
  set_time_limit(5m)
  listing = Listing.all[each(0..Listing.all.size)]
  play(() => {
    mill = closed_class(28, 27)
    next = mill.meg.send(Server.courses.add("Fall"))
    tab = mill.meg.open_tab(listing.address.replace("ID", mill.id).replace("NEXT", next))
    for first in TableStep.all {
      for second in TableStep.all {
        if listing.button is some(button) { tab.click(button) }
        for step in [first, second] { take_step(tab, listing.section, step) }
        check_paper(tab, listing)
        tab.reload()
      }
    }
  })
}

fn check_paper(tab: BrowserTab, listing: Listing) {
  on_screen = names_in(tab, listing.section)
  tab.set_printing(true)
  on_paper = names_in(tab, listing.section)
  expect on_paper.size == listing.row_count and Set.of(on_paper).size == on_paper.size
  expect on_paper.join("|").contains(on_screen.join("|"))
  expect not tab.has_text(css("main"), "–{on_screen.size} of ")
  expect tab.texts(css("main select, main nav")).is_empty()

  tab.set_printing(false)
  expect names_in(tab, listing.section) == on_screen
}

// A table that fits on one page may have no controls for paging.
fn take_step(tab: BrowserTab, section: Str, step: TableStep) {
  (next, size) = (css("{section} [aria-label='Next page']"), css("{section} select"))
  has_pages = tab.has_text(css(section), "Rows per page")
  match step {
    :sort => tab.click(css("{section} th:first-child button"))
    :next_page => if has_pages and tab.is_enabled(next) { tab.click(next) }
    :ten_rows => if has_pages { tab.type(size, "10") }
    :fifty_rows => if has_pages { tab.type(size, "50") }
  }
}

test "a table with no rows still says so" {
  play(() => {
    mill = new_mill()
    for name in ["Ann", "Bo"] {
      mill.meg.send(Server.courses.unenroll(mill.id, mill.trainee_id(name)))
    }

    mill.start_session(1, ["News"])
    mill.finish_session(1)
    mill.close()
    expect mill.meg.open_tab("/courses/{mill.id}/results").is_visible("Nobody was on this course.")
  })
}
