// The tables on the screen, and their controls for paging. printing.tests has them on paper.
import test_tabs { BrowserTab, css }
import server/scenarios { becomes_true }
import ./courses
import ./main { play }
import ./mill { closed_class, new_mill }
import ./samples { add_sample }
import ./screens { Listing, column, open_listing }

with scenarios, test_tabs

test "Rows per page stays once it has put every row on one page, but isn't printed" {
  set_time_limit(2m)
  play(() => {
    mill = closed_class(53, 2)
    tab = mill.meg.open_tab("/courses/{mill.id}/results")
    tab.type(css(".tallies select"), "100")
    expect column(tab, ".tallies", 1).size == 53 and tab.has_text(css(".tallies"), "Rows per page")
    tab.set_printing(true)
    expect column(tab, ".tallies", 1).size == 53 and not tab.has_text(css("main"), "Rows per page")

    tab.set_printing(false)
    tab.type(css(".tallies select"), "25")
    expect tab.has_text(css(".tallies"), "1–25 of 53")
  })
}

const page_sizes = [10, 25, 50, 100]

fn check_page_size(tab: BrowserTab, section: Str, size: Int, row_count: Int) {
  expect tab.has_text(css(section), "Rows per page")
  expect tab.value(css("{section} .screen-only:not(:has(table)) select")) == "{size}"
  expect column(tab, section, 1).size == min(size, row_count)
}

test "in every table, any size can be picked after any other" {
  set_time_limit(3m)
  listing = Listing.all[each(0..Listing.all.size)]
  play(() => {
    tab = open_listing(closed_class(28, 27), listing)
    if listing.button is some(button) { tab.click(button) }
    for size in page_sizes.flat_map(first => page_sizes.flat_map(second => [first, second])) {
      tab.type(css("{listing.section} select"), "{size}")
      check_page_size(tab, listing.section, size, listing.row_count)
      if listing is :key {
        for button in ["Hide the key", "Show the key"] { tab.click(button) }
        check_page_size(tab, listing.section, size, listing.row_count)
      }
    }
  })
}

test "a size can still be picked once the table has shrunk to one page" {
  set_time_limit(2m)
  first = each(10, 50, 100)
  play(() => {
    tab = open_listing(closed_class(26, 2), :shelf)
    tab.type(css("main select"), "{first}")
    tab.click("Lay out Cartons")
    for size in [25, 10, 25, 100] {
      tab.type(css("main select"), "{size}")
      check_page_size(tab, "main", size, 25)
    }
  })
}

test "a search narrows the samples on paper too, and their controls for paging always stay" {
  play(() => {
    mill = new_mill()
    krafts = List.filled_by(30, i => "Kraft {i + 1}")
    for name in krafts { _ = add_sample(mill.meg, name, :good) }
    tab = mill.meg.open_tab("/samples")
    tab.type(css("input[type=search]"), "kraft")
    expect becomes_true(5s, () => tab.has_text(css("main"), "1–25 of 30"))
    tab.set_printing(true)
    expect column(tab, "main", 1) == krafts

    tab.set_printing(false)
    tab.type(css("input[type=search]"), "wet")
    expect becomes_true(5s, () => tab.has_text(css("main"), "1–1 of 1"))
    expect tab.has_text(css("main"), "Rows per page")
  })
}

test "a table with no rows still says so" {
  play(() => {
    mill = new_mill()
    for name in ["Ann", "Bo"] {
      mill.meg.send(Server.courses.unenroll(mill.id, mill.trainee_id(name)))
    }

    mill.start_session(1, ["News"])
    mill.finish_session(1)
    mill.close()
    expect mill.meg.open_tab("/courses/{mill.id}/results").is_visible("Nobody was on this course.")
  })
}
