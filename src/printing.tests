// Rule 17: paper has every row and column of a table. These tests need Chromium.
import test_tabs { BoundingBox, BrowserTab, css }
import server/scenarios
import ./main { play }
import ../share/grades { Grade }
import ./mill { Mill, closed_class, mill_that_gave, new_mill }
import ./samples { add_sample }
import ./screens { Listing, a4_width, column, open_listing, print }
import ./courses
import ./laying_out

with scenarios, test_tabs

test "the class's results are in pages on the screen, and whole on paper" {
  set_time_limit(2m)
  play(() => {
    mill = closed_class(28, 27)
    tab = mill.meg.open_tab("/courses/{mill.id}/results")
    tab.resize(each(1280, 390), 800)
    expect column(tab, ".tallies", 1).size == 25 and column(tab, ".standings", 1).size == 25
    expect tab.has_text(css("main"), "1–25 of 28") and tab.has_text(css("main"), "1–25 of 27")

    tab.set_printing(true)
    expect column(tab, ".tallies", 1).size == 28 and column(tab, ".standings", 1).size == 27
    expect not tab.has_text(css("main"), "1–25")
  })
}

type TableStep = sort | next_page | ten_rows | fifty_rows

test "paper has each row of any table once in each part, whatever was done to it on the screen" {
  set_time_limit(5m)
  listing = Listing.all[each(0..Listing.all.size)]
  play(() => {
    tab = open_listing(closed_class(28, 27), listing)
    for first in TableStep.all {
      for second in TableStep.all {
        if listing.button is some(button) { tab.click(button) }
        for step in [first, second] { take_step(tab, listing.section, step) }
        check_paper(tab, listing)
        tab.reload()
      }
    }
  })
}

fn check_paper(tab: BrowserTab, listing: Listing) {
  on_screen = column(tab, listing.section, 1)
  tab.set_printing(true)
  printed = column(tab, listing.section, 1)
  expect printed.size == listing.row_count * listing.parts
  on_paper = printed[..listing.row_count]
  expect Set.of(on_paper).size == on_paper.size
  expect printed.chunks(listing.row_count).all(part => part == on_paper)
  expect on_paper.join("|").contains(on_screen.join("|"))
  expect not tab.has_text(css("main"), "–{on_screen.size} of ")
  expect tab.texts(css("main select, main nav")).is_empty()

  tab.set_printing(false)
  expect column(tab, listing.section, 1) == on_screen
}

fn take_step(tab: BrowserTab, section: Str, step: TableStep) {
  (next, size) = (css("{section} [aria-label='Next page']"), css("{section} select"))
  match step {
    :sort => tab.click(css("{section} th:first-child button"))
    :next_page => if tab.is_enabled(next) { tab.click(next) }
    :ten_rows => tab.type(size, "10")
    :fifty_rows => tab.type(size, "50")
  }
}

// ## Wide tables

// A cell's text, with the first cell of its row and the heading of its column.
data Cell { row: Text, column: Text, text: Text }

Cell is Ordered

// What a reader finds in a section's tables. It leaves out blank cells, and any that are cut off.
fn cells_in(tab: BrowserTab, section: Str) -> List<Cell> {
  (headings, names, cells) = (
    placed(tab, "{section} th"),
    placed(tab, "{section} td:first-child"),
    placed(tab, "{section} td:not(:first-child)"),
  )

  page = tab.bounding_box(css("main"))
  cells.filter_map(((text, box)) => {
    if text.is_empty() or box.x + box.width > page.x + page.width + 0.5 { return none }
    row = try names.first_where(it => (it.1.y - box.y).abs() < 1.0)
    heading = try headings.last_where(it => (it.1.x - box.x).abs() < 1.0 and it.1.y < box.y)
    Cell { row: row.0, column: heading.0, text }
  })
}

fn placed(tab: BrowserTab, selector: Str) -> List<(Text, BoundingBox)> {
  (texts, boxes) = (tab.texts(css(selector)), tab.bounding_boxes(css(selector)))
  expect texts.size == boxes.size
  List.filled_by(texts.size, i => (copy texts[i], boxes[i]))
}

// The first session has every sample, and the others have the first three. Ann grades only the
// first session, from A to E and round again.
fn wide_course(mill: Mill, session_count: Int) -> List<Text> {
  (names, later) = (mill.sample_names(), "-".repeat(session_count - 1))
  List.filled_by(names.size, i => "{names[i]}: {anns_letter(i)}{if i < 3 { later } else { "" }}")
}

fn anns_letter(sample: Int) -> Text { Grade.all[sample % 5].letter }

fn check_printed_key(mill: Mill) {
  numbers = mill.meg.send(Server.laying_out.key(mill.id)).flat_map(row => {
    row.showings.map(it => Cell {
      row: row.name,
      column: "Session {it.session}",
      text: "{it.number}",
    })
  })

  tab = mill.meg.open_tab("/courses/{mill.id}")
  print(tab)
  expect tab.texts(css(".key :is(td, .tag)")).is_empty()
  tab.click("Show the key")
  printed = cells_in(tab, ".key").filter(cell => cell.column != "Reference")
  expect printed.size == numbers.size and printed.sorted() == numbers.sorted()
}

fn check_printed_grades(mill: Mill) {
  key = mill.meg.send(Server.laying_out.key(mill.id))
  grades = List
    .filled_by(key.size, i => Cell {
      row: "Ann",
      column: "{key[i].showings[0].number}",
      text: anns_letter(i),
    })
    .sorted()

  tab = mill.meg.open_tab("/courses/{mill.id}/sessions/1")
  print(tab)
  expect anns_cells(tab) == grades.map(cell => Cell { ..cell, text: "✓" })
  expect tab.texts(css("table .grade")).is_empty() and not tab.is_visible(css(".floor"))
  tab.click("Show the grades")
  expect anns_cells(tab) == grades
}

fn anns_cells(tab: BrowserTab) -> List<Cell> {
  cells_in(tab, "main").filter(cell => cell.row == "Ann" and cell.column != "Graded")
}

test "paper has all of a key of 20 sessions, and of the grades for 30 bales" {
  set_time_limit(2m)
  is_key = each(true, false)
  play(() => {
    mill = new_mill()
    mill.stock_up_to(30)
    mill.hold_sessions([mill.ann], wide_course(mill, 20))
    if is_key { check_printed_key(mill) } else { check_printed_grades(mill) }
  })
}

test "paper has each number with its sample and session, and each grade with its bale" {
  set_time_limit(3m)

  // These are on both sides of where a table gets its second part, and its third.
  (sample_count, session_count) = each((5, 1), (12, 8), (13, 9), (24, 16), (25, 17), (45, 25))
  play(() => {
    mill = new_mill()
    mill.stock_up_to(sample_count)
    mill.hold_sessions([mill.ann], wide_course(mill, session_count))
    check_printed_key(mill)
    check_printed_grades(mill)
  })
}

test "each part of a printed key has just the stages that were out in its sessions" {
  play(() => {
    mill = mill_that_gave(["Cartons: ---------", "News: -"])
    numbers = mill.key_row("Cartons").showings.map(showing => "{showing.number}")
    mill.record_change("Cartons", 8, :poor)
    mill.leave_out(mill.number_of("Cartons"))
    tab = mill.meg.open_tab("/courses/{mill.id}")
    tab.click("Show the key")
    print(tab)

    (first, second) = (".key .part:first-child", ".key .part:last-child")
    expect tab.count(css(".key .part")) == 2
    expect tab.texts(css("{first} th"))[2..] == List.filled_by(8, i => "Session {i + 1}")
    expect column(tab, first, 1) == ["Cartons stage 1", "Cartons stage 2", "News"]
    expect [1, 2, 3].map(row => tab.texts(css("{first} tr:nth-child({row}) .tag")).join(" "))
      == [numbers[..7].join(" "), numbers[7], "{mill.number_of("News")}"]
    expect tab.texts(css("{second} :is(th, td)")) == [
      "Sample", "Reference", "Session 9",
      "Cartons stage 2", "D", "{numbers[8]} left out",
    ]
  })
}

test "no cell of any table is off the paper or cut short, even with the longest names" {
  set_time_limit(3m)
  (word, size) = (each("WWWW ", "WWWWW"), each(2, 8, 12, 30))
  play(() => {
    mill = new_mill()
    _ = mill.add_trainee("Cy {word.repeat(19)}WW")
    _ = add_sample(mill.meg, word.repeat(16), :fair, word.repeat(100))
    mill.stock_up_to(size)
    mill.hold_sessions([mill.ann], wide_course(mill, size))
    for number in mill.floor(size).numbers { mill.leave_out(number) }

    mill.close()
    mill.record_change(word.repeat(16), none, :poor, word.repeat(100))
    for listing in Listing.all {
      tab = open_listing(mill, listing)
      if listing.button is some(button) { tab.click(button) }
      print(tab)
      cells = css("{listing.section} :is(th, td)")
      right_edge = tab.bounding_boxes(cells).map(box => box.x + box.width).max() else panic("none")
      expect (listing, right_edge <= F64(a4_width) + 0.5) == (listing, true)
      expect (listing, tab.overflows_horizontally(cells)) == (listing, false)
      tab.close()
    }
  })
}

test "a wide table with no rows still says so on paper" {
  play(() => {
    mill = closed_class(13, 2)
    empty = Mill { ..mill, id: mill.meg.send(Server.courses.add("Fall")) }
    empty.start_session(1, mill.sample_names())
    tab = mill.meg.open_tab("/courses/{empty.id}/sessions/1")
    print(tab)
    expect tab.is_visible("Nobody is on this course.")
  })
}
