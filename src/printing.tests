// What's on paper. These tests need Chromium.
import test_tabs { BrowserTab, css }
import server/scenarios
import ./main { play }
import ./mill { closed_class }

with scenarios, test_tabs

fn names_in(tab: BrowserTab, table: Str) -> List<Text> {
  tab.texts(css("{table} tbody td:first-child"))
}

test "the class's results are in pages on the screen, and whole on paper" {
  set_time_limit(2m)
  play(() => {
    mill = closed_class(28, 27)
    tab = mill.meg.open_tab("/courses/{mill.id}/results")
    expect names_in(tab, ".tallies").size == 25 and names_in(tab, ".standings").size == 25
    expect tab.has_text(css("main"), "1–25 of 28") and tab.has_text(css("main"), "1–25 of 27")

    tab.set_printing(true)
    expect names_in(tab, ".tallies").size == 28 and names_in(tab, ".standings").size == 27
    expect not tab.has_text(css("main"), "1–25")
  })
}
