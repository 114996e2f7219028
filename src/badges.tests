// The badges after a sample's name, in the class's results and on the Samples page.
import test_tabs { BoundingBox, css }
import server/scenarios
import ./main { play }
import ./mill { graded_mill }
import ./samples
import ./screens { a4_width }

with scenarios, test_tabs

fn is_level_and_clear(name: BoundingBox, badge: BoundingBox) -> Bool {
  drop = (badge.y + badge.height / 2.0) - (name.y + name.height / 2.0)
  badge.x - (name.x + name.width) >= 6.0 and drop.abs() < 1.0
}

test "a sample's warning has room beside its name, and is level with it" {
  play(() => {
    mill = graded_mill()
    mill.close()
    tab = mill.meg.open_tab("/courses/{mill.id}/results")
    name = tab.bounding_box(css(".tallies .name", text: "Cartons"))
    expect is_level_and_clear(name, tab.bounding_boxes(css(".tallies .badge"))[0])
  })
}

test "any badge after a sample's name is level with it or under it, and never touches it" {
  set_time_limit(2m)
  play(() => {
    mill = graded_mill()
    mill.rename("News", "News ".repeat(15) + "pulp")
    mill.close()
    for sample in mill.meg.send(Server.samples.list()) {
      mill.meg.send(Server.samples.set_retired(sample.id, true))
    }

    for address in ["/courses/{mill.id}/results", "/samples"] {
      tab = mill.meg.open_tab(address)
      for width in [1280, a4_width, 390] {
        tab.resize(width, 800)
        badges = tab.bounding_boxes(css("td:first-child .badge"))
        names = tab.bounding_boxes(css("td:first-child :has(+ .badge)"))
        expect names.size == badges.size and not tab.overflows_horizontally(css("html"))
        for i, name in names {
          expect is_level_and_clear(name, badges[i]) or badges[i].y >= name.y + name.height + 2.0
        }
      }
    }
  })
}
