// The names on the class's map, as Chromium draws them.
import calls { Edit }
import test_tabs { BrowserTab, css }
import server/scenarios
import ../share/grades { Grade }
import ./account
import ./main { play }
import ./mill { new_mill }
import ./state { UserName }

with scenarios, test_tabs

// Three samples have one reference, and each is out twice. Each trainee always gives one grade.
fn results_of(reference: Grade, first: (UserName, Grade), second: (UserName, Grade)) -> BrowserTab {
  (mill, samples) = (new_mill(), ["Cartons", "News", "Office"])
  for sample in samples { mill.set_reference(sample, reference) }
  _ = mill.ann.send(Server.account.set_name(Edit.of("Ann", first.0)))
  _ = mill.bo.send(Server.account.set_name(Edit.of("Bo", second.0)))
  for session in [1, 2] {
    mill.start_session(session, samples)
    mill.grade(mill.ann, samples.map(sample => (sample, first.1)))
    mill.grade(mill.bo, samples.map(sample => (sample, second.1)))
    mill.finish_session(session)
  }

  mill.close()
  mill.meg.open_tab("/courses/{mill.id}/results")
}

// On a phone, a wide screen and upright A4.
fn check_names_are_inside(tab: BrowserTab) {
  for (width, is_printing) in [(390, false), (1280, false), (700, true)] {
    tab.resize(width, 800)
    tab.set_printing(is_printing)
    map = tab.bounding_box(css(".map"))
    expect tab.count(css(".map circle")) == 2
    expect 0.0 <= map.x and map.x + map.width <= F64(width)
    for name in tab.bounding_boxes(css(".map text")) {
      expect map.x <= name.x and name.x + name.width <= map.x + map.width
      expect map.y <= name.y and name.y + name.height <= map.y + map.height
    }
  }
}

test "a long name near either edge is whole and inside the map" {
  (reference, grade) = each((Grade.good, Grade.poor), (Grade.poor, Grade.good))
  play(() => {
    long = "María José Rodríguez de la Fuente"
    tab = results_of(reference, (long, grade), ("María López", reference))
    expect tab.texts(css(".map .name")) == [long, "María López"]
    check_names_are_inside(tab)
  })
}
