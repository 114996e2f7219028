// The class's map, on the results page. site/src/class_map.tests has the sums that place its names.
import calls { Edit }
import test_tabs { BrowserTab, css }
import server/scenarios
import ../share/grades { Grade }
import ./account
import ./main { play }
import ./mill { Mill, graded_mill, mill_that_gave }
import ./screens { a4_width }
import ./state { UserName }

with scenarios, test_tabs

fn dot(tab: BrowserTab, verdict: Str) -> (F64?, F64?) {
  circle = css(".map .verdict-{verdict} circle")
  place = ["cx", "cy"].map(name => tab.attribute(circle, name)?.to_float()?.round())
  (place[0], place[1])
}

test "everyone with a verdict has a dot, at their lean and their average gap" {
  play(() => {
    mill = graded_mill()
    _ = mill.add_trainee("Cy")
    mill.close()
    tab = mill.meg.open_tab("/courses/{mill.id}/results")

    // The map reaches 1.5 grades to each side in 220 units, and 1.8 grades up in 250.
    expect tab.texts(css(".map .name")) == ["Ann", "Bo"]
    expect dot(tab, "strict") == (118.0, 270.0) and dot(tab, "inconsistent") == (167.0, 62.0)
  })
}

test "a crowded map has everyone's dot, and says how many names it has no room for" {
  play(() => {
    mill = graded_mill()
    class = ["Cy", "Di", "Ed", "Flo", "Gus", "Hal"].map(name => mill.add_trainee(name))
    mill.hold_sessions(class, ["Office: AA AA AA AA AA AA"])
    mill.close()
    tab = mill.meg.open_tab("/courses/{mill.id}/results")
    expect tab.count(css(".map circle")) == 8
    expect tab.texts(css(".map .name")) == ["Ann", "Bo", "Cy", "Di", "Ed", "Flo"]
    expect tab.has_text(css(".map"), "No room for 2 names")
  })
}

// ## Names, as Chromium draws them

// A closed course in which three samples have one reference, and each was out twice. `words` has
// what Ann and Bo gave every one of them.
fn steady_pair(reference: Grade, words: Str) -> Mill {
  samples = ["Cartons", "News", "Office"]
  mill = mill_that_gave(samples.map(name => "{name}: {words}"))
  for name in samples { mill.set_reference(name, reference) }
  mill.close()
  mill
}

// The class's results, once Ann and Bo have taken these names.
fn results_as(mill: Mill, anns: UserName, bos: UserName) -> BrowserTab {
  for (trainee, name) in [(copy mill.ann, anns), (copy mill.bo, bos)] {
    change = Edit.of(UserName(trainee.send(Server.account.my_name())), name)
    _ = trainee.send(Server.account.set_name(change))
  }

  mill.meg.open_tab("/courses/{mill.id}/results")
}

// On a phone, a wide screen and upright A4.
fn check_names_are_inside(tab: BrowserTab) {
  for (width, is_printing) in [(390, false), (1280, false), (a4_width, true)] {
    tab.resize(width, 800)
    tab.set_printing(is_printing)
    map = tab.bounding_box(css(".map"))
    expect tab.count(css(".map circle")) == 2
    expect 0.0 <= map.x and map.x + map.width <= F64(width)
    for name in tab.bounding_boxes(css(".map text")) {
      expect map.x <= name.x and name.x + name.width <= map.x + map.width
      expect map.y <= name.y and name.y + name.height <= map.y + map.height
    }
  }
}

test "a long name near either edge is whole and inside the map" {
  (reference, words) = each((Grade.good, "DD BB"), (Grade.poor, "BB DD"))
  play(() => {
    long = "María José Rodríguez de la Fuente"
    tab = results_as(steady_pair(reference, words), long, "María López")
    expect tab.texts(css(".map .name")) == [long, "María López"]
    check_names_are_inside(tab)
  })
}

// The last is one character, which some fonts draw as wide as a dozen.
const letters: [Str] = ["W", "i", "é", "de la ", "Щ", "漢", "😀", "﷽"]

type Length = Int where 1 <= it <= 97

// Both trainees are called Jo, so the map needs their whole names.
fn jo(letter: Str, length: Length) -> UserName {
  "Jo {letter.repeat(length).first_chars(length).trim()}"
}

test "any name is whole, inside the map and clear of the other, or else is left off and counted" {
  set_time_limit(3m)

  // Ann's dot is at either edge, or on Bo's in the middle.
  (reference, words) = each((Grade.prime, "EE CC"), (Grade.poor, "BB BB"), (Grade.fair, "CC CC"))
  length: Length = each(1, 28, 45, 97)
  play(() => {
    mill = steady_pair(reference, words)
    for letter in letters {
      // There's always room for Bo's, which has 20 characters.
      (anns, bos) = (jo(letter, length), jo(letter, 17))
      tab = results_as(mill, anns, bos)
      check_names_are_inside(tab)

      shown = tab.texts(css(".map .name"))
      if tab.has_text(css(".map"), "No room for 1 name") {
        expect shown == [bos] and length > 17
      } else {
        expect shown.sorted() == [Text(anns), Text(bos)].sorted()
        boxes = tab.bounding_boxes(css(".map .name"))
        is_stacked = (boxes[0].y - boxes[1].y).abs() > 0.7 * boxes[0].height
        expect is_stacked or not boxes[0].overlaps(boxes[1])
      }

      tab.close()
    }
  })
}
