// The sums that place the map's names. src/class_map.tests has the map as it's drawn.

fn dot(name: Str, lean: F64, gap: F64 = 0.0) -> Dot {
  Dot { id: name, name, verdict: :on_the_mark, lean, gap }
}

test "names in the same place are stacked, and a first name that's shared is given in full" {
  dots = [dot("Ann Lee", 0.0), dot("Ann Roy", 0.05), dot("Bo Ng", 1.0)]
  labels = place_labels(dots, scale_for(dots))
  expect labels.map(label => (copy label.text, label.y))
    == [("Ann Lee", 259.0), ("Ann Roy", 245.0), ("Bo", 259.0)]
}

test "the plot grows to hold the furthest that anyone can be" {
  scale = scale_for([dot("Ann", each(-4.0, 4.0), 4.0)])
  expect left < scale.x(-4.0) and scale.x(4.0) < right and top < scale.y(4.0)
}

test "steady trainees' names aren't stacked up into the inconsistent part of the map" {
  wavering = Dot { ..dot("Di", 1.0, 2.0), verdict: :inconsistent }
  dots = ["Ann", "Bo", "Cy", "Ed", "Flo"].map(name => dot(name, 0.0)) + [wavering]
  scale = scale_for(dots)
  for label in place_labels(dots, scale) { expect (label.y < scale.y(0.5)) == (label.text == "Di") }
}

// A lean and a gap in tenths of a grade, how many trainees have them, and how long their names are.
data Cluster { lean: Int, gap: Int, count: Int, name_length: Int }
  where -40 <= lean <= 40 and 0 <= gap <= 40 and 1 <= count <= 8 and 0 <= name_length <= 50

test "every name is inside the map, over or under its dot, on its side of the line, and clear of the others" (
  clusters: [Cluster; 4],
) {
  var dots = List<Dot>()
  for cluster in clusters {
    verdict: Verdict = if cluster.gap >= 5 { :inconsistent } else { :on_the_mark }
    for _ in 0..cluster.count {
      name: Text = "Name{dots.size}{"e".repeat(cluster.name_length)}"
      steady = dot(name, F64(cluster.lean) / 10.0, F64(cluster.gap) / 10.0)
      dots.push(Dot { ..steady, verdict })
    }
  }

  scale = scale_for(dots)
  (labels, line) = (place_labels(dots, scale), scale.y(0.5))
  expect labels.first()?.dot == dots.first()
  for i, label in labels {
    (start, end) = (label.x - label.width / 2.0, label.x + label.width / 2.0)
    expect left <= start < scale.x(label.dot.lean) < end <= right

    // A name's letters reach 9 units above its y.
    if label.dot.verdict is :inconsistent {
      expect top <= label.y - 9.0 and label.y <= line
    } else {
      expect line <= label.y - 9.0 and label.y <= bottom + 14.0
    }

    expect labels[..i].all(other => not overlap(label, other))
  }
}
