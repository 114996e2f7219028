fn point(name: Str, lean: F64, gap: F64 = 0.0) -> Point {
  Point { id: name, name, verdict: :on_the_mark, lean, gap }
}

test "names in the same place are stacked, and a first name that's shared is given in full" {
  points = [point("Ann Lee", 0.0), point("Ann Roy", 0.05), point("Bo Ng", 1.0)]
  labels = place_labels(points, scale_for(points))
  expect labels.map(label => (copy label.text, label.y))
    == [("Ann Lee", 259.0), ("Ann Roy", 245.0), ("Bo", 259.0)]
}

test "the plot grows to hold the furthest that anyone can be" {
  scale = scale_for([point("Ann", each(-4.0, 4.0), 4.0)])
  expect left < scale.x(-4.0) and scale.x(4.0) < right and top < scale.y(4.0)
}

test "steady trainees' names aren't stacked up into the inconsistent part of the map" {
  wavering = Point { ..point("Di", 1.0, 2.0), verdict: :inconsistent }
  points = ["Ann", "Bo", "Cy", "Ed", "Flo"].map(name => point(name, 0.0)) + [wavering]
  scale = scale_for(points)
  for label in place_labels(points, scale) {
    expect (label.y < scale.y(0.5)) == (label.text == "Di")
  }
}
