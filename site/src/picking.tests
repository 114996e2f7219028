fn shelf() -> List<ShelfRow> {
  [("a", 2), ("b", 0), ("c", 1), ("d", 0), ("e", 1)].map(((name, times_out)) => {
    ShelfRow { sample_id: name, name, reference: :fair, times_out }
  })
}

expect pick(shelf(), 2, 1) == ["c", "e", "b"]
expect pick(shelf(), 9, 0) == ["c", "e", "a"]
expect pick(shelf(), 0, 9) == ["b", "d"]
expect pick([], 1, 1).is_empty()
