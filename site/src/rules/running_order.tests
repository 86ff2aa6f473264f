test "scenes go by their ranks, ties by their ids, and one with no label comes first" {
  labels = Map.of([("a", 7), ("b", 7), ("c", 2), ("gone", 1)], ((id, rank)) => {
    (Text(id), Label { rank })
  })

  entries = running_order(["b", "c", "d", "a"], labels)
  expect entries.map(entry => entry.id) == ["d", "c", "a", "b"]

  // The clock may have been put back.
  expect (rank_at_end(entries, 3), rank_at_end(entries, 99)) == (8, 99)
}

test "a title has up to 40 characters" {
  letter = each("a", "e\u{301}", "🐉")
  expect [40, 41].all(count => fit_title(letter.repeat(count)) == letter.repeat(40))
}

test "a blank title reads as the scene's place" {
  expect Label { title: each("", "  ", "\u{a0}") }.name(1) == "Scene 2"
  expect Label { title: " Dawn " }.name(1) == "Dawn"
}
