import sim

test "scenes go by their ranks, ties by their ids, and one with no label comes first" {
  labels = Map.of([("a", 7), ("b", 7), ("c", 2), ("gone", 1)], ((id, rank)) => {
    (Text(id), Label { rank })
  })

  entries = running_order(["b", "c", "d", "a"], labels)
  expect entries.map(entry => entry.id) == ["d", "c", "a", "b"]

  // The clock may have been put back.
  expect (rank_at_end(entries, 3), rank_at_end(entries, 99)) == (8, 99)
}

type Rank = Int where 0 <= it <= 3
type Ranks = List<Rank> where 1 <= it.size <= 5

test "a moved scene is listed where it was put, even among ties" (ranks: Ranks) {
  ids = List.filled_by(ranks.size, place => "{place}")
  var labels = Map<Text, Label>()
  for place, id in ids { labels[id] = Label { title: id, rank: ranks[place] } }
  before = running_order(ids, labels)
  (from, to) = (Sim.below(ids.size), Sim.below(ids.size))
  for entry in moved(before, from, to) { labels[entry.id] = entry.label }

  after = running_order(ids, labels).map(entry => entry.label.title)
  others = before.map(entry => entry.id).filter(id => id != before[from].id)
  expect after == others[..to] + [before[from].id] + others[to..]
}

test "a title has up to 40 characters" {
  letter = each("a", "e\u{301}", "🐉")
  for typed in [letter.repeat(40), letter.repeat(41)] {
    expect fit_title("", typed, typed.size) == (letter.repeat(40), "")
  }
}

test "a title keeps its words wherever an input method leaves the caret in a new one" {
  rest = "x".repeat(33)
  caret = each("Hare ", "Hare か", "Hare かなか", "Hare かなかなか").size
  expect fit_title("Hare {rest}", "Hare かなかなか{rest}", caret) == ("Hare かな", rest)
}

test "a blank title reads as the scene's place" {
  expect Label { title: each("", "  ", "\u{a0}") }.name(1) == "Scene 2"
  expect Label { title: " Dawn " }.name(1) == "Dawn"
}
