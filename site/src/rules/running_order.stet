// The scenes' titles, their Seconds and their order. These are kept apart from the scenes, so that
// changing them can't change what's in one.
import json { Json }
import unicode
import ./scene { Seconds }

pub const max_scenes = 12
const max_title_length = 40

// Scenes play in the order of their ranks, which needn't be next to each other.
pub data Label is Json { title: Text = "", rank: Int = 0, seconds: Seconds? = none }

pub data Entry { key id: Text, label: Label }

// A scene whose label is lost or damaged is still listed, first and with no title.
pub fn running_order(ids: [Text], labels: Map<Text, Label>) -> List<Entry> {
  // No scene is left out or listed twice, whatever has become of the labels.
  claim is_permutation(result, ids.map(id => Entry { id, label: labels.get(id) else Label {} }))
  claim every place in 1..result.size { result[place - 1].label.rank <= result[place].label.rank }

  entries = ids.map(id => Entry { id, label: labels.get(id) else Label {} })
  entries.sorted_by(entry => (entry.label.rank, entry.id[..]))
}

// Going by the clock puts a new scene after one that has just been removed too, and may come back.
pub fn rank_at_end(entries: [Entry], now_ms: Int) -> Int {
  claim result >= now_ms and entries.all(entry => entry.label.rank < result)

  var rank = now_ms
  for entry in entries { rank = max(rank, entry.label.rank + 1) }
  rank
}

// The order once the scene at `from` has gone to `to`. Each place keeps its rank, unless that was a
// tie, so a scene that was removed can still go back between the same two places.
pub fn moved(entries: [Entry], from: Size, to: Size) -> List<Entry> {
  require from < entries.size, to < entries.size

  var order = entries.map(entry => entry)
  order.insert(to, order.remove(from))
  for place in 0..order.size {
    rank = entries[place].label.rank
    order[place].label.rank = if place == 0 {
      rank
    } else {
      max(rank, order[place - 1].label.rank + 1)
    }
  }

  order
}

// Fits a title that has just been edited, by leaving out the end of what's new in it. Returns it in
// two parts, which meet there.
//
// An emoji or an accented letter is one character, however it's spelled. A line break that's
// pasted in becomes a space.
pub fn fit_title(earlier: Str, edited: Str, caret: Size) -> (Text, Text) {
  typed = edited.replace("\n", " ")

  // What's new ends at the caret, unless an input method has left the caret inside it.
  rest = typed[caret..].common_suffix(earlier)
  room = max_title_length - unicode.grapheme_count(rest)
  (unicode.first_graphemes(typed[..typed.size - rest.size], room), rest)
}

// What a scene is called, if it has this many before it.
pub fn Label.name(self, place: Int) -> Text {
  title = unicode.trim(@title)
  if title.is_empty() { "Scene {place + 1}" } else { title }
}
