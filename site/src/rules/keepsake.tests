// No part of a save can be read from any of these.
const rubbish: List<Text> = [
  "null",
  "7",
  `"moon"`,
  `{"animal":"wolf","recording":{"frames":[{}]},"brass":0}`,
  `{"animal":"fox","recording":{"frames":[]},"rods":7,"silver":{}}`,
  `{"animal":"fox","recording":{"frames":[{"x":801}]},"rods":{"depth":801},"brass":[]}`,
]

test "whatever else is in the save, each puppet's last good recording is read" (
  entries: List<PuppetRecording?>,
) {
  damaged = each(rubbish)
  texts = entries.map(entry => if entry is some(kept) { json.encode(kept) } else { copy damaged })
  good = entries.filter_map(entry => entry)
  read_back = read_recordings("[{texts.join(",")}]")
  expect (read_back is none) == (good.is_empty() and not entries.is_empty())
  for animal in Animal.all {
    own = (read_back else []).filter(kept => kept.animal == animal)
    expect own.size <= 1 and own.first() == good.last_where(kept => kept.animal == animal)
  }
}

test "a damaged part of the stage is as it was at the opening, and the rest as it was left" (
  left: Arrangement,
  is_damaged: (Bool, Bool, Bool),
) {
  damaged = each(rubbish)
  places = if is_damaged.0 { "[{damaged}]" } else { json.encode(left.places) }
  lamps = if is_damaged.1 { copy damaged } else { json.encode(left.lamps) }
  scenery = if is_damaged.2 { copy damaged } else { json.encode(left.scenery) }
  opening = Arrangement {}
  expect read_arrangement("\{\"places\":{places},\"lamps\":{lamps},\"scenery\":{scenery}\}")
    == Arrangement {
      places: if is_damaged.0 { opening.places } else { left.places },
      lamps: if is_damaged.1 { opening.lamps } else { left.lamps },
      scenery: if is_damaged.2 { opening.scenery } else { left.scenery },
    }
}

test "a save that the page once wrote still reads the same" {
  stage_text = `{"places":[{"animal":"hare","rods":{"x":330,"y":20,"depth":610,"turn":180,`
    + `"hand_x":170,"hand_y":-4}},{"animal":"dragon"}],"lamps":{"brass":{"flame":{"x":-140,`
    + `"depth":1050},"glass":"amber","is_lit":true},"silver":{"flame":{"x":140,"depth":1200},`
    + `"glass":"moon","is_lit":true}},"scenery":"bare"}`
  rods = Rods { x: 330, y: 20, depth: 610, turn: 180, hand_x: 170, hand_y: -4 }
  places: List<Place> = [Place { animal: :hare, rods }, Place { animal: :dragon }]
  expect read_arrangement(stage_text) == Arrangement { places, scenery: :bare }

  recordings_text = `[{"animal":"hare","recording":{"frames":[{"x":330,"y":20,"depth":610,`
    + `"turn":180,"hand_x":170,"hand_y":-4}]}}]`
  recordings: List<PuppetRecording> = [
    PuppetRecording { animal: :hare, recording: Recording([rods]) },
  ]
  expect read_recordings(recordings_text) == recordings
}
