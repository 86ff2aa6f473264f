// How Undo works. Each change hands what it took away to one of the `offer_` functions here.
//
// An Undo takes back its change from just where that left things, so those of one thing have to go
// newest first. None of them loses what has been made since, in this tab or another.
import widgets/toasts
import ./rules/keepsake { Arrangement, Swap }
import ./rules/offers { Offer, Thing }
import ./rules/running_order { Label }
import ./rules/scene { Scene }
import ./scene_dock { save_label, save_scene, scene_of }
import ./stage
import ./trunk

const undo_time = 10s
const until_dismissed = 0s

data Notice {
  text: Text,
  // What an older notice calls the change, when it has to wait for it.
  deed: Text,
  time: Duration = undo_time,
  // If the Undo needs a place on the playbill, this is what it says when there's none.
  if_full: Text? = none,
}

// A take that ran out may have been started by a stray key, with nobody watching.
pub fn offer_for_take(swap: Swap, has_run_out: Bool) {
  notice = Notice {
    text: "{swap.animal.title}’s last recording was replaced.",
    deed: "{swap.animal.title}’s new take",
    time: if has_run_out { until_dismissed } else { undo_time },
  }

  offer_recording(notice, swap)
}

pub fn offer_for_erase(swap: Swap) {
  notice = Notice {
    text: "{swap.animal.title}’s recording was erased.",
    deed: "erasing {swap.animal.title}’s recording",
  }

  offer_recording(notice, swap)
}

action offer_recording(notice: Notice, swap: Swap) {
  overlap if running

  if not await is_accepted(notice, [:recording(swap.animal)]) { return }
  await swap_back([swap], () => stage.load_recording(swap.animal))
}

pub action offer_for_put_on_stage(name: Text, earlier: Arrangement, swaps: List<Swap>) {
  overlap if running

  notice = Notice { text: "“{name}” was put on stage.", deed: "putting “{name}” on stage" }
  things = swaps.map(swap => Thing.recording(swap.animal)) + [Thing.stage]
  if not await is_accepted(notice, things) { return }
  await swap_back(swaps, () => stage.rearrange(earlier))
}

pub action offer_for_replace(id: Text, name: Text, earlier: Scene, later: Scene) {
  overlap if running

  notice = Notice { text: "“{name}” was replaced by the stage.", deed: "replacing “{name}”" }
  if not await is_accepted(notice, [:scene(id)]) { return }
  if scene_of(id) == later {
    save_scene(id, earlier)
  } else {
    toasts.show("“{name}” has been replaced or removed since, so that can’t be undone.")
  }
}

pub action offer_for_remove(id: Text, name: Text, label: Label, removed: Scene) {
  overlap if running

  notice = Notice {
    text: "“{name}” was removed.",
    deed: "removing “{name}”",
    if_full: "The playbill holds twelve scenes. Remove one to get “{name}” back.",
  }

  if not await is_accepted(notice, [:scene(id)]) { return }
  if scene_of(id) is none {
    save_label(id, label)
    save_scene(id, removed)
  }
}

// The earlier recordings are saved at once. Loading the stage starts its loop over, which would
// spoil a take that's being made, so that waits.
fn swap_back(swaps: [Swap], load_stage: fn()) {
  for swap in swaps {
    _ = trunk.swap_or_say_why(swap.animal, swap.later, swap.earlier)
  }

  await until stage.theater.troupe.draft is none
  load_stage()
}

// Oldest first.
var on_offer = List<Offer>()
var offer_count = 0

// Offers to undo a change that has just been made to `things`. An Undo that can't go ahead yet says
// why, and is offered again. Returns true once it can, and false if its notice goes first.
fn is_accepted(notice: Notice, things: List<Thing>) -> Bool {
  @offer_count += 1
  offer = Offer { number: @offer_count, things, deed: notice.deed }
  @on_offer.push(copy offer)
  var text = copy notice.text
  var is_pressed = await toasts.show_with_button(text, "Undo", duration: notice.time)
  while is_pressed {
    var advice = ""
    if offer.waits_for(@on_offer) is some(later) {
      advice = " First undo what came later: {later.deed}."
    } else if scene_dock.is_full and notice.if_full is some(refusal) {
      text = refusal
    } else {
      break
    }

    is_pressed = await toasts.show_with_button(text + advice, "Undo", duration: undo_time)
  }

  @on_offer.retain(other => other.number != offer.number)
  is_pressed
}
