// Which code may call what, for the whole page. Each heading is one of README.md's rules in bold,
// and the claims below it support that rule.
part of app

import ./hands
import ./motion/show
import ./motion/theater { Theater }
import ./playbill
import ./recorder
import ./rules/keepsake
import ./rules/scene { Scene }
import ./rules/troupe { Troupe }
import ./scene_dock
import ./stage
import ./trunk
import ./undos
import ./views/scene_picture

// ## A recording keeps its rod positions, however the limbs are knocked

// Only finishing a take, Erase, Put on stage and Undo can change a puppet's own recording, apart
// from loading the whole stage.
claim never uses Troupe.finish_recording except [recorder.finish]
claim never uses Troupe.set_recording except [stage.load_recording, keepsake.gather_troupe]
claim never uses stage.load_recording except [recorder.erase, undos.offer_recording]
claim never uses stage.rearrange except [playbill.put_on_stage]

// A troupe is made only for the stage, a scene or a picture, and a scene's never takes the stage's
// place. No claim can keep `unpack_theater` to `rearrange` and the page's start.
claim never uses Troupe.new except [keepsake.gather_troupe]
claim never uses Scene.troupe except [Scene.glimpse, show.set_in_the_dark]

claim never uses keepsake.gather_troupe except [
  stage.unpack_theater,
  Scene.troupe,
  scene_picture.paint_opening,
]

// Only the same four can change a saved recording. It's only tested that `save_arrangement` leaves
// them alone.
claim never uses trunk.save_take except [recorder.finish]
claim never uses trunk.save_cast except [playbill.put_on_stage]

claim never uses trunk.swap_or_say_why except [
  recorder.erase,
  undos.offer_recording,
  playbill.put_on_stage,
]

claim never uses Storage.set except [
  trunk.save_take,
  trunk.save_cast,
  trunk.swap_or_say_why,
  trunk.save_arrangement,
  Storage.set_file,
]

// Those four are reached only by the controls that say so, or by a take's running out.
claim never uses recorder.finish except [recorder.start_or_finish, recorder.finish_when_full]
claim never uses recorder.erase except [prompter.Playback]
claim never uses playbill.put_on_stage except [scene_cards.Card]
claim never uses undos.offer_recording except [recorder.finish, recorder.erase]

// Only the buttons under the screen and the keys can start a take, and only they and putting a
// puppet away can cancel one.
claim never uses Troupe.start_recording except [recorder.start_or_finish]
claim never uses recorder.start_or_finish except [prompter.Prompter, commands.press]
claim never uses stage.put_away except [basket.Tile]

claim never uses Troupe.cancel_recording except [
  prompter.Prompter,
  commands.press,
  Troupe.set_on_stage,
]

// Only the basket and catching a puppet can choose one. A catch leaves the keys with a performer.
claim never uses stage.choose except [basket.Tile, hands.catch_hold]

// Only the clock moves the rods on, and never without posing the figures.
claim never uses Troupe.advance except [Theater.advance]
claim never uses Theater.advance except [house.keep_time]

// ## A kept scene's contents change only when it's replaced

// Only these and their Undos can save a scene. The playbill is kept in files, by a task of
// `storage.records` that no claim can name, so it isn't checked that nothing else writes those.
claim never uses scene_dock.save_scene except [
  playbill.keep,
  playbill.remove,
  playbill.replace_by_stage,
]

// Only a scene's card can remove or replace it.
claim never uses playbill.remove except [scene_cards.Card]
claim never uses playbill.replace_by_stage except [scene_cards.Card]

// ## No order of pressing Undos loses a take or a scene that pressing them newest first would bring
// back

// No Undo is offered but by the code that keeps them in order.
claim never uses toasts.show_with_button except [undos.is_accepted]

// ## Playing a show changes neither the playbill, the stage nor any puppet's own recording

// The stage's rods, its clock and its Pause are reached only by way of these, which are proved to
// leave them alone during a show.
claim never uses stage.steer except [house.steer]
claim never uses stage.advance except [house.advance]
claim never uses stage.play_or_pause except [house.play_or_pause]
