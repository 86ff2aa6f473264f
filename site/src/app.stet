import widgets/toasts
import widgets/tooltips
import ./commands
import ./hands
import ./house
import ./motion/show
import ./motion/theater { Theater }
import ./playbill
import ./recorder
import ./rules/keepsake
import ./rules/scene { Scene }
import ./rules/troupe { Troupe }
import ./scene_dock
import ./stage
import ./trunk
import ./undos
import ./views/backstage { Backstage }
import ./views/basket { Basket }
import ./views/focus
import ./views/marquee { Marquee }
import ./views/prompter { Prompter }
import ./views/puppet_panel { PuppetPanel }
import ./views/scene_cards { Playbill }
import ./views/scene_picture
import ./views/screen { Screen }
import ./views/show_controls { ShowControls }

// Only finishing a recording, Erase, putting a scene on stage and Undo can change one, apart from
// loading the whole stage. No claim can keep `unpack_theater` to those and the page's start.
claim never uses Troupe.finish_recording except [recorder.finish]

claim never uses Troupe.set_recording except [stage.load_recording, keepsake.gather_troupe]
claim never uses stage.load_recording except [recorder.erase, undos.offer_recording]
claim never uses stage.rearrange except [playbill.put_on_stage]
claim never uses Troupe.new except [keepsake.gather_troupe]

claim never uses keepsake.gather_troupe except [
  stage.unpack_theater,
  Scene.troupe,
  scene_picture.paint_opening,
]

// The same goes for the saved ones. It's only tested that `save_arrangement` leaves them alone.
claim never uses trunk.save_take except [recorder.finish]
claim never uses trunk.save_cast except [playbill.put_on_stage]

claim never uses trunk.swap_or_say_why except [
  recorder.erase,
  undos.offer_recording,
  playbill.put_on_stage,
]

claim never uses Storage.set except [
  trunk.save_take,
  trunk.save_cast,
  trunk.swap_or_say_why,
  trunk.save_arrangement,
  Storage.set_file,
]

// A scene's own troupe never takes the stage's place.
claim never uses Scene.troupe except [Scene.glimpse, show.set_in_the_dark]

// Only these can save a scene. The playbill is kept in files, by a task of `storage.records` that
// no claim can name, so it isn't checked that nothing else writes those.
claim never uses scene_dock.save_scene except [
  playbill.keep,
  playbill.remove,
  playbill.replace_by_stage,
]

claim never uses playbill.put_on_stage except [scene_cards.Card]
claim never uses playbill.remove except [scene_cards.Card]
claim never uses playbill.replace_by_stage except [scene_cards.Card]

// Only the controls that say so can start, cancel, finish or erase. Only the last two offer Undo.
claim never uses Troupe.start_recording except [recorder.start_or_finish]
claim never uses recorder.start_or_finish except [prompter.Prompter, commands.press]

claim never uses Troupe.cancel_recording except [
  prompter.Prompter,
  commands.press,
  Troupe.set_on_stage,
]

claim never uses stage.put_away except [basket.Tile]
claim never uses recorder.finish except [recorder.start_or_finish, recorder.finish_when_full]
claim never uses recorder.erase except [prompter.Playback]
claim never uses undos.offer_recording except [recorder.finish, recorder.erase]

// No Undo is offered but by the code that keeps them in order.
claim never uses toasts.show_with_button except [undos.is_accepted]

// Only a puppet's own button in the basket can take the keys from a performer.
claim never uses stage.choose except [basket.Tile, hands.catch_hold]

// Only the clock moves the rods on, and never without posing the figures.
claim never uses Troupe.advance except [Theater.advance]
claim never uses Theater.advance except [house.keep_time]

// The stage's rods, its clock and its Pause are reached only by way of these, which are proved to
// leave them alone during a show.
claim never uses stage.steer except [house.steer]
claim never uses stage.advance except [house.advance]
claim never uses stage.play_or_pause except [house.play_or_pause]

view Page() {
  // With the house lights down, the screen fills the window.
  var is_switched_off = false
  live are_lights_down = @is_switched_off or house.is_showing

  <main
    class="dark"
    class.lights-down={@are_lights_down}
    on.keydown={if focus.key_for_puppets(event) is some(key) { commands.press(key) }}
  >
    <Marquee
      are_lights_down={@are_lights_down}
      on.switch_lights={@is_switched_off = not @is_switched_off}
    />
    <div class="house">
      <Screen shows_rings={not @are_lights_down}/>
      if house.is_showing {
        <ShowControls/>
      } else {
        <Prompter are_lights_down={@are_lights_down}/>
      }
    </div>
    if not @are_lights_down {
      <Basket/>
      <PuppetPanel/>
      <Backstage/>
      <Playbill/>
    }
    <toasts.ToastList/>
    <tooltips.Tooltips/>
  </main>
}
