# Behind the Cotton Screen

A shadow theater for a bedtime show. Six pierced animals dangle between two colored lamps and a
cotton screen, where their shadows swell, blur and quarrel. It's written in Stet, whose pages are
experimental, and it has only been tried in Chromium.

    stet run --watch    # serves the page, and needs Node 22.15 or later
    stet prove
    stet test --scripts # needs Chromium, and Python 3.10 or later for the scripts

- **Pick** puppets from the basket. Drag a shadow to move the body, or the ring to lead the hand.
  Each finger can hold a rod, and Help lists the keys.
- **Make a giant** by scrolling on a shadow, or by carrying its puppet toward the lamps backstage.
  Double-click to turn it edgewise and round.
- **Record** one puppet, and then bump its shadow with another's. Dragon comes with a recording.
- **Set the scene** with the lamps, the scenery and the sound, and press Lights down.
- **Tell a story** by keeping scenes on the playbill, and press Play show.

## The playbill and the show

- **Keep scene** adds the stage to the end of the playbill: who is on it, their recordings, the
  other puppets' rods, both lamps and the scenery. It holds twelve, and refuses a thirteenth.
- Each scene has a picture of its opening, its length, and a title of up to 40 characters. A blank
  title reads "Scene" and its place in the order. A long one wraps, so that it shows whole. What
  doesn't fit is left out of what's typed or pasted, and the words already there stay.
- **Seconds** is how long a scene plays between the lamps' rise and their fade. It takes a whole
  number from 1 to 120, on Enter or on leaving the field. While it's blank, the scene lasts until
  its longest recording ends, or five seconds if it has none. An entry that can't be used is
  refused with the reason, and the old one stays.
- **Seconds never cuts a recording short,** since a show has to play every frame. A number that's
  too small for the scene's recordings is refused. If a scene is replaced by longer ones, it keeps
  its number but plays until they end, and its card says so.
- Like its title, a scene's Seconds stays with it when it's moved, replaced, or removed and brought
  back. It does nothing to the stage's own loop.
- A scene can be moved, removed, replaced by the stage, or put on stage. That gives its cast just
  the recordings that they have in it, or none. Everyone else goes to the basket and keeps theirs.
  All but moving can be undone for ten seconds.
- The playbill outlasts a reload, and the page says if it couldn't be saved. Working in one tab
  never loses a scene that was kept in another, and a damaged scene costs only itself.
- During a take, scenes can't be kept, replaced, put on stage or played.
- **Play show** puts the lights down, and **Play from here** starts at a chosen scene. Each title
  stands on the dark cloth for two seconds, and the lit lamps rise for one. The scene then lasts
  just as long as its card says, and the lamps fade for one second. "The End" stays until Stop or
  Escape, which also leave earlier. Pause and P halt it.
- The recordings play once, at their own speed. A puppet whose recording has ended holds its last
  position, and can still be jostled.
- In a show, unrecorded puppets can be moved and can jostle the others, but none of that is kept.
  Nothing can be recorded or erased, and the cast, lamps and scenery can't be changed. Leaving or
  reloading brings back the stage as it was.

## Rules and limits of the playbill and the show

- Puppets can't be moved while a title is up, so the lamps always rise on their first positions. A
  paused show leaves the unrecorded ones free, as the stage does.
- An Undo that's still on offer during a show acts on the stage or the playbill behind it.
- A take that Put on stage drops is gone once its Undo is, unless a scene holds it.
- Undoing Put on stage leaves any newer recording. During a take, it saves the old recordings at
  once, and brings back the rest of the stage when the take ends.
- **Undos of one thing go newest first.** While a later change to the same puppet's recording, the
  same scene or the stage still has its Undo on offer, the older Undo changes nothing, says what to
  undo first, and is offered again for ten seconds. Undos of unrelated things work in any order. Put
  on stage counts as a change to the stage, and to just those recordings that it alters.
- Once a later notice has gone, the older Undo goes ahead, and leaves any newer recording or scene.
  So replacing can't be undone once the scene's next Replace or Remove can't be. If the playbill has
  filled up since a scene was removed, its Undo says so, and is offered again.
- If two tabs each keep a twelfth scene at the same moment, all thirteen stay. If they change one
  scene's title, place or Seconds at the same moment, the later change wins.
- A title of only spaces looks empty on its card, though its buttons and the show call it "Scene"
  and its place.
- On a device that paints fewer than four pictures a second, a show plays slowly.
- A damaged scene is left in storage and counted under the playbill's heading, but takes up no
  place. A scene's title, place and Seconds are saved together, and if that record is damaged, the
  scene comes first, with a blank title and blank Seconds.

## Rules and limits of the stage

- Puppets never collide. Limbs are knocked when two puppets' *shadows* meet on the screen, however
  far apart the puppets are. Two can be held at the same spot and depth, and pass through each
  other.
- A turning puppet isn't shown in perspective. All of it is projected from the depth of its body
  rod, so an edgewise puppet is always a sliver. The lamps stay level with the middle of the screen.
- A shadow may miss the screen, and the prompter says so once all of the chosen puppet's have.
- Only the rods deal blows, so shadows that a lamp sweeps across each other just overlap.
- Each tab has its own stage, and the one that was changed last is saved whole: its puppets' places,
  its lamps and its scenery.
- Closing or reloading the page drops an unfinished recording without asking, and the puppet keeps
  its old one.
- A canceled take has no Undo.
- While one finger holds a puppet, a second can't press a button.
- The letter keys go by their letters, so a layout that has no R, such as Russian, can't record by
  the keys.
- The stage and the puppets' own recordings are in local storage, where a browser that's killed can
  lose its last minute of saves.

## The rules

Each rule says which part of it is proved. Three limits apply to them all:

- **The proofs cover the working out, and seldom the page around it.** Unless a rule says otherwise,
  it's only tested that a control hands over the right puppet, scene or number, and that the answer
  is shown, saved and read back.
- **Times are proved in ticks,** the steps of the theater's clock. A recording has one frame for
  each. It's only tested that there are 60 a second. The clock waits while the tab is hidden, and
  runs slow on a device that paints fewer than four pictures a second, so a scene then takes longer.
- **The proofs say nothing of code that stops with an error.** Those about painting and the page's
  state also rest on Stet's experimental model of a page.

**A shadow's size and blur follow from its lamp, its puppet and the screen.**

- *Proved:* Both obey similar triangles, and a flame, a point on the stage and its shadow lie on one
  line, all to within rounding. Moving toward a lamp always makes a shadow larger and softer. It's
  from one to nine times its puppet's size, with up to 160 mm of blur. The code that draws a shadow
  is given just that size and blur.
- *Only tested:* What's then drawn, including its shape and its place. Sampled pixels are compared
  with a model that traces rays, for each animal under both lamps, and up to the largest size and
  blur for each lamp. The model shares the page's figures and poses. It allows for Chromium, which
  rounds a blur to whole pixels.

**Every lit lamp casts exactly one shadow per puppet.** It may fall past the edge of the screen.

- *Proved:* One shadow is worked out for each lit lamp and each puppet on stage, from the positions
  of those two, and there are no others. Each picture of the screen adds each lit lamp's light once,
  and sends each of its shadows to be drawn once.
- *Only tested:* That they then show on the canvas, by the same model, with all six puppets at once
  too. That every picture comes back by itself after the browser resets its graphics, and that a
  show or a take carries on. The scripts in test/ bring that about, on an emulated GPU.

**A recording keeps its rod positions, however the limbs are knocked.**

- *Proved of recording:* After the count-in, each tick adds the rods just as they are, up to 1,800
  frames, and finishing keeps those frames. Playing, pausing, steering and knocks change no
  recording.
- *Proved of playback:* The rods are exactly at the recorded frame, and no frame is skipped, even
  while another puppet is being recorded. Between plays they glide toward the start. After each
  tick, every figure is posed from its own rods. A knock changes only how fast limbs spin.
- *Proved of the saved list:* Adding or removing one puppet's recording leaves the others, and
  removes no recording but the one that's named. When the list is loaded, each puppet gets its own,
  on stage or in the basket.
- *Checked by the compiler, for the whole page:* Only finishing, Erase, Put on stage, Undo and
  loading the stage can call the code that replaces, erases or saves a puppet's own recording. The
  only other code that puts anything in local storage saves the stage. Only the buttons under the
  screen and the keys can start a recording, and only they and putting a puppet away can cancel one.
  Only the clock runs a tick.
- *Only tested:* That a figure's shoulder and hand lie on its rods, for all six animals, under
  generated shakes and knocks, and through a recorded brawl. That saving the stage leaves the
  recordings alone. That Erase and Undo give up the right recording, and that Undo is offered for
  each one that goes.
- *Not checked:* That the stage is loaded only at the start, by Put on stage and by its Undo, and
  that nothing else puts an older copy of the puppets and their recordings in its place.
- *Checked at run time:* A saved recording that's out of range or unreadable is left out, and the
  others are kept. If that leaves none, Dragon gets its dance back. Damaged places, lamps or scenery
  each give way to the opening scene's.

**A kept scene's contents change only when it's replaced.**

- *Proved:* A new scene has just the puppets on stage, their recordings, the lamps and the scenery.
  Handing out a scene's recordings gives its cast just those, and leaves everyone else's. Sorting
  scenes into their order neither drops nor repeats one, even if its title and place are lost.
- *Checked by the compiler:* Only Keep scene, Remove, Replace and the Undo of those last two call
  the code that saves a scene. Titling, moving and setting Seconds don't.
- *Only tested:* That Put on stage hands out the recordings in that way, and that the playbill lists
  every saved scene. Where a scene's unrecorded puppets stand. That a scene reads back frame for
  frame, with twelve of the longest too. Moving, the limit of twelve, Undo, two tabs, damage and
  full storage.
- *Not checked:* That no other code writes to the saved playbill.

**No order of pressing Undos loses a take or a scene that pressing them newest first would bring
back.**

- *Proved:* Given the Undos on offer and what each would change, one is told to wait just when a
  later one would change some of the same, and it's told of such a one.
- *Checked by the compiler:* Only the code that asks that question shows a notice with a button.
- *Only tested:* That the list of offers is right, that each names all that it changes, and that one
  which has to wait does nothing. That everything comes back after drawn changes, with their Undos
  pressed in drawn orders. That Undo spares a newer recording or scene from another tab.

**A show plays each scene once, in order, with every recorded rod where it was recorded.**

- *Proved:* A show starts at the scene that it's given, and goes through the rest in order, a tick
  at a time, unless it's paused. Each scene gets three seconds for its title and the lamps' rise,
  then its own length, and then one second for the fade. Just its cast is on stage, with its own
  recordings. Their rods are exactly at each frame in turn, and then hold the last. No number in
  Seconds cuts a recording short.
- *Only tested:* That Play show and Play from here give it the right scenes and the right start. The
  titles, the fades and the first positions, against a model that writes out every tick.

**In a show, a scene lasts just as long as its card says. With blank Seconds, it lasts until its
longest recording ends, or five seconds if it has none.**

- *Proved:* A show gives a scene the same length that's worked out for its card. That's its Seconds
  or its longest recording, whichever is longer, or five seconds if it has neither.
- *Only tested:* That Seconds takes the number that you type, and refuses one that's too small for
  that scene's recordings. That the card and the progress line print the length. That the number
  outlasts a reload, moving, replacing, Undo and another tab's title, and that playbills from before
  it still open. That a puppet can be jostled once its recording has ended.

**Playing a show changes neither the playbill, the stage nor any puppet's own recording.**

- *Proved:* A show plays its own copies of the scenes, and changes none of them. While one is on,
  the stage's own steering, Pause and clock are never used.
- *Only tested:* That starting, playing and leaving a show otherwise leave the playbill, the stage
  and the recordings as they were. That R does nothing then, that catching a puppet doesn't choose
  it on the stage, and that the controls for recording, the cast, the lamps and the scenery are
  gone.

The swinging, where and how hard knocks land, the controls and the backstage picture are only
tested. The sound is tested only to run without an error.

## Other things that you'll notice

- A recording has a three-second count-in, and finishes by itself at 30 seconds. It replaces that
  puppet's last one. Canceling, finishing during the count-in or putting the puppet away keeps the
  old one. Erasing or replacing can be undone for ten seconds, and if a recording finished by
  itself, until the notice is dismissed.
- The recordings on stage loop together, and a shorter one holds its last position until the longest
  ends. A recorded puppet can't be moved by hand, and keeps its recording in the basket.
- No knock is faster than the rods are moving the shadows, whether they carry, swell or turn them.
  So shadows that are left still just overlap.
- The stage and the recordings are kept in this browser. Another tab sees them when it's reloaded.
  Erase and Undo never remove a newer recording from another tab, and bring it on stage instead.
- While a puppet is being recorded, catching another on the screen or backstage moves that one, but
  leaves the keys with the performer.
- If a save has a hand rod beyond the arm's length, the hand stays on it, and the elbow gives way.
- If the device asks for reduced motion, the stage opens paused.
- Two amber lamps are turned down, so that the cloth stays amber. Amber with leaf is turned down to
  a soft gold, the leaf most.
- On a phone on its side, the screen is only as large as fits with the buttons under it, and Put on
  stage brings both into view. A swipe on the screen never scrolls, and one beside it does.
- With the lights down, a slider carries the chosen puppet toward the lamps. N chooses the next
  puppet on stage, except during a take.
- P does nothing while Pause is disabled.
- While the Scenery list is closed, the letters work the puppets and never change the scenery. So do
  the arrows, unless the list was reached by Tab. Space opens it. A slider keeps its arrows.

## The code

Everything is in site/src. The files at its top hold the page's state. The stage is in
stage.stet, and house.stet puts either that or a show on the screen. The playbill is saved in the
browser's database, by scene_dock.stet.

| Folder | What's in it |
|-|-|
| rules/ | Optics, rods, recordings, scenes and the list of shadows, with their claims |
| leather/, animals/ | Cutting and piercing shapes, the scenery, and the six figures |
| motion/ | Swinging joints, knocks, what a pointer takes hold of, and playing a show |
| paint/, views/ | The canvases, and the markup around them |

It uses Stet's look, icons, dialog, toasts, tooltips, shortcuts and extra/sortable. It leaves
extra/gestures, which merges all the fingers into one pan or pinch, because here each finger holds
its own rod. It leaves extra/undo, which steps back through whole copies of one value, because each
Undo here takes back one thing and must spare what another tab has done.
