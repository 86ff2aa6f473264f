# Behind the Cotton Screen

This is a shadow theater in a web page, for a family that's putting on a bedtime show. Six pierced
animals dangle between two colored lamps and a cotton screen, where their shadows swell, blur and
quarrel. You record the puppets one at a time, keep scenes on a playbill, and play them as a show.

It's written in Stet, whose pages are experimental, and it has only been tried in Chromium.

## Running it

    stet run --watch    # serves the page, and needs Node 22.15 or later
    stet prove
    stet test --scripts # needs Chromium, and Python 3.10 or later for the scripts

The first of these prints the address to open, which is usually http://127.0.0.1:8080.

## A first show

On a first visit, Hare and Dragon are on stage. Dragon dances to a recording, and Hare is free to
be moved.

1. Press **Keep scene**. The scene gets a card on the playbill, at the foot of the page. Type
   "The dragon comes" as its title, where it says "Scene 1".
2. Press the × on Dragon's tile in the basket, under the screen, to put it away. Choose **Palace**
   from the Scenery list, at the top of the page.
3. Press **Record Hare**. When the count-in ends, drag Hare's shadow about for three seconds or so,
   and press **Finish**. Hare now repeats what you did.
4. Press **Keep scene** again, and title the new card "Hare goes home". Type 8 in its **Seconds**,
   and press Enter.
5. Press **Play show**. Each scene plays after its title, and "The End" comes after about 26
   seconds. Press **Stop** to get your stage back.

## Rules and limits

### The stage and its puppets

- The scenery and the sound are set at the top of the page. Lights down, beside them, lets the
  screen fill the window.
- You pick puppets from the basket. Dragging a shadow moves the puppet's body, dragging its ring
  leads the hand, and a double click turns it edgewise and round.
- Scrolling on a shadow moves its puppet toward the lamps or away, and so does carrying it
  backstage. A slider does the same for the chosen puppet, with the lights down too.
- Puppets never collide, so two can be held at the same spot and depth, and pass through each other.
  Limbs are knocked when two puppets' *shadows* meet on the screen, however far apart the puppets
  are.
- Only the rods deal blows, and no knock is faster than they're moving the shadows, whether they
  carry, swell or turn them. So shadows just overlap if they're left still, or if a lamp sweeps them
  across each other.

### Lamps and shadows

- **A shadow's size and blur follow from its lamp, its puppet and the screen.** Near the lamps, a
  puppet becomes a soft giant.
- **Every lit lamp casts exactly one shadow per puppet.** A shadow may miss the screen, and the hint
  under the screen says so once all of the chosen puppet's have.
- A turning puppet isn't shown in perspective. All of it is projected from the depth of its body
  rod, so an edgewise puppet is always a sliver.
- Backstage, you can carry each lamp, change its glass or put it out. The lamps stay level with the
  middle of the screen.
- Two amber lamps are turned down, so that the cloth stays amber. Amber with leaf is turned down to
  a soft gold, the leaf most.

### Recordings

Recording a puppet is called a *take*, and the recordings on stage play together as the *loop*.

- **A recording keeps its rod positions, however the limbs are knocked.** A recorded puppet can't be
  moved by hand, and it keeps its recording in the basket.
- A take has a three-second count-in, and finishes by itself at 30 seconds. It replaces that
  puppet's last recording.
- A take is dropped, and the puppet keeps its old recording, if you cancel it, finish during the
  count-in, put the puppet away, or close or reload the page. Nothing asks first.
- During a take, catching another puppet on the screen or backstage moves that one, but leaves the
  keys with the performer. Scenes can't be kept, replaced, put on stage or played then.
- In the loop, a shorter recording holds its last position until the longest ends.

### The playbill

- Keep scene adds the stage to the end of the playbill. A scene has who is on stage, their
  recordings, the other puppets' rods, both lamps and the scenery.
- The playbill holds twelve scenes, and refuses a thirteenth.
- Each scene's card has a picture of its opening, its length, its title and its Seconds.
- **A kept scene's contents change only when it's replaced** by the stage. It can also be moved or
  removed. Its title and Seconds stay with it when it's moved, replaced, or removed and brought
  back.
- Put on stage gives a scene's cast just the recordings that they have in it, or none. Everyone else
  goes to the basket and keeps theirs.

### Titles

- A title has up to 40 characters, and a long one wraps, so that it shows whole. What doesn't fit is
  left out of what's typed or pasted, and the words already there stay.
- A blank title reads "Scene" and its place in the order. One of only spaces looks empty on its
  card, but counts as blank on its buttons and in the show.

### Seconds

- Seconds is how long a scene plays in a show, between the lamps' rise and their fade. While it's
  blank, the scene lasts until its longest recording ends, or five seconds if it has none.
- It takes a whole number from 1 to 120, on Enter or on leaving the field. An entry that can't be
  used is refused with the reason, and the old one stays.
- Seconds never cuts a recording short, so a number that's too small for the scene's recordings is
  refused. If a scene is replaced by one with longer recordings, it plays until they end, and its
  card says so.

### The show

- Play show puts the lights down and starts at the first scene, and Play from here starts at a
  chosen one.
- **A show plays each scene once, in order, with every recorded rod where it was recorded.** The
  recordings play at their own speed. A puppet whose recording has ended holds its last position,
  and can still be jostled.
- Each title stands on the dark cloth for two seconds, and the lit lamps rise for one. **The scene
  then lasts just as long as its card says,** and the lamps fade for one second.
- "The End" stays until you press Stop or Escape, which also leave a show earlier. Pause and P halt
  a show.
- Unrecorded puppets can be moved and can jostle the others, even while the show is paused. They
  can't be moved while a title is up, so the lamps always rise on their first positions.
- Nothing can be recorded or erased in a show, and the cast, lamps and scenery can't be changed.
- **Playing a show changes neither the playbill, the stage nor any puppet's own recording.** Leaving
  or reloading brings back the stage as it was.

### Undo

- Five changes have an Undo: a take that replaces a recording, Erase, Put on stage, Replace and
  Remove. Moving a scene has none, and nor does canceling a take.
- An Undo is on offer for ten seconds. If a take finished by itself, its Undo stays until the notice
  is dismissed. A recording that was dropped is gone once its Undo is, unless a scene holds it.
- **No order of pressing Undos loses a take or a scene that pressing them newest first would bring
  back.** While a later change to the same puppet's recording, the same scene or the stage still has
  its Undo on offer, the older Undo changes nothing, says what to undo first, and is offered again
  for ten seconds.
- Undos of unrelated things work in any order. Put on stage counts as a change to the stage, and to
  just those recordings that it alters.
- Once a later notice has gone, the older Undo goes ahead. It leaves any newer recording or scene,
  from this tab or another, and brings that recording on stage. So a Replace can't be undone once
  the scene's next Replace or Remove can't be.
- If the playbill has filled up since a scene was removed, its Undo says so, and is offered again.
- During a take, an Undo saves the old recordings at once, and changes the stage when the take ends.
  During a show, it acts on the stage or the playbill behind it.

### Keys

- Help lists the keys. N chooses the next puppet on stage, except during a take, and P does nothing
  while Pause is disabled.
- A slider that has the focus takes the arrows.
- While the Scenery list is closed, the letters work the puppets and never change the scenery. So do
  the arrows, unless the list was reached by Tab. Space opens it.
- The letter keys go by their letters, so a layout that has no R, such as Russian, can't record by
  the keys.

### Saving, and other tabs

- The stage, the recordings and the playbill are kept in this browser, and outlast a reload. The
  page says if the playbill couldn't be saved.
- The stage and the puppets' own recordings are in local storage, where a browser that's killed can
  lose its last minute of saves.
- Each tab has its own stage, and sees another's stage and recordings when it's reloaded. The stage
  that was changed last is saved whole, with its puppets' places, its lamps and its scenery.
- Erase never removes a newer recording from another tab, and brings it on stage instead.
- Working in one tab never loses a scene that was kept in another. If two tabs each keep a twelfth
  scene at the same moment, all thirteen stay. If they change one scene's title, place or Seconds at
  the same moment, the later change wins.
- A saved recording that's out of range or unreadable is left out, and the others are kept. If that
  leaves none, Dragon gets its dance back. Damaged places, lamps or scenery each give way to those
  of a first visit.
- If a save has a hand rod beyond the arm's length, the hand stays on it, and the elbow gives way.
- A damaged scene costs only itself. It's left in storage and counted under the playbill's heading,
  but takes up no place. A scene's title, place and Seconds are saved together, and if that record
  is damaged, the scene comes first, with a blank title and blank Seconds.

### Devices

- On a touch screen, each finger can hold a rod. While one holds a puppet, a second can't press a
  button.
- On a phone on its side, the screen is only as large as fits with the buttons under it, and Put on
  stage brings both into view. A swipe on the screen never scrolls, and one beside it does.
- If the device asks for reduced motion, the stage opens paused.
- The theater's clock waits while the tab is hidden, and runs slow on a device that paints fewer
  than four pictures a second. A scene then takes longer.
- If the browser resets its graphics, every picture comes back by itself, and a show or a take
  carries on.

## What's proved, and what's only tested

The rules in bold have claims, which `stet prove` proves or the compiler checks. This section says
how far those go. Any rule that it doesn't name is at most tested, and so are the swinging, where
and how hard knocks land, the controls and the backstage picture. The sound is tested only to run
without an error.

Three limits apply to every proof.

- The proofs cover the working out, and seldom the page around it. Unless it says otherwise below,
  it's only tested that a control hands over the right puppet, scene or number, and that the answer
  is shown, saved and read back.
- Times are proved in *ticks*, the steps of the theater's clock. A recording has one frame for each.
  It's only tested that there are 60 a second.
- The proofs say nothing of code that stops with an error. Those about painting and the page's state
  also rest on Stet's experimental model of a page.

### A shadow's size and blur

- *Proved:* Both obey similar triangles, and a flame, a point on the stage and its shadow lie on one
  line, all to within rounding. Moving toward a lamp always makes a shadow larger and softer. It's
  from one to nine times its puppet's size, with up to 160 mm of blur. The code that draws a shadow
  is given just that size and blur.
- *Only tested:* What's then drawn, including its shape and its place, is compared at sampled pixels
  with a model that traces rays. That's done for each animal under both lamps, and up to the largest
  size and blur for each lamp. The model shares the page's figures and poses. It allows for
  Chromium, which rounds a blur to whole pixels.

### One shadow for each lamp and puppet

- *Proved:* One shadow is worked out for each lit lamp and each puppet on stage, from the positions
  of those two, and there are no others. Each picture of the screen adds each lit lamp's light once,
  and sends each of its shadows to be drawn once.
- *Only tested:* The same model shows that they then appear on the canvas, with all six puppets at
  once too. The scripts in test/ reset the browser's graphics, on an emulated GPU.

### A recording's rod positions

- *Proved of recording:* After the count-in, each tick adds the rods just as they are, up to 1,800
  frames, and finishing keeps those frames. Playing, pausing, steering and knocks change no
  recording.
- *Proved of playback:* The rods are exactly at the recorded frame, and no frame is skipped, even
  while another puppet is being recorded. Between plays they glide toward the start. After each
  tick, every figure is posed from its own rods. A knock changes only how fast limbs spin.
- *Proved of the saved list:* Adding or removing one puppet's recording leaves the others, and
  removes no recording but the one that's named. When the list is loaded, each puppet gets its own,
  on stage or in the basket.
- *Checked by the compiler:* Only finishing, Erase, Put on stage, Undo and loading the stage can
  call the code that replaces, erases or saves a puppet's own recording. The only other code that
  puts anything in local storage saves the stage. Only the buttons under the screen and the keys can
  start a take, and only they and putting a puppet away can cancel one. Only the basket and catching
  a puppet can choose one. Only the clock runs a tick.
- *Checked at run time:* Each saved recording is checked as it's read.
- *Only tested:* A figure's shoulder and hand lie on its rods, for all six animals, under generated
  shakes and knocks, and through a recorded brawl. Saving the stage leaves the recordings alone.
  Erase and Undo give up the right recording, and Undo is offered for each one that goes.
- *Not checked:* Nothing checks that the stage is loaded only at the start, by Put on stage and by
  its Undo, or that nothing else puts an older copy of the puppets and their recordings in its
  place.

### A kept scene's contents

- *Proved:* A new scene has just the puppets on stage, their recordings, the lamps and the scenery.
  Handing out a scene's recordings gives its cast just those, and leaves everyone else's. Sorting
  scenes into their order neither drops nor repeats one, even if its title and place are lost.
- *Checked by the compiler:* Only Keep scene, Remove, Replace and the Undo of those last two call
  the code that saves a scene. Titling, moving and setting Seconds don't. Only a scene's card can
  remove or replace it.
- *Only tested:* Put on stage hands out the recordings in that way, and the playbill lists every
  saved scene. A scene's unrecorded puppets stand where they were led. A scene reads back frame for
  frame, with twelve of the longest too. Moving, the limit of twelve, two tabs, damage and full
  storage each have tests.
- *Not checked:* Nothing checks that no other code writes to the saved playbill.

### The order of Undos

- *Proved:* Given the Undos on offer and what each would change, one is told to wait just when a
  later one would change some of the same, and it's told of such a one.
- *Checked by the compiler:* Only the code that asks that question shows a notice with a button.
- *Only tested:* The list of offers is right, each names all that it changes, and one that has to
  wait does nothing. Everything comes back after drawn changes, with their Undos pressed in drawn
  orders. Undo spares a newer recording or scene from another tab.

### What a show plays

- *Proved:* A show starts at the scene that it's given, and goes through the rest in order, a tick
  at a time, unless it's paused. Each scene gets three seconds for its title and the lamps' rise,
  then its own length, and then one second for the fade. Just its cast is on stage, with its own
  recordings. Their rods are exactly at each frame in turn, and then hold the last. No number in
  Seconds cuts a recording short.
- *Only tested:* Play show and Play from here give it the right scenes and the right start. The
  titles, the fades and the first positions agree with a model that writes out every tick.

### How long a scene lasts

- *Proved:* A show gives a scene the same length that's worked out for its card. That's its Seconds
  or its longest recording, whichever is longer, or five seconds if it has neither.
- *Only tested:* Seconds takes the number that you type, and refuses one that's too small for that
  scene's recordings. The card and the progress line print the length. The number outlasts a reload,
  moving, replacing, Undo and another tab's title. A puppet can be jostled once its recording has
  ended.

### What a show leaves alone

- *Proved:* A show plays its own copies of the scenes, and changes none of them. While one is on,
  the stage's own steering, Pause and clock are never used.
- *Only tested:* Starting, playing and leaving a show otherwise leave the playbill, the stage and
  the recordings as they were. R does nothing in a show, catching a puppet doesn't choose it on the
  stage, and the controls for recording, the cast, the lamps and the scenery are gone.

## The code

Everything is in site/src. The files at its top hold the page's state. The stage is in stage.stet,
and house.stet puts either that or a show on the screen. trunk.stet saves the stage and the
recordings, and scene_dock.stet saves the playbill. All of Undo is in undos.stet, which asks
rules/offers.stet which one has to wait. claims.stet has the compiler's checks, rule by rule.

| Folder | What's in it |
|-|-|
| rules/ | Optics, rods, recordings, scenes and the list of shadows, with their claims |
| leather/, animals/ | Cutting and piercing shapes, the scenery, and the six figures |
| motion/ | Swinging joints, knocks, what a pointer takes hold of, and playing a show |
| paint/, views/ | The canvases, the markup around them, and who gets a key |

A subject's tests are in one .tests file, beside its code or under its own name, as seconds.tests
is. The page's tests share the helpers in audience.tests, and app.tests follows "A first show".

The page uses Stet's look, icons, dialog, toasts, tooltips, shortcuts and extra/sortable. It leaves
extra/gestures, which merges all the fingers into one pan or pinch, because here each finger holds
its own rod. It leaves extra/undo, which steps back through whole copies of one value, because each
Undo here takes back one thing and must spare what another tab has done.
