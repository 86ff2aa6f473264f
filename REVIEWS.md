# Reviews

## 2027-01-08, at 7ad8a8a

I drove the built page in Chromium in real time, by mouse, keys and touch. I tried odd entries for
Seconds, and leaving that field half entered by a drag, Remove or Play from here. I tried editing
titles, double clicks, Undos in both orders, two tabs, full local storage, a reload during a take,
and twelve scenes of six 30-second recordings. Scratch tests took 300 random steps, and checked the
rods, shadows and length at every tick of shows with 1 to 1,800 frames, while another puppet jostled.
No proved rule failed, and nothing panicked.

### Bugs

**1. Pressing two Undos, the older first, loses a recording for good.**

- *Input:* On a first visit, keep a scene, A. Record Dragon for 2 s, and keep another, B. Record
  Dragon for 4 s, and bring Fox on. Put A on stage, and then B. Press Undo on "“A” was put on
  stage", which is the lower notice, and then on "“B” was put on stage". Those four presses took
  under three seconds.
- *Right answer:* Dragon's 4-second take can be had back, since README.md says that putting a scene
  on stage can be undone for ten seconds. It lets Undo leave "any newer recording", but nothing has
  been recorded since: both scenes are older than the take, and safe on the playbill.
- *What it did:* The first Undo said "Dragon has a newer recording, so that one stays", and wasn't
  offered again. The second gave Dragon A's dance, on a stage without Fox. The take was gone, after
  a reload too. With the Undos in the other order, the take comes back.
- *Likewise:* Erase Dragon's take, put A on stage, and undo the erasing and then Put on stage. Dragon
  ends with no recording.

**2. Typing inside a long title silently deletes its end.** This one is small.

- *Input:* Title a scene "Hare and the Dragon go to see the King", which has 38 characters. Put the
  caret at its start, and type "Brave ".
- *Right answer:* What doesn't fit is refused, as it is at the end of a title, and the words that
  were already there stay.
- *What it did:* It saved "Brave Hare and the Dragon go to see the ", with no notice. Neither
  deleting "Brave " nor Ctrl+Z brought "King" back.

### For the owner to decide

- **Should Seconds be able to cut a recording short?** The ticket says that it takes 1 to 120, but a
  number that's less than the scene's recordings take is refused, as README.md says. That can look
  wrong: with 602 frames the card reads "10.0 s", and 10 is refused with "needs at least 11 seconds".
- **On a very slow device, a scene outlasts its card.** Below four pictures a second, the show slows
  down. With six puppets at the lamps, no GPU and Chromium's CPU slowed four times, a 10.0 s scene
  reached "The End" at 33.7 s in place of 14 s. At full speed it was within 0.1 s. A show also waits
  while its tab is hidden.
- **Two Replaces of one scene, undone the older first, lose the original scene.** The first Undo is
  refused and used up, and the second brings back only the first replacement. README.md allows this,
  but it's the same trap as bug 1.
- **Put on stage doesn't say that it's dropping a take.** One that no scene holds is gone after ten
  seconds, and the notice says only that the scene "was put on stage". That includes a take from
  another tab, which this tab has never shown.
- **A title of only spaces** leaves its card's title empty, though the card's buttons call it
  "Scene 2".

### What's called proved

In a scratch copy, `stet prove` still passed with all of these slips, so README.md now says that
those jobs aren't proved. I didn't run the tests against them.

- Put on stage wipes the recordings of the puppets that aren't in the scene.
- Seconds takes half of the number that's typed, and checks it against half of the recordings' length.
- A show runs at double speed, or always starts at the first scene.
- Starting a show erases a scene's title, and leaving it changes the stage's scenery.
- The playbill leaves out a scene whose title record is lost.

## 2027-01-08, a second look, at c277cec

I looked where the first review didn't: at the stage's own controls, the keys and the focus, and the
device. In Chromium I tried phones on their sides, two fingers, drags that end off the canvas, keys
after each kind of control, titles typed by an input method, plain HTTP, blocked storage, a damaged
lamp, a killed browser, a restarted graphics process, and 45 shows in a row. Shadows of up to nine
times their size matched between the software canvas and an emulated GPU. Nothing panicked. The two
bugs above still stand, since the code hasn't changed.

### Bugs

**3. After choosing scenery, the keys stop working the puppets, and P changes the scenery.**

- *Input:* On a first visit, click the Scenery list and choose High seas. Press R, P, Left and Up.
- *Right answer:* R starts a take and P pauses, as Help says. The list is closed, and nobody is
  typing. They do work while a button or a lamp's switch has the focus.
- *What it did:* R did nothing, and Hare didn't move. P changed the scenery to Palace, and the
  arrows changed it again. It lasts until the focus is moved, and nothing says so.
- *It can cost a take:* Press R, change the scenery during the take, and press R to finish. The take
  runs on. Escape, the one key that still works, throws it away with no Undo.

**4. If the browser resets its graphics, the screen stays black under two lit lamps.** A browser
does that when its graphics process or driver restarts. It's rare, and nothing saved is lost.

- *Input:* Start Chromium with `--use-angle=swiftshader --enable-unsafe-swiftshader
  --ignore-gpu-blocklist --enable-gpu-rasterization`, and keep a scene. Send the DevTools command
  `Browser.crashGpuProcess`. The screen's canvas gets `contextlost`, and then `contextrestored`.
- *Right answer:* The picture comes back, as the one backstage does, since SPEC.md says that every
  lit lamp casts a shadow of each puppet.
- *What it did:* It showed only Hare's ring on black, with no notice. The basket's portraits and the
  scene's picture were blank. The screen stayed black after a lamp was switched off and on, and a
  show played in the dark. Moving the brass lamp turned it lemon yellow, with no scenery. A reload
  mends it.

### For the owner to decide

- **A phone on its side can leave someone stranded on the screen.** At 844 × 390 or 800 × 360, with
  the lights up, the screen is taller than the window, and swiping on it never scrolls. Put on stage
  scrolls to where it fills the window, with none of the page's own buttons in view. To scroll away,
  a finger has to find the 20-pixel strip at either side.
- **Should a canceled take have an Undo?** Cancel appears where the end of the Record button was. I
  clicked on the name in "Record Elephant", acted by the keys, and clicked again without moving the
  mouse. The take was gone, with no notice. Escape in a scene's Seconds field cancels a take too.
- **While one finger holds a puppet, another can't press a button.** So a parent can't press Pause
  or Finish while a child is acting, though the slider toward the lamps does work. Chromium sends no
  click for a second finger.
- **A killed browser loses a finished take,** as README.md warns. One that was made 20 seconds before
  was gone from its puppet, though a scene that was kept just after it was still on the playbill.
- **The letter keys go by the letter, and not by the key.** With a Russian layout, R does nothing.
