# Reviews

## 2027-01-08, at 7ad8a8a

I drove the built page in Chromium in real time, by mouse, keys and touch. I tried odd entries for
Seconds, and leaving that field half entered by a drag, Remove or Play from here. I tried editing
titles, double clicks, Undos in both orders, two tabs, full local storage, a reload during a take,
and twelve scenes of six 30-second recordings. Scratch tests took 300 random steps, and checked the
rods, shadows and length at every tick of shows with 1 to 1,800 frames, while another puppet jostled.
No proved rule failed, and nothing panicked.

### Bugs

**1. Pressing two Undos, the older first, loses a recording for good.**

- *Input:* On a first visit, keep a scene, A. Record Dragon for 2 s, and keep another, B. Record
  Dragon for 4 s, and bring Fox on. Put A on stage, and then B. Press Undo on "“A” was put on
  stage", which is the lower notice, and then on "“B” was put on stage". Those four presses took
  under three seconds.
- *Right answer:* Dragon's 4-second take can be had back, since README.md says that putting a scene
  on stage can be undone for ten seconds. It lets Undo leave "any newer recording", but nothing has
  been recorded since: both scenes are older than the take, and safe on the playbill.
- *What it did:* The first Undo said "Dragon has a newer recording, so that one stays", and wasn't
  offered again. The second gave Dragon A's dance, on a stage without Fox. The take was gone, after
  a reload too. With the Undos in the other order, the take comes back.
- *Likewise:* Erase Dragon's take, put A on stage, and undo the erasing and then Put on stage. Dragon
  ends with no recording.

**2. Typing inside a long title silently deletes its end.** This one is small.

- *Input:* Title a scene "Hare and the Dragon go to see the King", which has 38 characters. Put the
  caret at its start, and type "Brave ".
- *Right answer:* What doesn't fit is refused, as it is at the end of a title, and the words that
  were already there stay.
- *What it did:* It saved "Brave Hare and the Dragon go to see the ", with no notice. Neither
  deleting "Brave " nor Ctrl+Z brought "King" back.

### For the owner to decide

- **Should Seconds be able to cut a recording short?** The ticket says that it takes 1 to 120, but a
  number that's less than the scene's recordings take is refused, as README.md says. That can look
  wrong: with 602 frames the card reads "10.0 s", and 10 is refused with "needs at least 11 seconds".
- **On a very slow device, a scene outlasts its card.** Below four pictures a second, the show slows
  down. With six puppets at the lamps, no GPU and Chromium's CPU slowed four times, a 10.0 s scene
  reached "The End" at 33.7 s in place of 14 s. At full speed it was within 0.1 s. A show also waits
  while its tab is hidden.
- **Two Replaces of one scene, undone the older first, lose the original scene.** The first Undo is
  refused and used up, and the second brings back only the first replacement. README.md allows this,
  but it's the same trap as bug 1.
- **Put on stage doesn't say that it's dropping a take.** One that no scene holds is gone after ten
  seconds, and the notice says only that the scene "was put on stage". That includes a take from
  another tab, which this tab has never shown.
- **A title of only spaces** leaves its card's title empty, though the card's buttons call it
  "Scene 2".

### What's called proved

In a scratch copy, `stet prove` still passed with all of these slips, so README.md now says that
those jobs aren't proved. I didn't run the tests against them.

- Put on stage wipes the recordings of the puppets that aren't in the scene.
- Seconds takes half of the number that's typed, and checks it against half of the recordings' length.
- A show runs at double speed, or always starts at the first scene.
- Starting a show erases a scene's title, and leaving it changes the stage's scenery.
- The playbill leaves out a scene whose title record is lost.
