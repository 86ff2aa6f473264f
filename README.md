# Behind the Cotton Screen

A shadow theater for a bedtime show. Six pierced animals dangle between two colored lamps and a
cotton screen, where their shadows swell, blur and quarrel. It's written in Stet, whose pages are
experimental, and it has only been tried in Chromium.

    stet run --watch    # serves the page, and needs Node 22.15 or later
    stet prove
    stet test           # needs Chromium

- **Pick** puppets from the basket. Drag a shadow to move the body, or the ring to lead the hand.
  Each finger can hold a rod, and Help lists the keys.
- **Make a giant** by scrolling on a shadow, or by carrying its puppet toward the lamps backstage.
  Double-click to turn it edgewise and round.
- **Record** one puppet, and then bump its shadow with another's. Dragon comes with a recording.
- **Set the scene** with the lamps, the scenery and the sound, and press Lights down.

## Where the brief was open

- "Without the puppets ever touching" is taken to mean that puppets don't collide. Limbs are knocked
  when two puppets' *shadows* meet on the screen, however far apart the puppets are. Nothing stops
  two puppets from being held in the same place, since that could push a recorded rod off its path.
- A turning puppet's shadow narrows, but all of it is projected from the depth of its body rod. The
  lamps stay level with the middle of the screen.

## The rules

**A shadow's size and blur follow from its lamp, its puppet and the screen.** It's proved that both
obey similar triangles, that a flame, a point and its shadow lie on one line (all to within
rounding), and that moving toward a lamp always makes a shadow larger and softer. A shadow is never
smaller than its puppet, or more than nine times its size.

**Every lit lamp casts exactly one shadow per puppet.** It's proved that the list of shadows has one
for each lit lamp and each puppet on stage, made from those two's own positions, and no others. A
shadow may fall past the edge of the screen.

Painting that list is only tested, by reading shadows' places, colors and soft edges back from the
canvas.

**A recording keeps its rod positions, however the limbs are knocked.** It's proved that each tick
of recording adds the rods just as they are, and that finishing keeps those frames. Nothing changes
a recording except replacing or erasing it. During playback the rods are exactly at the recorded
frame, and no frame is skipped. Between plays they glide back to the start. It's only tested that
the figure's shoulder and hand stay on those rods, and that a saved recording reads back the same.

The swinging, the knocks, the controls and saving are only tested too. The sound is tested only to
run without an error.

## Other things that you'll notice

- A recording has a three-second count-in, and finishes by itself at 30 seconds. It replaces that
  puppet's last one. Canceling, finishing during the count-in or putting the puppet away keeps the
  old one. Erasing can be undone for ten seconds.
- The recordings on stage loop together, and a shorter one holds its last position until the longest
  ends. A recorded puppet can't be moved by hand, and keeps its recording in the basket.
- No knock is faster than the rods are moving, so shadows that are left still just overlap.
- The stage and the recordings are kept in this browser. Another tab sees them when it's reloaded.
- If the device asks for reduced motion, the show opens paused.

## The code

Everything is in site/src. The files at its top hold the page's state.

| Folder | What's in it |
|-|-|
| rules/ | Optics, rods, recordings and the list of shadows, with their claims |
| leather/, animals/ | Cutting and piercing shapes, the scenery, and the six figures |
| motion/ | Swinging joints, knocks, and what a pointer takes hold of |
| paint/, views/ | The canvases, and the markup around them |

It uses Stet's look, icons, dialog, toasts, tooltips and shortcuts. It leaves extra/gestures, which
merges all the fingers into one pan or pinch, because here each finger holds its own rod.
