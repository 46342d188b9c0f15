# Where the Window Points

Walk a ruined chapel through the hours and seasons, and follow patches of colored sunlight to the
stones that they were designed to mark. The builder hid a letter behind seven of them.

It's a web page that draws on a 2D canvas, written in Stet. Stet's pages are experimental, and this
one has been tried only in Chromium.

    stet run --watch    # serves the page, and prints its address
    stet test           # needs Node 22.15 or later, and Chromium
    stet prove
    stet release        # writes the site to site/dist

## Open questions for the owner

- **Is a figure "unobstructed" if it drapes over the steps, or spills past a pillar?** Today it is.
  In everyone's first riddle, a quarter of the bird is on the step above her stone. In another, 31%
  of the fish misses its pillar. A stricter rule would change the riddles of saved visits.
- **How much of a figure has to show for its stone to open?** Today, only its middle. So a stone can
  open with 26% of the hare under leaves, and on 13 May "Ivy covers the blue fish" though 77% of it
  shows. The alternative is to ask for some share of the whole figure.
- **Should a save hold its riddles, and not just its seed?** Today, moving a stone or a window in
  the code can change the riddles of a saved visit, and only a test of three seeds gives warning.
- **Should every marked stone be in some chain?** No chain asks for the cross on the altar or the
  cross on the floor.

## How to play

1. Read the inscription. It names a figure in the glass and a marked stone, and hints at a time.
2. Click that stone, in the chapel or on the plan, to walk to it. You can also drag to look round,
   click the floor, or walk with W, A, S, D and the arrows.
3. Turn the dials until the figure rests on the stone, and watch for a moment. The stone opens, and
   gives a line of the letter and the next riddle.

Later riddles tell you less. If you're stuck, ask for the figure's path to be chalked, and then for
the day and the hour. `?` lists the keys.

## The rules that it keeps

- **Light follows the sun.** The chapel is at 52° north. Its year has 365 days and its hours are a
  sundial's. The sun is a point, and the air doesn't bend its light.
- **Stone and leaves block light.** The ivy is in leaf from May to October, and in high summer it
  hides the fish and the hare. Its bare stems cast no shadow. In the picture, stone also hides the
  light that's behind it. Light that reaches the door or another window goes out through it.
- **Each riddle is built from an alignment that has been checked to be unobstructed.** The middle of
  the figure is on the stone, no leaf touches the figure, and no stonework catches any of it first.
  But it may drape over the steps that its stone is in, or spill past a pillar's sides.
- **A riddle names one figure and opens exactly one stone.** The visitor's eyes have to be within
  4.5 m of the stone's middle and looking within 35° of it, with nothing between, while the middle of
  the figure rests on the stone for a second and a half. Any day and hour that put it there will do,
  and not only the builder's. Riddles are answered in order.
- **Nothing happens behind her back.** While the letter or the guide is open, or the page is hidden,
  the hours wait and no stone opens.
- **A verse tells the truth** about the builder's day and hour, however little it tells.
- **She always has standing room,** 0.4 m from the walls and from all stonework but the steps.
- **A walk to a stone ends with all of it in view,** wherever she starts.

The browser remembers which chain of riddles you have and how many stones are open, but not the
dials or where you stood. Everyone's first chain is the same, and "Begin again" draws one at random.

## What's proved, and what's tested

These are proved, for calls that return. Each says where its proof stops. That the page gives the
rules the right time and place, and shows and saves their answers, is only tested.

- **No riddle exists that hasn't passed the check for obstruction,** which runs whenever one is made.
  The figure's middle is on the stone, and no leaf overlaps the figure. Following a ray, overlapping
  two shapes and finding the stonework that's in the way are only tested.
- **A chain has seven riddles, and no two share a figure or a stone.** It starts with as many stones
  open as it's given. That a seed leads to a chain at all is only tested.
- **Witnessing opens the current riddle's stone** if its figure is on it and the visitor is watching
  it, and otherwise changes nothing. Just that one stone opens, it was shut before, and none closes.
  Witnessing at the builder's own time always opens it. Where the figure is, the wait of a second
  and a half, and that nothing opens while the chapel is hidden are only tested.
- **Only an open stone has something behind it:** its own riddle, and the one that comes next.
- **She's watching a stone just when its middle is within 4.5 m, within 35° and in sight.** Where
  her eyes are, and what's in sight, are only tested.
- **No stone opens while the sun is down, or while a leaf covers the figure's middle.** Where the sun
  and the leaves are, and whether a point is under a leaf, are only tested.
- **However she moves, by keys or by a click, she's at a spot that passes the check for standing
  room.** The check runs on every move. That it keeps her 0.4 m from stone, and that she goes round
  things and doesn't jump over them, are only tested.
- **"Begin again" runs only after she has said yes in a dialog.** That doesn't rule out other code
  that writes the save.
- **No key press both moves her and runs a shortcut,** on any keyboard layout. A key that could do
  either moves her, which is only tried by hand.

The last two rest on Stet's experimental model of a page.

These are only tested:

- The sun's position, against almanac figures, and on every day against a second formula.
- The patches of light. On generated times, they're compared with rays that are followed one at a
  time, and their areas have to add up to the window's. At one hour of every day, a figure counts as
  landing just when its color is painted there. All year round, it lands only where there's stone.
- The check for obstruction, against single rays: in every riddle, and in alignments on every day of
  the year.
- That every verse names its own figure and stone and no other, and that it, its gloss and its
  nudges give the right day and hour.
- That three sample seeds keep their chains.
- That a click leads out of every spot where she can stand, on a grid of 5 cm. From the start,
  from nearby and from generated spots, a walk to a stone ends with all of it in sight, and with
  nearer things filling at most a quarter of a square picture.
- That nothing shows through stone. The order of painting is compared with rays from all over the
  chapel, and the canvas itself with rays in four views. The chalk, and the thread round a watched
  stone, are read back in one view each.
- The page, in Chromium: a whole visit, the dials, the wait before a stone opens, looking away,
  interrupted drags, keys held together, windows of many shapes, saving, and two tabs at once, even
  if one misses the other's save.

The haze, the dust and the light in the shade are for looks, and aren't physically exact.

## The code

- site/src/rules/ has the sun, the chapel, the light and the riddles, with no vars or views. Start
  with light.stet, alignment.stet and quest.stet.
- site/src/paint/ draws the chapel on the canvas, starting from scene.stet.
- site/src/ has the state and the views, starting from app.stet.

It uses Stet's look, icons, dialog, tooltips, shortcuts and gestures. It leaves out toasts, since a
discovery should stay until it has been read, and tabs, since the riddle, the dials and the plan are
used together. The walking keys don't go through shortcuts, which hears presses and not held keys.
