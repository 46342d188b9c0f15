# Where the Window Points

Walk a ruined chapel through the hours and seasons, and follow patches of colored sunlight to the
stones that they were designed to mark. The builder hid a letter behind seven of them.

It's a web page that draws on a 2D canvas, written in Stet. Stet's pages are experimental, and this
one has been tried only in Chromium.

    stet run --watch    # serves the page, and prints its address
    stet test           # needs Node 22.15 or later, and Chromium
    stet prove
    stet release        # writes the site to site/dist

## How to play

1. Read the inscription. It names a figure in the glass and a marked stone, and hints at a time.
2. Click that stone, in the chapel or on the plan, to walk to it. You can also drag to look round,
   click the floor, or walk with W, A, S, D and the arrows.
3. Turn the dials until the figure rests on the stone, and watch for a moment. The stone opens, and
   gives a line of the letter and the next riddle.

Later riddles tell you less. If you're stuck, ask for the figure's path to be chalked, and then for
the day and the hour. `?` lists the keys.

## The rules that it keeps

- **Light follows the sun.** The chapel is at 52° north. Its year has 365 days and its hours are a
  sundial's. The sun is a point, and the air doesn't bend its light.
- **Stone and leaves block light.** The ivy is in leaf from May to October, and in high summer it
  hides the fish and the hare. Its bare stems cast no shadow.
- **Each riddle is built from an alignment that has been checked to be unobstructed.** The middle of
  the figure is on the stone, no leaf touches the figure, and no other part of the chapel catches
  any of it first. It may drape over the steps that its stone is in, or spill past a pillar's sides.
- **A riddle names one figure and opens exactly one stone.** The visitor has to be within 4.5 m of
  the stone and facing it, with nothing between, while the middle of the figure rests on it for a
  second and a half. Any day and hour that put it there will do, and not only the builder's. Riddles
  are answered in order.

The browser remembers which chain of riddles you have and how many stones are open, but not the
dials or where you stood. Everyone's first chain is the same, and "Begin again" draws one at random.
A chain is saved as its seed, so moving a stone or a window in the code can change the riddles of a
saved visit.

## What's proved, and what's tested

These are proved, for calls that return:

- No riddle exists that hasn't passed the check for obstruction. The check runs whenever a riddle is
  made, and that its geometry is right is only tested.
- A chain has seven riddles, and no two share a figure or a stone.
- Witnessing opens the current riddle's stone if its figure is on it and the visitor is watching it,
  and otherwise changes nothing. Just that one stone opens, it was shut before, and none closes.
  Where the figure is, and whether she's watching, are worked out by code that's only tested.
- Watching a riddle's stone at the builder's own time always opens it. Nothing opens while the sun
  is reckoned to be down, or the figure to be hidden by ivy.
- A step that's taken by the keys ends where she was, or at a spot that passes the check for
  standing room.

These are only tested:

- The sun's position, against almanac figures.
- The patches of light. On generated times, they're compared with rays that are followed one at a
  time, and their areas have to add up to the window's. Every riddle is checked with single rays too.
- That each verse names its own figure and stone and no other, and that sample verses give the right
  day and hour.
- That a seed leads to a chain, and that she can walk to every stone and see it.
- The page, in Chromium: a whole visit, colors read back from the canvas, the dials, the wait before
  a stone opens, interrupted drags, saving, and two tabs at once.

The haze, the dust and the light in the shade are for looks, and aren't physically exact.

## The code

- site/src/rules/ has the sun, the chapel, the light and the riddles, with no vars or views. Start
  with light.stet, alignment.stet and quest.stet.
- site/src/paint/ draws the chapel on the canvas, starting from scene.stet.
- site/src/ has the state and the views, starting from app.stet.

It uses Stet's look, icons, dialog, tooltips, shortcuts and gestures. It leaves out toasts, since a
discovery should stay until it has been read, and tabs, since the riddle, the dials and the plan are
used together. The walking keys don't go through shortcuts, which hears presses and not held keys.
