# Where the Window Points

Walk a ruined chapel through the hours and seasons, and follow patches of colored sunlight to the
stones that they were designed to mark. The builder hid a letter behind seven of them.

It's a web page that draws on a 2D canvas, written in Stet. Stet's pages are experimental, and this
one has been tried only in Chromium.

    stet run --watch       # serves the page, and prints its address
    stet test --scripts    # needs Node 22.15 or later, and Chromium
    stet prove
    stet release           # writes the site to site/dist

## How to play

1. Read the inscription. It names a figure in the glass, and hints at a time. The bird's and the
   fish's also name their stones.
2. From the hare on, follow the light to learn the stone. Keep each dial within its pink mark, and
   turn them until the figure rests on a marked stone. The caption says what it's on, and whether
   the day, the hour or the setting is wrong. Only one stone ever fits the whole verse.
3. Click that stone, in the chapel or on the plan, to walk to it. You can also drag to look round,
   click the floor, or walk with W, A, S, D and the arrows.
4. Watch for a moment while the figure rests on it. The stone opens, and gives a line of the letter
   and the next riddle.

"Let the hours pass" turns the dials for you, and the hours linger as the figure nears a stone that
could be its own.

If you're stuck, ask for the figure's path to be chalked, then for the day and the hour, and last
for the stone. `?` lists the keys.

## The rules that it keeps

- **Light follows the sun.** The chapel is at 52° north. Its year has 365 days and its hours are a
  sundial's. The sun is a point, and the air doesn't bend its light.
- **Stone and leaves block light.** The ivy is in leaf from May to October, and in high summer it
  hides the fish and the hare. Its bare stems cast no shadow. In the picture, stone also hides the
  light that's behind it. Light that reaches the door or another window goes out through it.
- **Each riddle is built from an alignment that has been checked to be unobstructed.** The heart of
  the figure is on the stone, no leaf touches the figure, and no stonework catches any of it first.
  But it may drape over the steps that its stone is in, or spill past a pillar's sides.
- **A riddle names one figure and opens exactly one stone.** The visitor's eyes have to be within
  4.5 m of the stone's middle and looking within 35° of it, with nothing between, while the heart
  of the figure rests on the stone for a second and a half. Riddles are answered in order.
- **A figure's heart is enough.** That's the center of its circle. A stone can open while leaves cover some of the rest, and ivy is
  said to cover a figure once it has the heart.
- **The bird and the fish teach the game.** Their verses name their stones, the caption gives their
  distance, and the chalk circles their stones at once. Any day and hour that put them there will
  do, so the dials mark none, and there are only three nudges.
- **From the hare on, a stone opens only at a moment that fits,** and any such moment will do. A
  moment *fits* when the figure's heart rests on a marked stone, open or shut, and all that the
  verse says is true. Days, months, seasons and bell words mean what the dials show, so "about
  Terce" is 8:30 to 9:29. The sun is at its height from 11:30 to 12:30, climbs before and sinks
  after. The dials mark the days and hours that the verse allows.
- **Each of those five verses has exactly one answer.** In the whole year, the only stone with a
  moment that fits is the riddle's own, and the builder's time fits.
- **A verse tells no more than it takes.** The hare's starts from its feast, the key's and the
  crown's from the month, and the star's and the moon's from the season. The key's and the star's
  give the bell, and the others only how the sun stands. While more than one stone fits, it tells
  the next of these: the bell, the setting (the floor, the steps, a pillar or a wall), the month and
  the feast. A closer day or hour replaces the looser one. The altar and the tomb are in no setting.
- **Only a verse's own words imply anything,** as a feast implies its month. So the key's two verses
  in March say "on the steps", though both of the stones that fit are steps.
- **Only the light gives those five stones away.** Until the dials stand at a moment that fits, or
  she asks for the stone, nothing drawn, written or read aloud singles it out, beyond what the
  verse, the light and her nudges tell her. The caption names any marked stone that the figure is
  on, and the first of the day, the hour and the setting that's wrong. The fourth nudge names the
  stone, and brings the chalk's circle and the caption's distance. The moment must still fit.
- **One press or double click gives one nudge at most,** however long it's held. Once a nudge is
  given, another press within half a second gives none, whether by mouse, finger or key.
- **The hours linger as the light comes home.** They pass at 25 minutes a second, and faster at
  night. But they go at five while the heart of the figure that she's seeking lands within 1 m of
  the middle of its stone, on any day, wherever she stands or looks. No other figure counts, and
  they never linger once all seven stones are open.
- **Lingering doesn't give a stone away.** From the hare on, the hours linger alike at every marked
  stone, open or shut, until the fourth nudge. Once that or a verse has named the stone, they linger
  only there.
- **Passing hours show every minute of daylight, in order,** and skip or repeat none. A slow device
  shows every minute too, even if the hours then pass more slowly. Lingering never stops them or
  opens a stone. They stop when she turns a dial.
- **The hours never carry the light off a stone that she's watching** at a moment that opens it, and
  never pass while that stone slides or its discovery is shown. They stop then, and stay stopped
  until she starts them afterward, or after looking away. Asking for them meanwhile does nothing,
  and isn't remembered. She can still turn the dials by hand.
- **A held P counts once,** however long it's held. Holding J, L, I or K keeps turning the dials.
- **Shortcuts go by letter and walking keys by place, and walking wins.** So on some keyboard
  layouts a shortcut is out of reach, as P is on Dvorak and Colemak, and its button serves.
- **Some marked stones are only decoys.** No chain asks for the cross on the altar or on the floor.
- **Nothing happens behind her back.** While the letter or the guide is open, or the page is hidden,
  the hours wait and no stone opens.
- **A verse tells the truth** about the builder's day and hour, however little it tells.
- **She moves only while a walking key is really down,** or on a walk or drag that she asked for.
  Held keys are let go whenever their release could be missed: in another window or tab, in a dialog
  or the browser's menu, or under the Command key. After Back and Forward she stands still, and no
  walk or drag goes on.
- **She always has standing room,** 0.4 m from the walls and from all stonework but the steps.
- **A walk to a stone ends with all of it in view,** wherever she starts.
- **If the browser resets its graphics,** the chapel shows again as it was, within a second of the
  browser restoring it.
- **On the plan she's a small figure, and never a dot.** The "N" is outside the walls, where no
  light falls.
- **A save holds a seed, and a seed must keep its chain:** its figures, stones and builder's times.
  Moving a stone or a window in the code can break that.

The browser remembers which chain of riddles you have and how many stones are open, but not the
dials or where you stood. Everyone's first chain is the same, and "Begin again" draws one at random.

## What's proved, and what's tested

The proofs are about the rules, and don't rule out a panic or a hang. They rest on three things that
are only tested:

- **The geometry:** where the sun, the leaves and her eyes are, which stone a ray lands on, what's
  in her sight, and whether two shapes overlap.
- **The page:** that it gives the rules the right time, place and nudge, waits as long as they say,
  and shows and saves their answers.
- **What a verse allows.** A verse is written from a *clue*, which is its days, its hours and maybe
  a setting, and the proofs speak of the clue. That the words match it is only tested. So is that a
  clue refuses just the wrong days, hours and settings.

Given those, these are proved:

- **Every riddle has passed the check for obstruction,** which runs whenever one is made. At the
  builder's time, the figure's heart is on the stone and no leaf touches a circle round that
  heart. That the circle holds the whole figure, and that the check finds any stonework in the way,
  are only tested.
- **A riddle's clue allows the builder's time, and from the hare on it fits no other stone** all
  year. That's checked whenever a riddle is made, at the minutes when the figure's ray is aimed at
  another stone. That it misses no such minute, and that a verse tells no more than it takes, are
  only tested.
- **Each bell, and each way that the sun stands, covers just the minutes given above.**
- **A chain has seven riddles, and no two share a figure or a stone.** It starts with as many stones
  open as the save says. That every seed leads to a chain is only tested.
- **The current riddle's stone opens just when she watches its figure rest on it,** and from the
  hare on, only at a moment that its clue allows. Watching at the builder's own time always opens
  it. No other stone opens, and none closes. The wait of a second and a half, and that nothing opens
  while the chapel is hidden, are only tested.
- **She's watching a stone just when its middle is within 4.5 m, within 35° and in sight.** That
  every stone can be watched from somewhere is only tested.
- **No stone opens while the sun is down, or while a leaf covers the figure's heart.**
- **Only an open stone has something behind it:** its own riddle, and the one that comes next.
- **From the hare on, the caption is worded without knowing the riddle's stone,** until the moment
  fits or a nudge has named the stone. That only the fourth nudge names it, and that the verse, the
  advice and the chalk keep it back, are only tested.
- **From the hare on, the hours' pace is the same whichever stone is the riddle's,** until that
  nudge.
- **The hours linger just when the sought figure lands within 1 m of the middle of its stone,** or
  of any marked stone until she's been told which. They then wait 200 ms between moves, and
  otherwise 40 ms. A device that paints more slowly than that takes longer.
- **Passing hours always move forward:** by one minute, or by up to ten while the sun is 6° or more
  below the horizon. That they never jump past sunrise is only tested, from every minute of the
  year.
- **Wherever she is, the spot has passed the check for standing room,** which runs on every move.
  That it keeps her 0.4 m from stone, and that she goes round things and doesn't jump over them, are
  only tested.
- **"Begin again" runs only after she has said yes in a dialog.** That doesn't rule out other code
  that writes the save.
- **No key press both moves her and runs a shortcut,** on any keyboard layout. A key that could do
  either moves her, which is only tried by hand.

The last two rest on Stet's experimental model of a page.

This is how the rest is tested:

- The sun's position, against almanac figures, and on every day against a second formula.
- The patches of light. On generated times, they're compared with rays that are followed one at a
  time, and their areas have to add up to the window's. At one hour of every day, a figure counts as
  landing just when its color is painted there. All year round, it lands only where there's stone.
- The check for obstruction, against single rays: in every riddle, and in alignments on every day of
  the year.
- That every verse names its own figure and no other, that only the bird's and the fish's name a
  stone or a mark, and that it, its gloss and its nudges give the right day and hour.
- Every verse from the hare on, in any chain, against a slow model that reads its words and follows
  a ray at every minute that they allow. Just one stone fits, and the verse tells no more than it
  takes.
- The caption from the hare on, in three chains, at every 23rd minute of the year. It names just the
  stone that's lit, gives no distance, and calls her only when the moment fits.
- That three sample seeds keep their chains.
- That a click leads out of every spot where she can stand, on a grid of 5 cm. From the start,
  from nearby and from generated spots, a walk to a stone ends with all of it in sight, and with
  nearer things filling at most a quarter of a square picture.
- That nothing shows through stone. The order of painting is compared with rays from all over the
  chapel, and the canvas itself with rays in four views. The chalk, and the thread round a watched
  stone, are read back in one view each.
- The page, in Chromium: a whole visit, the dials and their marks, the passing hours minute by
  minute, the nudges, the wait before a stone opens, looking away, interrupted drags, keys held
  together, windows of many shapes, saving, and two tabs at once, even if one misses the other's
  save.
- That the hours never pass while she watches a stone that would open, while it slides or behind
  its discovery. That's checked after every event of every page test, one of which acts at random.
- One nudge for each kind of press, on both sides of the half second, and every shortcut and button
  of the panel with its key held.
- That a held key stops moving her after a dialog, another tab, a right click or the Command key.
  No Mac was tried, and no real menu.
- By the scripts in test/, on the built page and a real clock: Back and Forward during every walking
  key, drag and walk; a slow double click; and a crash of the browser's graphics, with each canvas
  also lost by itself. The chapel has to be back within two frames. That GPU is drawn in software,
  where those frames take seconds, and no real one was tried.

The haze, the dust and the light in the shade are for looks, and aren't physically exact.

## The code

- site/src/rules/ has the sun, the chapel, the light and the riddles, with no vars or views. Start
  with light.stet, clues.stet, alignment.stet and quest.stet.
- site/src/paint/ draws the chapel on the canvas, starting from scene.stet.
- site/src/ has the state and the views, starting from app.stet.
- test/ has scripts for what a page test can't do, which drive Chromium through chromium.mjs.

It uses Stet's look, icons, dialog, tooltips, shortcuts and gestures. It leaves out toasts, since a
discovery should stay until it has been read, and tabs, since the riddle, the dials and the plan are
used together. The walking keys don't go through shortcuts, which hears presses and not held keys.
