# Where the Window Points

This is a puzzle game on a web page. A visitor walks a ruined chapel and turns dials for the day and
the hour, while stained glass throws colored figures across the stone. The builder hid a letter
behind seven stones, and each opens when she watches the right figure rest on it.

## Running it

The page is written in Stet, and draws on a 2D canvas. You need Stet and Node 22.15 or later, and
the tests also need Chromium.

    stet run --watch       # serves the page, and prints its address
    stet test --scripts    # runs the tests, which takes some minutes
    stet prove             # proves the claims
    stet release           # writes the site to site/dist

## Opening the first stone

1. Run `stet run --watch`, and open the address that it prints. On a first visit it's 7 April at
   12:20, and the caption says "The red bird is on the floor, 4.7 m from its mark."
2. Read the inscription: "On Lady Day, about Nones, the red bird leaves her window and alights on
   the spiral on the second step." A note under it says that Lady Day is 25 March.
3. On the plan, click the spiral near the right end, whose tip says "Walk to the spiral on the
   second step". She walks there, and turns to face it.
4. Press K thirteen times, to turn the day back to 25 March.
5. Press P to let the hours pass. The bird slides toward the steps, and slows as it nears the stone.
   At 14:44 the hours stop, and the caption says "The red bird is on its mark. Keep watching…"
6. Wait three seconds. The stone slides open, and she finds the letter's first part, which begins
   "Alys, you were six". Click "Walk on", and the inscription asks for the blue fish.

She can also drag to look round, click the floor, or walk with W, A, S, D and the arrows. `?` opens
a guide that lists the keys. If she's stuck, the link under the inscription gives a *nudge*: first
the figure's path in chalk, then the day, then the hour, and last the stone.

## The rules

The figures are asked for in this order: the bird, the fish, the hare, the key, the crown, the star
and the moon. A figure's *heart* is the center of the circle that holds it, and a figure is *on* a
stone when its heart is. A *marked* stone bears a brass sign, such as the spiral.

### Light

- **Light follows the sun.** The chapel is at 52° north. Its year has 365 days, and its hours are a
  sundial's. The sun is a point, and the air doesn't bend its light.
- **Stone and leaves block light,** and in the picture stone hides the light behind it. Light that
  reaches the door or another window goes out through it.
- **The ivy is in leaf from May to October,** and in high summer it hides the fish and the hare. Its
  bare stems cast no shadow. It covers a figure once a leaf is over the heart, so a stone can open
  while leaves cover some of the rest.

### Riddles

- **A riddle names one figure and opens exactly one stone,** and riddles are answered in order. Some
  marked stones are only decoys: no chain of riddles asks for the cross on the altar or the floor.
- **Each riddle is built from an alignment that has been checked to be unobstructed.** At the
  builder's time the figure is on the stone, no leaf touches it, and no stonework catches any of it
  first. But it may drape over the steps that its stone is in, or spill past a pillar's sides.
- **A stone opens once she has watched its figure on it for a second and a half.** Her eyes have to
  be within 4.5 m of the stone's center and looking within 35° of it, with nothing between.
- **The bird and the fish teach the game.** Their verses name their stones, the caption gives their
  distance, and the first nudge circles their stones in chalk. Any day and hour that put them there
  will do, so the dials mark none, and there are only three nudges.
- **From the hare on, a stone opens only at a moment that fits,** and any such moment will do. A
  moment *fits* when the figure is on a marked stone, open or shut, and all that the verse says is
  true. In the whole year, only the riddle's own stone has such a moment, and the builder's time is
  one. The dials mark in pink the days and the hours that the verse allows.

### Verses

- **A verse tells the truth** about the builder's day and hour. Its days, months, seasons and bells
  mean what the dials show, so "about Terce" is 8:30 to 9:29. The sun is at its height from 11:30 to
  12:30, climbs before and sinks after.
- **A verse tells no more than it takes.** The hare's starts from its feast, the key's and the
  crown's from the month, and the star's and the moon's from the season. The key's and the star's
  give the bell, and the other three only how the sun stands. While more than one stone fits, it
  tells the next of these: the bell, the *setting* (the floor, the steps, a pillar or a wall), the
  month and the feast. A closer day or hour replaces the looser one. The altar and the tomb are in
  no setting.
- **Only a verse's own words imply anything,** as a feast implies its month. So the key's two verses
  in March say "on the steps", though both of the stones that fit are steps.

### The caption and the nudges

- **From the hare on, only the light gives a stone away.** Until the dials stand at a moment that
  fits, or she asks for the stone, nothing drawn, written or read aloud singles it out, beyond what
  the verse, the light and her nudges tell her. The caption names any marked stone that the figure
  is on, and the first of the day, the hour and the setting that's wrong.
- **The fourth nudge names the stone,** and brings the chalk's circle and the caption's distance.
  The moment must still fit.
- **One press or double click gives one nudge at most,** however long it's held. Once a nudge is
  given, another press within half a second gives none, whether by mouse, finger or key.

### Passing hours

- **The hours pass at 25 minutes a second, and linger at five** while the heart of the figure that
  she's seeking lands within 1 m of the center of its stone. Until a verse or the fourth nudge has
  named that stone, they linger alike at every marked stone, open or shut. They linger on any day,
  wherever she stands or looks, but for no other figure, and never once all seven stones are open.
  Lingering never stops them or opens a stone. They go faster at night, but show every minute of
  daylight once and in order, even on a device so slow that they take longer.
- **They stop when she turns a dial, and for a stone.** They never carry the light off a stone that
  she's watching at a moment that opens it, and never pass while it slides or its discovery is
  shown. Asking for them then does nothing, and isn't remembered. They stay stopped until she starts
  them afterward, or after looking away. She can still turn the dials by hand.
- **Nothing happens behind her back.** While the letter or the guide is open, or the page is hidden,
  the hours wait and no stone opens.

### Walking and keys

- **She moves only while a walking key is really down,** or on a walk or drag that she asked for.
  Held keys are let go whenever their release could be missed: in another window or tab, in a dialog
  or the browser's menu, or under the Command key. After Back and Forward she stands still, and no
  walk or drag goes on.
- **She always has standing room,** 0.4 m from the walls and from all stonework but the steps.
- **A walk to a stone ends with all of it in view,** wherever she starts.
- **Shortcuts go by letter and walking keys by place, and walking wins.** So on some keyboard
  layouts a shortcut is out of reach, as P is on Dvorak and Colemak, and its button serves.
- **A held P counts once,** but holding J, L, I or K keeps turning the dials.

### The page and the save

- **On the plan she's a small figure, and never a dot.** The "N" is outside the walls, where no
  light falls.
- **If the browser resets its graphics,** the chapel shows again as it was, within a second of the
  browser restoring it.
- **The browser remembers her chain and how many stones are open,** but not the dials, her place or
  her nudges. Everyone's first chain is the same, and "Begin again" draws one at random.
- **A save holds a seed, and a seed must keep its chain:** its figures, stones and builder's times.
  Moving a stone or a window in the code can break that.

## What's proved

The proofs don't rule out a panic or a hang, and they take the geometry, the page and the verses'
words on trust, as the next section says. They speak of a verse's *clue*, which is the days, the
hours and any setting that it's written from.

- Every riddle has passed the check for obstruction, which runs whenever one is made. At the
  builder's time, the figure is on the stone and no leaf touches its circle.
- A riddle's clue allows the builder's time. From the hare on, it fits no other stone at any minute
  when the figure's ray is aimed at one, which is checked whenever a riddle is made.
- Each bell, and each way that the sun stands, covers just the minutes given above.
- A chain has seven riddles, and no two share a figure or a stone. It starts with as many stones
  open as the save says.
- The current riddle's stone opens just when she watches its figure on it, and from the hare on,
  only at a moment that its clue allows. Watching at the builder's time always opens it. No other
  stone opens, and none closes.
- She's watching a stone just when its center is within 4.5 m, within 35° and in sight.
- No stone opens while the sun is down, or while a leaf covers the figure's heart.
- Only an open stone has something behind it: its own riddle, and the one that comes next.
- From the hare on, until a nudge has named the stone, the hours' pace is the same whichever stone
  is the riddle's. Until then the caption is also worded without knowing it, unless the moment fits.
- The hours linger just when the sought figure lands within 1 m of its stone's center, or of any
  marked stone's until she's been told which. They then wait 200 ms between moves, and not 40 ms.
- Passing hours always move forward: by one minute, or by up to ten while the sun is 6° or more
  below the horizon.
- Wherever she is, the spot has passed the check for standing room, which runs on every move.
- "Begin again" runs only after she has said yes in a dialog. That doesn't rule out other code that
  writes the save.
- No key press both moves her and runs a shortcut, on any keyboard layout.

The last two rest on Stet's experimental model of a page.

## What's only tested

Everything else rests on tests. Most sit beside the code that they check, in files that end in
.tests. These are the things that the proofs rely on, or stop short of:

- **The geometry** is tested, mostly against an almanac and against single rays. That covers where
  the sun, the leaves and her eyes are, which stone a ray lands on, what's in her sight, and whether
  two shapes overlap. It also covers that a figure fits its circle, that the check for obstruction
  finds any stonework in the way, and that nothing shows through stone in the picture.
- **The verses** are tested against a slow model that reads their words. That covers that the words
  match the clue, that a clue refuses just the wrong days, hours and settings, that a verse tells no
  more than it takes, and that the search for another stone misses no minute.
- **Keeping the stone back** is tested for the verse, the advice and the chalk, and so is that only
  the fourth nudge names it.
- **Chains** are tested on sample seeds, for leading to a chain and for keeping the same one.
- **Walking** is tested for keeping her 0.4 m from stone, going round things and not jumping over
  them, and finding a view of every stone.
- **The hours** are tested for never jumping past sunrise. That they never pass at a watched stone,
  or behind its discovery, is checked after every event of every page test.
- **The page** is tested in Chromium. It has to give the rules the right time, place and nudge, wait
  as long as they say, open nothing while the chapel is hidden, and show and save their answers.
  The scripts in test/ add Back and Forward, a slow double click and a crash of the graphics.

## What was never tried

- Stet's pages are experimental, and this one has been tried in no browser but Chromium.
- No Mac, real phone or real browser menu was tried.
- No real GPU was tried. After a crash, the chapel has to be back within two frames on one that's
  drawn in software, where those frames take seconds. So "within a second" isn't confirmed.
- No test checks that walking wins on another keyboard layout, which was only tried by hand.

The haze, the dust and the light in the shade are for looks, and aren't physically exact.

## The code

- site/src/rules/ has the sun, the chapel, the light and the riddles, with no vars or views. Start
  with light.stet, clues.stet, alignment.stet and quest.stet.
- site/src/paint/ draws the chapel on the canvas, starting from scene.stet.
- site/src/ has the state and the views, starting from app.stet. The page tests share helpers.tests.
- test/ has scripts for what a page test can't do, which drive Chromium through chromium.mjs.

It uses Stet's look, icons, dialog, tooltips, shortcuts and gestures. It leaves out toasts, since a
discovery should stay until it has been read, and tabs, since the riddle, the dials and the plan are
used together. The walking keys don't go through shortcuts, which hears presses and not held keys.
