# Reviews

## 8 January 2027, after "Let the hours linger"

**No bug was found.**

### What was tried

All but the last ran on the built page in Chromium, on a real clock.

- A whole visit, with each stone opened by passing hours, and six of them away from the builder's
  day. Then "Begin again" 25 times, which never took over 0.1 s.
- The ticket's first case, frame by frame, in four sizes of window and on a processor slowed up to
  eight times. No minute of daylight was skipped. At full speed, 14:25 to 15:19 took 10.8 s.
- The guide, the letter and "Begin again" while a stone slides open. Keys held as a dialog opens,
  and pressed inside one or after the last nudge. Two fingers on the dials and on the chapel.
- Two tabs, with one hidden while its hours pass, and one beginning again under the other's
  discovery. Huge, negative and broken saves. Full storage, where she's told that nothing was saved.
- Every riddle that a chain can hold, at every minute of the year. From the hare on, each verse fits
  only its own stone, and for at least 12 minutes.

### For the owner to decide

1. **Should the hours start while she's already watching?** The ticket says that watching stops
   them, and README.md that *beginning* to watch does, which is what happens. In the first chain,
   walk to the spiral on the second step and set 25 March.
   - Set 14:58, and press P at once. The caption says "Keep watching…", but the bird leaves and
     nothing opens.
   - Let the hours pass from 14:40, and press P just after they stop by themselves at 14:44, as
     someone who meant to stop them would. They start again, the stone opens, and they run on behind
     the discovery, where P does nothing. After about 11 s of reading, it was 5:21 the next day.
2. **Should a slow device keep the pace, or show every minute?** It shows every minute, so the
   usual pace drops and lingering is hard to notice. The 49 minutes from 13:31 on 25 March should
   take 2 s. With the canvas drawn in software, they took 2.1 s at 1280 by 800 and 2.9 s at 1920 by
   1080. On a phone's screen they took 5.3 s with the processor slowed twice, and 9.5 s with it
   slowed four times, which is the lingering pace. No real phone was tried.
3. **Should a held P count once?** Each repeat of the key starts or stops the hours, so a long press
   leaves them either way.

## 8 January 2027, a second look

**Two small bugs were found.** Both were seen on the released page in headless Chromium, and neither
loses her progress.

### Bugs

1. **After Back and Forward, she can walk by herself.**
   - **Input:** come to the chapel from another page, in the first chain. Hold W, and press the
     mouse's Back button. Let go of W on the other page, and press Forward. Then set 25 March at
     14:55, and click the spiral on the second step on the plan.
   - **Right answer:** no key is down, so she stands still, as she does if W is let go in another
     tab. The click leaves her watching the stone, which opens. README.md says that a walk to a
     stone ends with all of it in view.
   - **What it did:** she set off as soon as the page was back, until she met stonework. After the
     click she went on past the stone into the northeast corner. Nothing opened, and the caption
     said "Go and look at the spiral on the second step." Another tap of W freed her. With the left
     arrow in place of W, she spun on the spot.
2. **If the browser resets its graphics, the chapel stays blank.**
   - **Input:** open the page with the canvas drawn by the GPU, touch nothing, and restart the
     browser's GPU process, as a driver's crash would. It was forced here with DevTools'
     `Browser.crashGpuProcess`, on SwiftShader. No real device was tried.
   - **Right answer:** the chapel shows again once the browser has restored the canvas, which it
     did (`contextrestored`). The picture is the game, and nothing tells her how to get it back.
   - **What it did:** 12 s later there was only dust drifting on black, under a caption that said
     where the bird was. Turning the hour brought the picture back.

### What else was tried

On the built page, in Chromium:

- Each of the 31 riddles that 3,000 seeds gave, walked to from the plan and looked at in a
  screenshot at the builder's time. Each showed its figure on its stone, and opened just that one.
- Losing a save by accident. A held Enter doesn't confirm "Begin again", and a double click can't:
  "Close the stones" never lay over that button, in ten sizes of window.
- Whether anything covers a button, a dial's rim or a stone on the plan, in 19 sizes of window from
  320 by 256 to 2560 by 1440. Forced colors, and a light theme.
- A riddle by keyboard alone, Caps Lock, bursts of key repeats, and drags let go over the panel or
  behind a discovery.
- Storage that's blocked altogether, where the visit goes on and she's told that nothing was saved.
  A save that changed while the page was away, which it picks up on Back.
- Five minutes of random clicks, keys, drags and resizes, with no error and a steady heap.

In tests that weren't committed, with no mismatch:

- The light from every opening at every fourth minute of the year, against its area and 6.8 million
  single rays.
- The order of painting along 4 million lines of sight, and 2,974 walks to a stone from spots off
  the grid.

### For the owner to decide

1. **Should a double click on a nudge count once?** Each request appears where the last one was. At
   the key, a double click on "Tell me the hour" also names the stone, before she could have read
   "Tell me the stone". That spoils the riddle for good.
2. **Should the shortcuts work on other keyboard layouts?** README.md says that a key that could do
   either moves her. On Dvorak and Colemak, that's P: the guide lists it as "Let the hours pass",
   but it tips her head up to the roof. On a Russian layout, the key in L's place does nothing.
   These were sent as key events, and the buttons still work.
