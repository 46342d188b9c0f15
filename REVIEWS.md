# Reviews

## 8 January 2027, after "Let the hours linger"

**No bug was found.**

### What was tried

All but the last ran on the built page in Chromium, on a real clock.

- A whole visit, with each stone opened by passing hours, and six of them away from the builder's
  day. Then "Begin again" 25 times, which never took over 0.1 s.
- The ticket's first case, frame by frame, in four sizes of window and on a processor slowed up to
  eight times. No minute of daylight was skipped. At full speed, 14:25 to 15:19 took 10.8 s.
- The guide, the letter and "Begin again" while a stone slides open. Keys held as a dialog opens,
  and pressed inside one or after the last nudge. Two fingers on the dials and on the chapel.
- Two tabs, with one hidden while its hours pass, and one beginning again under the other's
  discovery. Huge, negative and broken saves. Full storage, where she's told that nothing was saved.
- Every riddle that a chain can hold, at every minute of the year. From the hare on, each verse fits
  only its own stone, and for at least 12 minutes.

### For the owner to decide

1. **Should the hours start while she's already watching?** The ticket says that watching stops
   them, and README.md that *beginning* to watch does, which is what happens. In the first chain,
   walk to the spiral on the second step and set 25 March.
   - Set 14:58, and press P at once. The caption says "Keep watching…", but the bird leaves and
     nothing opens.
   - Let the hours pass from 14:40, and press P just after they stop by themselves at 14:44, as
     someone who meant to stop them would. They start again, the stone opens, and they run on behind
     the discovery, where P does nothing. After about 11 s of reading, it was 5:21 the next day.
2. **Should a slow device keep the pace, or show every minute?** It shows every minute, so the
   usual pace drops and lingering is hard to notice. The 49 minutes from 13:31 on 25 March should
   take 2 s. With the canvas drawn in software, they took 2.1 s at 1280 by 800 and 2.9 s at 1920 by
   1080. On a phone's screen they took 5.3 s with the processor slowed twice, and 9.5 s with it
   slowed four times, which is the lingering pace. No real phone was tried.
3. **Should a held P count once?** Each repeat of the key starts or stops the hours, so a long press
   leaves them either way.
