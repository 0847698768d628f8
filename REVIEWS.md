# Reviews

## 8 January 2027, at ea4141c

**No bug found.**

### What was tried

- **The built page, in Chromium,** by mouse, keys and emulated touch: passing the brush in flight, in a pause and with the brush held; B, P and R under the calendar and the handbook; letting go outside the room; two fingers; 900 random steps; and Help me on 8 January in real time. Windows were from 320 by 200 to 2560 by 1300. At 390 by 800, the paper was 311 across in mission 1 and 19 launches, whoever had the brush.
- **Records and links:** a second tab, a record saved elsewhere in mid-flight, a logbook that's cut short, full storage (the page says that it couldn't save), and 13 odd addresses.
- **The supervisor:** she won all 372 missions and launches after each of 12 idle times from 5 to 21 seconds, 370 after 25 seconds, and 322 after 40. Given the brush after random meddling, she won 959 of 966 flights, and never stuck in a stroke. slow/every_day.stet passes, with README.md's figures.
- **The pencil:** every short countdown that was sampled came true, in 144 launches that the tests don't fly. In 18 flights with meddling, no group that was left alone lost a bead within five seconds without a red ring.
- **The page's proofs,** in a scratch copy. They refuse the wrong brush, and a record or a winning painting for a helped win. They still pass if the page ends a flight early, forgets her help at Carry on, saves a win under another mission, drops the winning painting after a loss, or opens the day after a link's. The program does none of those, and README.md no longer suggests that they're ruled out by proof.

### For the owner to decide

1. **A win that's all the player's work can earn nothing, with no word why.** Herd mission 1 by hand, and press Help me at 0:52, with the last knot about to join. The supervisor never presses, but the chalkboard says "That's how it's done.", and there's no star, best time or winning painting. README.md gives this rule. The handbook only warns of what happens "once she has pressed it down". Should that win count?
2. **Help me costs the flight its record, and only the handbook says so beforehand.** The ticket doesn't mention records. A helped win's painting isn't set aside either, so Next mission, the first button, wipes it for good.
3. **Help me moves to where Pause was.** At 1280 by 800, launch mission 1, click Pause, and click the same spot to carry on. That gives the supervisor the brush, and if it goes unnoticed, item 2 follows. A double click on Show me there lands on Start over, so nothing is shown. Should the buttons keep their places?
4. **A dashed green ring is sometimes wrong even if nothing disturbs the stray.** Of 379 estimates, 18 never came true before splashdown. README.md and the handbook call it an estimate, but the handbook also says to lift the brush at a green ring.
5. **Help me doesn't answer a second finger** while the first is holding the brush down, in Chromium's emulated touch. A phone has no B key, so she has to lift first.
