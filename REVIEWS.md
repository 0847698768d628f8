# Reviews

## 8 January 2027, at ea4141c

**No bug found.**

### What was tried

- **The built page, in Chromium,** by mouse, keys and emulated touch: passing the brush in flight, in a pause and with the brush held; B, P and R under the calendar and the handbook; letting go outside the room; two fingers; 900 random steps; and Help me on 8 January in real time. Windows were from 320 by 200 to 2560 by 1300. At 390 by 800, the paper was 311 across in mission 1 and 19 launches, whoever had the brush.
- **Records and links:** a second tab, a record saved elsewhere in mid-flight, a logbook that's cut short, full storage (the page says that it couldn't save), and 13 odd addresses.
- **The supervisor:** she won all 372 missions and launches after each of 12 idle times from 5 to 21 seconds, 370 after 25 seconds, and 322 after 40. Given the brush after random meddling, she won 959 of 966 flights, and never stuck in a stroke. slow/every_day.stet passes, with README.md's figures.
- **The pencil:** every short countdown that was sampled came true, in 144 launches that the tests don't fly. In 18 flights with meddling, no group that was left alone lost a bead within five seconds without a red ring.
- **The page's proofs,** in a scratch copy. They refuse the wrong brush, and a record or a winning painting for a helped win. They still pass if the page ends a flight early, forgets her help at Carry on, saves a win under another mission, drops the winning painting after a loss, or opens the day after a link's. The program does none of those, and README.md no longer suggests that they're ruled out by proof.

### For the owner to decide

1. **A win that's all the player's work can earn nothing, with no word why.** Herd mission 1 by hand, and press Help me at 0:52, with the last knot about to join. The supervisor never presses, but the chalkboard says "That's how it's done.", and there's no star, best time or winning painting. README.md gives this rule. The handbook only warns of what happens "once she has pressed it down". Should that win count?
2. **Help me costs the flight its record, and only the handbook says so beforehand.** The ticket doesn't mention records. A helped win's painting isn't set aside either, so Next mission, the first button, wipes it for good.
3. **Help me moves to where Pause was.** At 1280 by 800, launch mission 1, click Pause, and click the same spot to carry on. That gives the supervisor the brush, and if it goes unnoticed, item 2 follows. A double click on Show me there lands on Start over, so nothing is shown. Should the buttons keep their places?
4. **A dashed green ring is sometimes wrong even if nothing disturbs the stray.** Of 379 estimates, 18 never came true before splashdown. README.md and the handbook call it an estimate, but the handbook also says to lift the brush at a green ring.
5. **Help me doesn't answer a second finger** while the first is holding the brush down, in Chromium's emulated touch. A phone has no B key, so she has to lift first.

## 8 January 2027, second review, at 3fa7fd3

**Four bugs found.** Each was seen in the built page, in headless Chromium. Nothing was tried on a real phone, or in another browser.

### Bugs, worst first

1. **If the browser's graphics process restarts, the paintings are lost without a word, and the page saves blank files.** A graphics driver's reset can do that, and so can a phone that's short of memory. Here it was done by the DevTools protocol's `Browser.crashGpuProcess`.
   - **Input:** win mission 1 by hand, and press Next mission. Restart the graphics process, and press Keep your winning painting.
   - **Right answer:** the painting that she won. README.md says that while the page is open, it "can still be kept, just as you left it".
   - **What it did:** it still offered the painting, and saved a "The Stragglers.png" in which every pixel is transparent. Before the restart, that button saved the whole painting. This happened with an accelerated canvas (SwiftShader), and with `--disable-gpu`. Keep the painting saves the same blank file if the restart comes just after the win.
   - **If the restart comes during a pause,** the paper and the planet vanish for the rest of the flight, which goes on over a plain brown disc. Winning it sets aside a picture that's 97% empty, with a quarter of the orbits and half of the caption in its top left corner. The planet should still be there to steer by, and a win should leave a painting.
2. **The first lesson opens by telling the player to chase the stragglers.**
   - **Input:** launch mission 1, press P after one second, and point at the yellow knot.
   - **Right answer:** "behind: head it off", or no advice yet. That knot is a straggler, and SPEC.md and the mission's own advice both say that chasing one makes it fall further back.
   - **What it did:** the pencil and the chalkboard said "ahead: chase it" of Nadia's bead, with the target behind it. The flock's double ring was round one wet bead in the hindmost knot. That lasts for the first 1.6 seconds, or for as long as she pauses there, and all 27 beads of the other three straggling knots get that note. Flying the rules alone, one second's press on that target left Nadia 154° behind the flock ten seconds later, against 123° with no press.
3. **A finger that's held down at the first launch ends in a blast of sound.**
   - **Input:** on a touch screen, open the page, and as the first touch, press the paper and hold it for four seconds. Then lift it. This was with emulated touch and `--autoplay-policy=document-user-activation-required`, so that sound waits for a gesture.
   - **Right answer:** the usual quiet notes, or silence for those that came too early.
   - **What it did:** it was silent while the finger was down, and then played 27 notes at once. The signal peaked at 1.20, where 1 is full scale. The same launch by a tap peaks at 0.12. A hold of three seconds gave 0.73, and one of two gave 0.25.
4. **In a light high-contrast theme, three buttons can't be read.**
   - **Input:** open the page with `forced-colors: active` and a light color scheme (emulated), and then open the calendar.
   - **Right answer:** every button can be read, as in the dark high-contrast theme.
   - **What it did:** Sound, the current mission's number and today's date were near-white (#f4f0e2) on white. Sound can hardly be seen at all.

### What else was tried

- **All 366 launches in the built page,** since slow/every_day.stet flies them only as native code. Each was opened by its link, and flown by Show me, by Help me after twenty seconds, and left alone. All 1,098 flights ended with the same flock and clock as the native ones. Show me also wins mission 1 the same way at 4, 30, 60 and 144 frames a second.
- **The red warnings' advice,** in 150 launches. Where the edge was over three seconds off, pressing the target saved 156 of the 161 beads that would have been lost. Where it was nearer, that saved 114 of 595. It never lost one that would have been safe.
- **The device:** today's date at eight instants near midnight in six zones, storage that's blocked altogether, leaving and coming Back, muting, reduced motion, resizing in flight and after a win, and phones held sideways.
- **The controls:** letting go of the mouse or Space under the handbook, two mouse buttons at once, Caps Lock, and B on a Russian keyboard.
- **Long use:** 150 launches in one page grew its script's memory by under a megabyte, and ten minutes in a briefing recorded nothing.

### For the owner to decide

1. **On some days, the flock's ring and the notes contradict the briefing for a good while.** Leave the Launch of 25 July alone. The chalkboard says "Press just behind a leader", but from about 5 to 17 seconds the ring is on the foremost leader, and every other knot's note says "behind: head it off". Then they all turn to "ahead: chase it". The ring does mark the largest group, as the briefing's flock is still in two halves. On 56 days it's on some other knot at some time in the first 15 seconds, if they're left alone. Should it wait for the knots to form?
2. **Clicking Sound in flight takes the keys from the brush.** The arrows then do nothing, and Space turns the sound on and off, while the clock runs. After a click on Pause, the arrows don't move the brush either, though they do after P. In a briefing they never point at a woman, though README.md makes no exception.
3. **It may be slow on a modest phone.** With no GPU, Show me ran at about 30 frames a second. With the processor slowed four times it ran at 3, and the clock fell behind. With the drawing calls stubbed out too, it ran at 8 or 9. It's worth trying on a real one.
