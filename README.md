# Until All the Answers Agree

A game on a 2D canvas. Sixty women are working out where one capsule will be, and each answer is a bead of paint that circles a watercolor planet. You are the checker. Herd enough of the beads into one flock before splashdown, and keep your orbits as a painting. There are six missions, and a launch for every day of the year.

    stet run --watch    # serves the page
    stet test --scripts # needs Node 22.15 or later, and Chromium
    stet prove

The simulated players take minutes. `stet test --optimized site/src/rules` runs the rules' tests many times faster. All 366 launches are flown apart from the tests, so run this too after any change to the rules. It takes about three minutes on four cores.

    stet build slow/every_day.stet -o tmp/every_day && tmp/every_day

It's written in Stet, whose pages are experimental. It has only been tried in Chromium.

## Playing

Hold the mouse button or a finger to press the brush down, and the beads near it shy away. The arrow keys and Space work too. P pauses, B passes the brush, R starts over and ? opens the handbook.

A straggler that you chase climbs, slows and falls further behind, so press just in front of it. The flock has a heavy double ring. A pencil note beside the nearest beads says how they're doing, and a green ring means that they'll join the flock before splashdown if you leave them be. A red ring warns that they may be lost. A countdown of five seconds or less is a promise, and has a solid ring. A longer one is an estimate, which has a dashed ring and says "about". **Show me** has the supervisor fly the mission. Point at a woman, with the pointer or the arrow keys, to find her bead.

**Which group is the flock.** The pencil waits three seconds for the knots to start forming, with no ring or advice. Until twenty seconds have passed, the flock is the group that has most of the knot that was largest at launch. From then on, it's the largest group. **Agreed** always counts the largest group. In those twenty seconds, a stray that's within an eighth of a lap of the planet's far side from the flock is still behind or ahead as its knot was at launch.

**Keep the painting** saves the sheet that's on show after a flight. Starting over or changing mission wipes that sheet without asking, but **Keep your winning painting** still saves the one from your latest win, until the page is reloaded or closed.

A note that can't sound when it's due is dropped. On a touch screen, that's every note until the first finger lifts.

If the browser's graphics restart, a finished painting is unharmed. In a briefing or a flight, the paper and the planet come back by themselves and the painting goes on, but **the washes from before the restart are lost**, and so are those of the moment that it takes. If the browser can't make the picture when you ask for it, the chalkboard says so, no file is saved, and you can ask again.

### Passing the brush

In flight or in a pause, **Help me** gives the supervisor the brush, and **Take the brush** takes it back, in Show me too. B does both, but nothing in a briefing, after a flight, or while the calendar or the handbook is open. The flight goes on from where it is, on the same sheet, and a pause stays a pause. **Start over** always gives you a fresh sheet and the brush.

A flight's three buttons keep their places until it's over. Start over and the button that passes the brush ignore a click that comes within a second of the one that launched, on the same spot, so a double click on Show me shows the flight.

The supervisor works with the beads as she finds them, and may run out of time. She only carries on with an unfinished stroke if the clock hasn't run since she lost the brush. While she has it, your pointer and keys push nothing, and the arrow keys leave your place as it was. When you take it, it's where your own pointer or keys have put it, and is down only while you hold it.

**A win is your own if the supervisor never pressed the brush down in that flight, whoever has it at the end.** Only your own win earns a best time or a star, or replaces your winning painting. If you finish a flight that she helped with, it's still home and you can keep its painting, and the chalkboard says why it set no record.

### The calendar

**Calendar** has 366 launches, all open, and stars the days that you've brought home. A launch is a mission in all else, and has its own best time. The arrow keys move among the days, Page Up and Page Down turn the month, and Enter opens a briefing. A launch belongs to no year, so the calendar has no weekdays, and always has 29 February. Today is the device's own date.

After you win a day, **Another launch** opens the nearest earlier one without a star, and after mission 6, **Today's launch** opens today's. The page opens at the first mission that isn't home, or at today's launch once all six are.

While a launch is on show, the address ends like `?day=01-08`, and anyone who opens that gets the same launch. A reload keeps to that day, even after midnight. Any other value is dropped from the address, and the chalkboard says that there's no such launch until you launch or choose something. Choosing a launch adds no step for Back to undo.

## The rules that it keeps

**Every bead obeys the same gravity, with no secret help.**
- Proved: at each tick, every bead takes the same step, which is a push and then a fall. Only the brush and its own flock push it, so a bead that's alone and out of the brush's reach goes where gravity alone takes it.
- Proved: a tick of any mission is that one step, then a slip if one is due, and nothing else. The page only runs a tick with the brush of whoever has it, the player or the supervisor, or with none during a briefing.
- Only tested: that the fall is true gravity, under which a push forward loses ground. That the brush pushes beads away. That the pulls within a flock add up to nothing, which is tried at every tick of the supervisor's six wins. That the brush is where the pointer and the keys put it.
- The proofs cover the ways to change a flight that there are now. A new method that changed one would need its own claims.

**Little rounding slips keep scattering the flock.**
- Proved: a slip is due at every beat of the mission's own interval, until it's won or its time is up. Who slips, and by how much, is drawn without a look at the sky, and its size is from 4.5 to 7, where a bead's speed is about 115. It changes one bead's velocity, never its place, and wets its ink for seven seconds.
- Proved: a slip that falls on a sharpening woman is skipped, and goes to nobody else.
- Only tested: that a slip keeps its size when it's given a direction, since the prover can't follow a sine. That anyone may slip, too fast or too slow.

**Dry beads that travel together and touch, stick.**
- Two groups travel together if they keep pace as wholes, however either one spins. Groups that cross at speed pass each other.
- Proved: wet ink sticks to nothing, and dries a tick at a time. Two dry beads that are near enough, and whose groups keep pace, join one flock at once. A bead in company is always within three and a half beads' widths of a flockmate.
- Only tested: how nearness and pace are measured, and that they're the same from either bead. That strangers don't stick until they nearly touch, that groups which cross at speed pass, that flockmates stay stuck until they're pulled well apart, and that a flock is a single chain of stuck beads. These are tried with strays and flocks of all sizes, sides and spins.

**The pencil never opens a flight by telling you to push a knot the wrong way.**
- This is only tested, at every half second of the first twenty, in all six missions and 366 launches, left alone. The ring is on beads of the largest knot, or on a group that's larger than all of it. No straggler's target is behind it, and no leader's in front.
- That leaves out red warnings, pieces of the largest knot itself, and a knot that has passed the flock or drifted over 0.6 of a lap from it.

**When the pencil says that a stray joins within five seconds, and nothing disturbs it, it joins.**
- It's at most two seconds late, unless the brush, a slip or another stray disturbs either group first. The pencil rehearses each such meeting, bead by bead, and doesn't promise one that fails there. It rehearses on copies, so a forecast never moves a bead or makes it stick.
- A longer countdown is an estimate, which takes each group for a disc. It may change, or be withdrawn. So may a red ring, which errs on the safe side: about one in five is a false alarm.
- It only rehearses a meeting that the estimate puts before splashdown, so a stray can also join unannounced.
- The pencil foretells nothing after splashdown, and a warning names the danger that the dashed line runs into.
- This is only tested, in flights of every mission and a week of launches, and with strays that just graze the flock, the page's edge or the planet.

**Each bead belongs to one woman, who starts again if it strays.**
- Proved: there's always one bead for each of the sixty. A step that would take it off the page or into the planet sets her sharpening for three seconds, and she then starts from her own fixed mark.
- Proved: starting again doesn't wet her bead, so it may stick at once. Straying already costs her three seconds and her place.
- Only tested: that her mark is on a safe orbit, that her pigment is hers alone, that the page draws her bead in it, and that she's shown with a sharpener while it has strayed.

**Every mission can be brought home in time.**
- This is only tested. A mission starts the same way every time, and runs in fixed ticks. The supervisor, who has just a brush, wins all six with a third of the time to spare. She also wins after idling for twenty seconds, and with other slips. A slow simulated beginner wins the first two, and none comes home by itself. A player can still scatter the beads past saving.

**In the first mission, heading off the stragglers nearly always wins, and chasing them usually loses.**
- Its goal of 53 takes the flock and all four knots of stragglers. Chasing doesn't always lose, since a straggler that falls a whole lap behind meets the flock again.
- This is only tested, with two simulated players who read the notes that the page shows. One does as they say, and the other does the opposite. As the page deals it, at 61 paces from one to seven seconds between strokes, the first wins 60 times and the chaser 8. In 200 deals with other slips and scatterings, they win 197 and 46. The tests allow the chaser a third, and ask nine in ten of the other.

**Every day's launch can be brought home in time, with no secret help, and none comes home by itself.**
- Proved: a launch runs on the same ticks as a mission, so all that's proved above about gravity, slips, sticking and starting again holds for it too.
- Only tested, by slow/every_day.stet, for all 366: the supervisor wins with a third of the time to spare, and after idling for twenty seconds, and a flight that's left alone is too late. The everyday tests fly the first week, and fail if any day's start, goal or clock has changed since.
- Only tested, for all 366: that the briefing and its advice match where the knots are, that no planet comes two days running, and that no two days have nearly the same knots, however they're turned. 157 days are on one circle, 105 at different heights, and 104 on a long ellipse.

**On the calendar too, following the notes usually wins, and doing the opposite usually loses.**
- This is only tested, by the same program, with the same two players. Each day's launch was chosen from random drafts by how they did with rests of 2, 3, 4, 5 and 6 seconds, and there the beginner wins from 315 to 358 days, and the chaser from 12 to 71. Rests of 2.5, 3.5, 4.5 and 5.5 seconds had no part in the choice, and are a better guide to a person's luck: the beginner wins from 297 to 319 days, and the chaser from 46 to 61. At all nine rests, the check asks at least 275 of her, and allows the chaser 146.

**A day gives everyone the same launch, however they reach it.**
- Proved: a flight's start, goal, clock and slips depend only on which day or mission it is, however it's reached.
- Only tested: that the calendar, a link and the buttons open the right day, and that today is the device's date. The same strokes leave the very same painting by the calendar, by a link in another year, and by starting over.

**Your win counts for the day or mission that you flew, and no other.**
- Proved: the page asks to record a win only for the day or mission that was flown. Recording a time changes no other day's or mission's best time or star, and never loses or worsens a best time.
- Only tested: that your win really is saved, under that day or mission and with the right time. That the stars and the calendar's count show it. That Another launch opens the nearest earlier day without a star.

**Passing the brush never moves a bead, and never changes the clock or the slips to come.**
- Proved: changing who has the brush leaves the flight and the supervisor's plans as they were, lays no fresh sheet, and neither starts nor ends a pause. Time that passes in a pause changes neither the flight nor her plans.
- Only tested: that the button and B just make that change and move the focus, and that B does nothing at other times. Passing it there and back in a pause leaves the very same painting as Show me with no pause.

**Only one brush pushes the beads at a time. It's the one on show, and the chalkboard says whose it is.**
- Proved: each tick of a flight gets one brush, which is the player's while she has it, and the supervisor's otherwise.
- Only tested: that the page draws that brush, that the chalkboard and the button name its holder, and that the supervisor starts afresh once the player has flown.

**A mission is won by gathering enough before splashdown.**
- Proved: each flying bead is in exactly one flock, one that has strayed is in none, and the score is the size of the largest. The rules call a mission won exactly when a flock is as large as its goal, and lost only when its time is up. Nothing in the flight changes after either.
- Only tested: that the page ends the flight just then, and that the chalkboard shows that score and verdict.

**Only your own win earns a best time or a star, or becomes your winning painting.**
- Proved: a flight is marked as helped as soon as the supervisor presses the brush down, and at no other time. Only a new flight clears the mark, so no pause or pass of the brush does.
- Proved: a time is recorded, or a painting set aside, only for a win that has no such mark. When such a win lands, the page always asks to record it, whoever has the brush.

**While the page is open, the painting from your latest win can still be kept, just as you left it.**
- The chalkboard offers it, with its mission's or launch's title, in a briefing, in a pause, and after a flight that wasn't your own win. Only another win of your own replaces it. It isn't stored, so a reload or closing the page loses it, and there's no offer before your first win since then.
- Only tested: that your win's painting does get set aside, that it's still there after a loss, an abandoned flight or the supervisor's win, and when it's offered. That it's the very file that Keep the painting gave, under the same name.

**The page never saves a blank painting.**
- This is checked on every save, by a look at the middle of the picture.
- Only tested, by ending Chromium's graphics process in a briefing, a flight, a pause, the winning frame and after a landing: that the sheet comes back, that each saved file is whole, and that your winning painting stays the very same file.

Most of the proofs say what happens if a call returns, and don't rule out a panic. Indexes, and that a mission starts with sixty beads, are checked at run time. The proofs about passing and using the brush, which launch is dealt, records and the winning painting rely on Stet's experimental model of a page.

The forecast, the seating and the controls are only tested. The forecast allows for neither slips nor meetings with other strays. Nothing is proved about the drawing. Tests read the first mission back from the canvases: its beads, wet and dry, the desks, the sharpeners, the cake going along each table, the flock's ring, the solid and dashed green ones, the flying paper and the painting that's left. No test looks at the women's faces. The look of the page was checked in screenshots, and nobody has listened to its sound, though a test counts its notes while the browser holds sound back.

## The code

In site/src, rules/ has the game, with no vars, views or drawing, and paint/ has the drawings. game.stet and hand.stet hold the state, keepsake.stet has the winning painting, stage.stet runs the canvases, scene.stet puts a picture together, board.stet is the chalkboard, calendar.stet the calendar, and link.stet the address. The scripts in site/test drive the built page in Chromium, for what a page test can't do.

A flight is flown to its orders, which come from rules/mission.stet or, for a day, from rules/almanac.stet. That drafts a launch from the day's trouble and a number in rules/drafts.txt, which slow/choose_drafts.stet found by putting drafts through testing/trials.stet. Records and links rely on a day's launch never changing, so don't run that again: the trials read the pencil, and would now choose other drafts.

It uses Stet's look, icons, dialog, shortcuts and list_keys. The calendar isn't an extra/data_table, since it's a grid of buttons with no rows to sort or filter. The keys that move the brush are handled by hand, since they're held, and widgets/shortcuts hears only presses.
