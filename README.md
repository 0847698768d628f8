# Until All the Answers Agree

This is a game for the browser. Sixty women are working out where one capsule will be, and each answer is a bead of paint that circles a watercolor planet. You are the checker, and the beads shy away from your brush. Herd enough of them into one flock before splashdown, and keep your orbits as a painting. There are six missions, and a launch for every day of the year.

## Your first flight

You need Stet, and Node 22.15 or later. Run this in the project's folder, and open http://127.0.0.1:8080.

    stet run --watch

Mission 1 asks you to gather 53 of the 60 beads in 1:20. To see it done, press **Show me**. The supervisor takes the brush, and half a minute later the chalkboard says:

    That's how it's done.
    58 answers agreed, with 0:51 to spare.

Now bring it home yourself.

1. Press **My turn**, and wait until the clock says 1:13. The beads have stuck together in groups. The one with the heavy double ring is the flock, and the rest are straggling behind it.
2. Point at the hindmost group, which is red. The pencil says "behind: head it off", and draws a little target in front of it.
3. Hold the mouse button or a finger on that target for about a second, and follow it as it moves. The group drops inside, where a lap is quicker. Don't chase it from behind, or it will climb, slow down and fall further back.
4. Lift the brush once the group has a green ring, which means that it's on course to join the flock.
5. Do the same for the other stragglers, since you need all four groups. When **Agreed** reaches 53, the capsule is home.

## How it plays

The arrow keys move the brush too, and Space presses it down. P pauses, B passes the brush, R starts over and ? opens the handbook. Pressing the paper launches from a briefing, and carries on from a pause. Point at a woman to find her bead.

**The pencil.** A note beside the nearest beads says how they're doing. A red ring warns that they may be lost. A countdown of five seconds or less is a promise, and has a solid green ring. A longer one is an estimate, which has a dashed ring and says "about". The pencil foretells nothing after splashdown.

**The ring.** The pencil waits three seconds before it marks anything. Until twenty seconds have passed, it rings the group that has most of the knot that was largest at launch, and a stray within an eighth of a lap of the far side stays behind or ahead as it was launched. After that it rings the largest group. **Agreed** always counts the largest group.

**Passing the brush.** In flight or in a pause, **Help me** gives the supervisor the brush, and **Take the brush** takes it back. B does both, unless the calendar or the handbook is open. She works with the beads as she finds them, and only carries on with an unfinished stroke if the clock hasn't run since. While she has the brush, you push nothing and the arrow keys leave your place as it was. **Start over** always gives you a fresh sheet and the brush.

A flight's three buttons keep their places until it's over. Start over and the button that passes the brush ignore a click that comes on the same spot within a second of the one that launched.

**Wins and paintings.** A win is your own if the supervisor never pressed the brush down in that flight, whoever has it at the end. Only your own win earns a best time and a star, and becomes your winning painting. After any flight, **Keep the painting** saves the sheet on show, which the next flight or briefing wipes without asking. **Keep your winning painting** saves the one from your latest win, until the page is reloaded or closed. It's offered in a briefing, in a pause, and after any flight but your own win. If the browser can't make a picture, the chalkboard says so, and you can ask again.

**The calendar.** All 366 launches are open, and each has its own best time and star. They belong to no year, and today is the device's own date. The arrow keys, Page Up, Page Down and Enter choose a day. After you win one, **Another launch** opens the nearest earlier day without a star, and after mission 6, **Today's launch** opens today's. The page opens at the first mission that isn't home, or at today's launch once all six are.

**Links.** While a launch is on show, the address ends like `?day=01-08`, and gives anyone the same launch, even after midnight. Any other value is dropped, and the chalkboard says that there's no such launch until you launch or choose something. Choosing a launch adds no step for Back to undo.

**Sound.** A note that can't sound when it's due is dropped. On a touch screen, that's every note until the first finger lifts.

## What is proved, and what is only tested

Most of the proofs say what happens if a call returns, and don't rule out a panic. They cover the ways to change a flight that there are now, and those about the page rely on Stet's experimental model of one. Nothing is proved about the forecast, the seating, the controls or the drawing. Tests read the canvases back, though none looks at the women's faces.

**Every bead obeys the same gravity, with no secret help.**
- It's proved that at each tick every bead takes the same step, which is a push and then a fall, and that only the brush and its own group push it. A tick of any mission or launch is that step, then a slip if one is due, and nothing else.
- It's only tested that the fall is true gravity, that the brush pushes beads away, and that the pulls within a group add up to nothing.

**Little rounding slips keep scattering the beads.**
- It's proved that a slip is due at every beat of the mission's interval until the flight is over, and is drawn without a look at the sky. Its size is from 4.5 to 7, where a bead's speed is about 115. It changes one bead's velocity and wets its ink for seven seconds, or is skipped if that bead has strayed.
- It's only tested that a slip keeps its size when it's given a direction, and that anyone may slip.

**Dry beads that travel together and touch, stick.**
- It's proved that wet ink sticks to nothing and dries a tick at a time, and that two dry beads join at once if they're near and their groups keep pace. A bead in company is always within three and a half beads' widths of another in its group.
- It's only tested that nearness and pace are measured rightly, that groups which cross at speed pass each other, and that a group is one chain of beads, which holds until it's pulled well apart.

**Each bead belongs to one woman, who starts again if it strays.**
- It's proved that there's always one bead for each of the sixty. If it leaves the page or hits the planet, she sharpens her pencil for three seconds, and then starts from her own fixed mark. That doesn't wet her ink.
- It's only tested that her mark is safe, that her pigment is hers alone, and that the page shows her bead and her sharpener.

**A flight is won by gathering enough before splashdown.**
- It's proved that each flying bead is in exactly one group, and that the score is the size of the largest. A flight is won exactly when that reaches the goal, is lost only when its time is up, and never changes afterward.
- It's only tested that the page ends the flight just then, and shows that score and verdict.

**One brush pushes at a time, and passing it changes nothing else.**
- It's proved that each tick of a flight gets the brush of whoever has it, and a briefing's gets none. Passing it leaves the flight, the sheet, a pause and the supervisor's plans as they were. Time in a pause changes neither the flight nor her plans.
- It's only tested that the button and B pass it, that the page shows whose it is, and that yours is where your pointer and keys put it.

**A day gives everyone the same launch.**
- It's proved that a flight's start, goal, clock and slips depend only on which day or mission it is.
- It's only tested that the calendar, links and buttons open the right day, that no launch has changed, and that each briefing matches its knots. Tests also find no planet on two days running, and no two days with nearly the same knots.

**Only your own win counts, and only for what you flew.**
- It's proved that a flight is marked as helped just when the supervisor presses the brush down, and that only a new flight clears the mark. A time is recorded, or a painting set aside, only for a win with no mark. When such a win lands, the page always asks to record it, under the day or mission that was flown. Recording it worsens no best time, and changes no other.
- It's only tested that the right time is really saved and shown, and that your winning painting is set aside, is offered, and stays the very same file, even if the browser's graphics restart.
- The page never saves a blank painting. That's checked on every save, by a look at the middle of the picture.

**Every mission and launch can be brought home in time, and none comes home by itself.** This is only tested. The supervisor, who has just a brush, wins all 372 with a third of the time to spare, and also wins after idling for twenty seconds. A player can still scatter the beads past saving.

**Following the notes usually wins, and doing the opposite usually loses.** This is only tested, with two simulated players who rest between strokes. In mission 1, the beginner who follows the notes has to win nine flights in ten, and the chaser who does the opposite may win a third. The beginner also wins mission 2. Of the 366 launches she has to win 275, and the chaser may win 146. At the rests that had no part in choosing the launches, they win from 297 to 319, and from 46 to 61.

**The pencil keeps its promises.** This is only tested.
- A stray that's promised joins at most two seconds late, unless the brush, a slip or another stray disturbs either group. A warning names the danger that the dashed line runs into.
- In the first twenty seconds of all 372 flights, left alone, the ring is on the largest knot or a larger group, and no target sends a knot the wrong way. That leaves out red warnings, pieces of the largest knot, and a knot that has passed the flock or drifted over 0.6 of a lap from it.

## Known limits

- A slow processor makes the game stutter. It has never been tried on a real phone or outside Chromium, and nobody has listened to its sound.
- In a light high-contrast theme, Sound, the current mission's number and today's date are near-white on white.
- A click on Sound in flight takes the keys from the brush, and so does a click on Pause until you carry on. The arrow keys can't point at a woman in a briefing.
- Help me doesn't answer a second finger, so lift the first.
- Only the handbook warns that the supervisor's help costs the flight its record. Given the brush late, she may run out of time.
- The forecast allows for neither slips nor other strays, and a stray may join unannounced. About one estimate in twenty never comes true, even undisturbed. About one red ring in five is a false alarm, and one that comes under three seconds from the edge is usually too late.
- If the browser's graphics restart in a briefing or a flight, the paper and the planet come back, but the washes so far are lost.

## Working on it

The tests need Chromium, and take about twenty minutes. The last command runs just the rules' tests, in under a minute.

    stet prove
    stet test --scripts
    stet test --optimized site/src/rules

Those fly only the first week's launches. After any change to the rules, fly all 366 with slow/every_day.stet, which says how. The launches are fixed, since records and links rely on them, and site/src/rules/almanac.stet says where their numbers came from.

The code is in site/src.
- rules/ has the game, with no vars, views or drawing. There, flock.stet tells the ringed flock from the largest, and ending.stet lists the ways that a flight ends.
- game.stet and hand.stet hold the state, and app.stet has the claims about the page.
- stage.stet runs the frames and credits a win, easel.stet follows a sheet's life, scene.stet puts a picture together, and paint/ has the drawings.
- board.stet is the chalkboard. Read the top of buttons.stet before you add a button to it.
- testing/ has the simulated players, the trials of a launch, and the helpers that tests share. No file that has tests is imported for its helpers. The few that need private fields are in rules/sky.fakes and rules/flight.fakes.

The scripts in site/test drive the built page in Chromium, for what a page test can't do.

The page uses Stet's look, icons, dialog, shortcuts and list_keys. The calendar isn't an extra/data_table, since it's a grid of buttons with no rows to sort or filter. The keys that move the brush are handled by hand, since they're held, and widgets/shortcuts hears only presses.
