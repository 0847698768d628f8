# Until All the Answers Agree

A game on a 2D canvas. Sixty women are working out where one capsule will be, and each answer is a bead of paint that circles a watercolor planet. You are the checker. Herd enough of the beads into one flock before splashdown, and keep your orbits as a painting. There are six missions.

    stet run --watch    # serves the page
    stet test           # needs Node 22.15 or later, and Chromium
    stet prove

It's written in Stet, whose pages are experimental. It has only been tried in Chromium.

## Playing

Hold the mouse button or a finger to press the brush down, and the beads near it shy away. The arrow keys and Space work too. P pauses, R starts over and ? opens the handbook.

A straggler that you chase climbs, slows and falls further behind, so press just in front of it. A pencil note beside the nearest beads says how they're doing, and a green ring means that they'll join the flock if you leave them be. A countdown of five seconds or less is a promise, and a longer one is an estimate. **Show me** has the supervisor fly the mission. Point at a woman to find her bead.

## The rules that it keeps

**Every bead obeys the same gravity, with no secret help.**
- Proved: at each tick, every bead takes the same step, which is a push and then a fall. A bead that's alone and out of the brush's reach goes where gravity alone takes it. A rounding slip changes one bead at most, and never its place.
- Only tested: that the fall is true gravity, under which a push forward loses ground. That the pulls within a flock add up to nothing. That a mission does nothing to the beads beyond the brush and the slips.

**Dry beads that travel together and touch, stick.**
- Two groups travel together if they keep pace as wholes, however either one spins. Groups that cross at speed pass each other, and wet ink sticks to nothing.
- This is only tested, with strays and flocks of all sizes, sides and spins.

**When the pencil says that a stray joins within five seconds, and nothing disturbs it, it joins.**
- It's at most two seconds late, unless the brush, a slip or another stray disturbs either group first. The pencil rehearses each such meeting, bead by bead, and doesn't promise one that fails there. It rehearses on copies, so a forecast never moves a bead or makes it stick.
- A longer countdown is an estimate, which takes each group for a disc. It may change, or be withdrawn.
- This is only tested, in flights of every mission and with strays that just graze the flock.

**Each bead belongs to one woman, who starts again if it strays.**
- Proved: there's always one bead for each of the sixty. A step that would take it off the page or into the planet sets her sharpening for three seconds, and she then starts from her own fixed mark.
- Only tested: that her mark is on a safe orbit, that her pigment is hers alone, and that the page draws her bead in it.

**Every mission can be brought home in time.**
- This is only tested. A mission starts the same way every time, and runs in fixed ticks. The supervisor, who has just a brush, wins all six with a third of the time to spare. She also wins after idling for twenty seconds, and with other slips. A slow simulated beginner wins the first two, and none comes home by itself. A player can still scatter the beads past saving.

**A mission is won by gathering enough before splashdown.**
- Proved: it's won only with a flock as large as its goal, it's lost only when its time is up, and nothing in the flight changes after either. Recording a win never loses or worsens a best time.
- Only tested: finding which beads make a flock, and that the supervisor's wins aren't recorded as yours.

The forecast, the seating and the controls are only tested. The forecast allows for neither slips nor meetings with other strays. The look of the page was checked in screenshots, and nobody has listened to its sound.

## The code

In site/src, rules/ has the game, with no vars, views or drawing, and paint/ has the drawings. game.stet and hand.stet hold the state, stage.stet runs the canvases, scene.stet puts a picture together, and board.stet is the chalkboard.

It uses Stet's look, icons, dialog and shortcuts. The keys that move the brush are handled by hand, since they're held, and widgets/shortcuts hears only presses.
