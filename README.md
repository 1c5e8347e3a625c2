# Umbrellas off the Ferry

A rainy waterfront from above. Two ferries take turns to land two thousand commuters each, and every one has a destination, a deadline and some dislike of rain. Umbrellas take the color of their owner's exit. They bloom in the open, snap shut in a crush, and leave dry streaks on the pavement. People who have none tuck in beside a stranger, where their shoulder glows, or go the long way under the awnings, or wait out a shower, or run. A day and a night pass in eight minutes.

- **Drag a cloud or a market stall.** Narrow a lane and watch the umbrellas fold, or bar it and watch the queue grow.
- **Add up to eight covered walkways,** and drag them to where people need a roof. The Turn button, or R, turns the one with the yellow frame.
- **Run a trial** to score your layout against the same thousand people and the same weather every time. Watch it, Skip to its result, or Stop it. The clipboard button opens the last result again.
- **Put back best,** on the result's card, returns the stalls and walkways to where they stood for your best score.
- **Tap someone** to follow them to their gate.
- **Slide** the drizzle and the number of showers, stalls and walkways. With no drizzle the square dries, and showers paint it wet again.
- **Scroll or pinch** to zoom, and drag the ground to pan. A tall window opens on a slice of the square, and any window zooms out until the whole waterfront is in view, with the gates and the docked ferries clear of the heading and the bar, and no further. A short one, such as a phone's held sideways, opens that way. P pauses, F fast forwards, and Z and X zoom. If your device asks for reduced motion, the page opens paused.
- **With only a keyboard,** Tab brings up a crosshair. The arrows move it, faster with Shift, and pan at the window's edge. Space picks up or puts down a cloud, a stall or a walkway, and Enter follows someone. Picking up a walkway chooses it for R.

It's written in Stet, and needs a browser that has WebGPU.

    stet run      # serves it at http://127.0.0.1:8080
    stet prove    # proves the claims
    stet test     # takes some minutes, since the page's tests draw in software

## Its rules

The people are kept in a `Crowd`, in whole millimeters, and other code can only change that through its methods. The page changes it only by `World.tick`, which gives each person one turn. The claims are on those two, on the `Market` and the `Walkways`, which keep the layout, and on a `Trial`, which has a `World` of its own.

- Counters may touch, and canopies may overlap, but counters may not.
- A dragged stall goes exactly where it's dragged if it can stand there, whatever lies between. Otherwise it stops short on the line from where it stood, within 10 cm of what's in its way. Against something round, such as a tree's planter or the fountain, a counter's corner can stand up to half a meter inside it.
- A stall that the slider adds takes its usual pitch if it can stand there, and otherwise the nearest place where it can, to within half a meter.
- Whoever has a way to their gate that's at least 50 cm wide all along gets there in the end, wherever it lies and however it winds. A trial may be over before a long queue has filed through. People weigh a gap against going round, and queue at the stalls if there's no way.
- Unless a stall was put on them, nobody gets through a gap that's narrower than they are.
- Someone who has a way but is held up for some seconds edges past those who aren't going their way, as when two meet in an alley.
- Someone who's under a counter walks out by a side that has room for them, within 15 seconds if nobody's in their way, and carries on to their gate. People are 44 cm across, and need a gap of about 45. They pick a side from which they can reach their gate, if there is one, and find their way along an alley between stalls too.
- Someone who's boxed in on every side stays put, and counted, until a way opens.
- A stranger who passes under a canopy isn't its guest, and gets wet.
- While the page is paused nobody reacts, so an umbrella under a moved stall shuts at the next tick.
- "Closer" is in a straight line to the gate.
- Lamp posts are scenery, and are in nobody's way.

Walkways:

- A walkway is a glass roof, 4 by 12 meters, that's in nobody's way. People treat it as an arcade, wherever it stands now.
- It stands wholly in the square. It may touch, but not overlap, another walkway, an arcade, an awning, a tree, a flower bed or the fountain. A tree is its planter, as it is for stalls and people, so its boughs may hang over the glass. Stalls may stand under it.
- It's dragged as a stall is. A new one runs north to south at (48, 32.5), and a turned one keeps its center. If it can't stand there it takes the nearest place where it can, and if there's none, nothing changes and the slider goes back to how many stand. Sliding down removes the newest.
- Turn turns the walkway that was last added or touched, which has a yellow frame.
- A tap or a click that moves the frame does only that. One on the walkway that already has it follows someone there, and so does Enter, or any tap during a trial.
- A cloud is picked up first, then a stall, then a walkway, and then the rain round a cloud.

Trials:

- A trial sets the everyday square aside, and starts an empty one with the same stalls and walkways. Each ferry lands 500 people, and then stays at its berth.
- Every trial has the same 1,000 people in the same order off each ferry, a drizzle of 35, and two showers that start from (21, 27) and (64, 22). Nothing can be moved, turned or slid meanwhile.
- The same layout always gets the same result. A layout is where things stand, and not which stall or walkway stands where.
- It ends when all have left, or after four minutes of its own time. Each person is then **dry** (left on time, under 25% soaked), **wet** (left on time, 25% or more), **late** (left after their deadline) or **not out** (in the square or aboard). The score is the number dry.
- The best so far includes the trial that has just finished. The first to finish is a new best, and a tie isn't. One that's stopped counts for nothing, and reloading forgets the scores.
- Pause and fast forward belong to the page, so a trial that's run while it's paused waits for Play or Skip.
- In a window that's too small for both cards, the followed person's waits until the result is closed.
- When a trial ends or is stopped, the everyday square carries on exactly where it was.

Putting back the best:

- The best layout is that of the trial whose score the card gives as Best, whichever trial the card is about. A tie or a stopped trial doesn't replace it, nothing that's moved afterward changes it, and reloading forgets it.
- "Put back best" returns each of its stalls and walkways at once to exactly where it stood, with its color or its direction. Those that were packed away come back, in their old order. It's disabled while a trial runs.
- If more stalls or walkways stand than the best had, the newest are extra, and stay where they are.
- Nothing may overlap, so an extra one that's in the way of the best steps aside to the nearest place where it can stand, and keeps its turn to be packed away. A walkway still runs the same way. If there were no place for it, it would be taken down and added afresh, as by the slider.
- The sliders then show how many stand, the card closes, and anything that was being held is let go. The yellow frame stays on the walkway that has it.
- People react as they do to a drag. No count or score changes, and nor do the weather, the view, who's followed or the pause.
- With the best put back and nothing extra standing, a trial gives every figure that the best one gave.

### Proved

Here a *wall* is anything fixed that's in people's way: a building, a tree's planter, a flower bed, the fountain or the water's edge. A *tick* is a thirtieth of a second, in which each person takes one *step*.

- **An umbrella opens only where there's room for it.**
  - There's one way to open one. It works exactly when the owner has none up and is nobody's guest, and the umbrella would reach no wall, no stall's counter, no other open umbrella and no part of anyone else. People are taken to be 44 cm across, and the stalls to be where they stand at that tick.
  - No two open umbrellas ever overlap, and none reaches over a wall. After every tick, none is over a counter.
  - An open umbrella stays up through a step exactly when it ends clear of walls, counters and other umbrellas. Nothing that one person does opens or folds anyone else's.
- **An umbrella shelters at most one guest.** A guest is always within reach of an open umbrella, which means at least a shoulder under it, and nobody else is its guest.
- **A guest leaves when the shared route stops bringing them closer.**
  - Whoever is a guest after a tick is strictly nearer to their own gate than before it, in a straight line.
  - A guest's step keeps their place exactly when it gets them closer and ends within reach. A host's step keeps the guest exactly when the umbrella stays up and within reach.
  - Someone whose step gets them no closer also forgets the umbrella that they were making for.
- **Everyone who lands is either in the square or counted at an exit.**
  - They're counted out only at their own exit, and until then they never stand in a wall or in the water.
  - Everyone who boards a ferry is still aboard or has landed, on every crossing and however full the square is. No ferry sails away with anyone aboard.
  - The number who've landed, as it's given to the page, is always the number in the square plus the number gone.
- **Nobody walks into a stall.** No step ends with any part of someone in a counter that they were clear of. The crowd refuses a step only for that, a wall or the water. That nobody tries one across too narrow a gap is only tested.
- **No two counters ever overlap,** however stalls are dragged, added or packed away. Neither a drag nor the slider moves another stall, and the market has as many as the slider asks for.
- **Only people with no umbrella, no host and no roof get wetter** as they take a step. A roof is an awning, an arcade, a walkway or a stall's canopy, where it stands at that tick.
- **No walkway overlaps another, an arcade, an awning, a tree, a flower bed or the fountain.** Each is 4 by 12 meters and wholly in the square. Adding, dragging or turning one moves no other, and sliding down removes only the newest.
- **A trial counts each of its 1,000 people once.**
  - They're all aboard or have landed, and no more come. Its figures add up to 1,000, and each gate's dry, wet and late add up to those who've left by it.
  - Someone who leaves is counted as late exactly when their time has run out, and otherwise as dry exactly when they're under 25% soaked. That their time runs down properly is only tested.
  - It starts with the stalls and walkways that it's given, and they never move. It's over exactly when all have left or its clock reaches four minutes, and then a tick changes nothing.
  - It runs on the same `World.tick`, so all of the rules above hold in it.
- **Nothing changes the everyday square while a trial is set up, run or ended.**
- **A result's score is its number dry.** Its Previous is the score of the result before, and its Best is the higher of its own score and that one's Best. It's a new best exactly when it's the first, or beats that Best.
- **Putting back the best restores the layout that's remembered, exactly.**
  - Each of its stalls and walkways has its old place, direction and position in the order. If nothing extra stood, the square has just that layout.
  - No stall is lost, and the rules against overlapping hold afterward.
  - An extra one moves only if it overlaps one of the best's. That's proved of the part that puts stalls or walkways back, and only tested of the button as a whole.
  - It changes no person and no count, and neither the weather, the time nor who's followed.
  - Nothing changes the remembered layout but remembering another. That this happens just when a trial is a new best is only tested.
- **"Clear of" and "overlap" mean what they say.** A body or an umbrella is clear of a thing exactly when it reaches no part of it. No spot is under two umbrellas that don't overlap, and a walkway has no part inside a thing that it doesn't overlap.

### Where the proofs stop

- They're about ticks that finish. That a tick doesn't panic is only tested. It checks as it runs that indexes are in range, and that anyone whom it looks up is in the square.
- They say what happens when someone tries something, and not that anyone tries. A world where nobody landed, opened an umbrella, shared one, got wet or found the way to their gate would keep them all.
- They start after the controls. That a drag, a slider or a button asks for the right change and no other is only tested, and so is that a trial is given the layout that's on the screen.
- Strangers matter only at the moment of opening. After that a stranger may pass under a canopy, or walk beside it, without being its guest or being kept dry.
- They look at where a step ends, and not at the way there. They don't keep bodies apart.
- A stall can be dropped on someone. Their umbrella shuts at the next tick, and they may walk out on any side, so a barricade can let through those whom it touched as it was placed.
- They end at the world's state, the counts of landed, in the square and gone, and a trial's figures. They say nothing of what's drawn.

### Only tested

- The plan itself: that its water covers the harbor, and where each exit and gate is.
- That people do land, open umbrellas, share them for seconds at a time and get counted out, that the ferries come back, and that landing resumes when a full square has room.
- That nothing but their step wets anyone, that the rain does wet those who have no cover, and how fast.
- Where a dragged stall or a new one ends up, and that there's always a place for a new one.
- Where a dragged, new or turned walkway ends up, against a plain model. No layout is known that leaves no place for one, so that case is tested with more than eight.
- That the same layout always gets the same result, and that every trial has the same people and weather. Also that the one who's counted out is the one who left, which gate those who aren't out are listed under, and that the page keeps the last result and none from a stopped trial.
- That the best, once put back, gives every figure again, that no score changes, and that people react as they do to a drag. Also where an extra stall or walkway steps aside to, against a plain model, that such a walkway is left standing, and that extra walkways keep their order.
- That steps are too short to cross a wall or a counter, that someone who's pinched between two stalls gets out, and that someone gives up an umbrella that's taken within a fifth of a second.
- That nobody stays under a counter that they could walk out of, or among the stalls if they could get away. That's tried on random heaps, against a slow model that tries every walk, and on a few with a crowd under them.
- That whoever has a way of 50 cm gets there, and that nobody gets through less than 44. That's tried on random mazes, with a few people and with a crowd, against a slow model that measures every gap. Also how many file through a gap in a trial.
- All of the behavior: finding routes, swerving, queuing, hurrying, going out of their way for roofs and waiting under them, choosing a host and when to fold.
- That the scene has each person, canopy and stall where the rules do, and the counts of umbrellas, guests and latecomers. The picture can lag a little: a folded canopy takes up to five ticks, a sixth of a second, to shrink, and may brush another meanwhile.
- The weather, the camera, the mouse, the wheel, pinching, the keys, carrying on after the GPU is lost, and what the page shows, in some fifty shapes of window. Its tests run the shaders and look in the picture for each kind of thing.

## The code

It's all in site/src.

| | |
|-|-|
| rules/ | The plan of the square and the proved rules. Start with crowd.stet. |
| life/ | What people want and how they move, with the ferries, the weather, the market and the walkways. world.stet ticks it all, and has the claims about a whole tick. route_map.stet finds the ways over open ground and, by waypoints.stet, through tight places. escapes.stet finds those out from under the stalls, and trial.stet runs a trial. |
| engine.stet | Runs the everyday world or a trial as Wasm, remembers the best layout, and gives the page a `Scene`, a `Tally` and a `Portrait`. |
| draw/ | The shaders, which picture.stet calls from the ground up. There are no images. |
| app.stet | The page. stage.stet has its state and its frame loop, pointer.stet its input, and trials.stet its part in a trial. |

The page uses Stet's look, icons, tooltips, shortcuts, extra/gestures and extra/data_table. It leaves out extra/zoomable, which enlarges markup, because here a zoom moves the camera so that the shaders stay sharp, and a drag has to be able to pick things up. It leaves out widgets/dialog for a trial's card, because that's modal and closes at a click outside, and the card has to stay while the viewer rearranges the square or starts another trial.
