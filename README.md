# Umbrellas off the Ferry

This is a rainy waterfront to watch and to rearrange, in a browser. Two ferries take turns to land two thousand commuters each, and every one has a gate to reach, a deadline and some dislike of rain. Their umbrellas bloom in the open and snap shut in a crush. Those who have none tuck in beside a stranger, go the long way under the awnings, wait out a shower, or run. You move the market stalls and the covered walkways, and a trial scores your layout by how many people it keeps dry.

## Run it

You need Stet, and a browser that has WebGPU. Run this from the project's folder, and open http://127.0.0.1:8080.

    stet run

### Score a layout, and improve it

1. Press **Run a trial**, and then **Skip**. A card says "590 of 1,000 left dry", and shows how the people for each gate fared.
2. Slide **Walkways** to 2. Two glass roofs appear below the fountain.
3. Press **Run a trial** and **Skip** again. The card now says "608 of 1,000 left dry", with Previous 590, Best 608 and "New best".

To do better, add more walkways and drag them to where the crowds are, such as the heads of the jetties. If a change makes things worse, press **Put back best** on the card. The clipboard button opens the card again once it's closed.

### The controls

- **Drag** a cloud, a stall or a walkway to move it. The Turn button, or R, turns the walkway that has the yellow frame.
- **Slide** the drizzle, and the number of showers, stalls and walkways.
- **Tap** someone to follow them to their gate.
- **Scroll or pinch** to zoom, or press Z and X. Drag the ground to pan.
- **Press P** to pause or play, and F to turn fast forward on or off.
- **With only a keyboard,** Tab brings up a crosshair. The arrows move it, faster with Shift, and pan at the window's edge. Space picks something up or puts it down, and Enter follows someone.

## What is proved, and what is only tested

    stet prove    # proves the claims, in about a minute
    stet test     # takes about twenty minutes, since the page's tests draw in software

Each rule below that begins with **Proved** holds for every layout and every crowd. Those rules say when an umbrella may be open and whom it shelters, who can get wet, that nobody goes missing or walks into anything, where stalls and walkways may stand, how a trial is counted and scored, and what putting back the best restores.

Every other rule is only tested. So is all that people choose to do, such as finding a route, queuing, seeking a roof and picking a host, and so are the weather, the picture, the controls and the plan of the square itself. The rules about finding a way are tried on random mazes and heaps of stalls, and those about where things end up on random layouts, against slow, plain models.

The proofs have these limits.

- They say what happens when someone tries something, and not that anyone tries. That people do land, open umbrellas, share them, get wet and leave is only tested, as is that the ferries come back and go on unloading when a full square has room.
- They're about ticks that finish. That a tick doesn't panic is only tested.
- They look at where a step ends. That steps are too short to cross a wall or a counter is only tested, and nothing keeps bodies from overlapping.
- They start after the controls, and end at the world's state and its counts. That a button asks for the right change, that a trial is given the layout on the screen, and that the page shows what the world holds are only tested.

## The rules

Places are in meters east and south on the plan. A *tick* is a thirtieth of a second, in which each person takes one *step*. People are 44 cm across. A *wall* is a building, a tree's planter, a flower bed, the fountain or the water's edge, and lamp posts are only scenery. A stall is a solid *counter* under a wider *canopy*. It's proved that "clear of" and "overlap" mean what they say.

### Umbrellas

- **Proved.** Someone can open an umbrella exactly when they have none up, are nobody's guest, and it would reach no wall, no counter, no other open umbrella and no part of anyone else.
- **Proved.** An open umbrella stays up through a step exactly when it ends clear of walls, counters and other umbrellas. So no two ever overlap, none reaches over a wall, and after a tick none is over a counter. Nothing that one person does opens or folds anyone else's.
- An umbrella has the color of its owner's gate, and leaves a dry streak on the pavement. A folded one takes up to five ticks to shrink in the picture, and may brush another meanwhile.

### Guests

- **Proved.** An umbrella shelters at most one guest, who is always within reach of it, with at least a shoulder underneath.
- **Proved.** A guest's step keeps their place exactly when it ends within reach, and closer to their own gate in a straight line, so every guest gains ground at every tick. A host's step keeps the guest exactly when the umbrella stays up and within reach. Someone whose step gets them no closer also forgets the umbrella that they were making for.
- Someone who finds that an umbrella is taken gives it up within a fifth of a second.
- A guest's shoulder glows. A stranger who only passes under an umbrella isn't its guest, and gets wet.

### Rain and time

- **Proved.** A step makes someone wetter only if they end it with no umbrella, no host and no roof. A roof is an awning, an arcade, a walkway or a stall's canopy, where it stands at that tick. That nothing else wets anyone is only tested.
- With no drizzle the square dries, and showers paint it wet again.
- A day and a night pass in eight minutes.
- While the page is paused nobody reacts, even to a stall that's moved. It opens paused if your device asks for reduced motion.

### Landing and leaving

- **Proved.** Everyone who boards a ferry is still aboard or has landed, however full the square is. No ferry sails with anyone aboard.
- **Proved.** Everyone who has landed is either in the square or counted at their own exit, and the counts that the page is given add up.

### Finding a way

- **Proved.** Nobody ever stands in a wall, and no step ends with any part of someone in a counter that they were clear of. The crowd refuses a step only for those reasons.
- Whoever has a way to their gate that's at least 50 cm wide all along gets there in the end, however it winds. People weigh a gap against going round, and queue at the stalls if there's no way.
- Nobody gets through a gap that's narrower than they are, unless a stall was put on them. So a new barricade can let through those whom it touched.
- Someone who has a way but is held up for some seconds edges past those who aren't going their way, as when two meet in an alley.
- Someone who's under a counter walks out by a gap or an alley of about 45 cm or more, within 15 seconds if nobody's in their way. They pick a side from which they can reach their gate, if there is one. If they're boxed in on every side, they stay put until a way opens.

### Stalls and walkways

- **Proved.** No two counters overlap, though they may touch and their canopies may overlap.
- **Proved.** A walkway is 4 by 12 meters, and stands wholly in the square. It may touch, but never overlaps, another walkway, an arcade, an awning, a tree's planter, a flower bed or the fountain.
- **Proved.** Adding, dragging or turning one stall or walkway moves no other, and a slider takes away the newest first. There are always as many stalls as the slider asks for.
- There can be up to eight walkways. Each is a glass roof that's in nobody's way, and people treat it as an arcade. Stalls may stand under it, and boughs may hang over it.
- A dragged stall or walkway goes exactly where it's dragged if it can stand there, whatever lies between. Otherwise it stops short on the line from where it stood, within 10 cm of what's in its way. A counter's corner can stand up to half a meter inside something round, such as a planter or the fountain.
- A new stall takes its usual pitch if it can, and otherwise the nearest place where it can stand, to within half a meter. That there's always such a place is only tested.
- A new walkway runs north to south at (48, 32.5), and a turned one keeps its center. If it can't stand there, it takes the nearest place where it can. If there's none, nothing changes, and the slider goes back to how many stand.

### Picking things up, and following someone

- A cloud is picked up first, then a stall, then a walkway, and then the rain round a cloud.
- The yellow frame is on the walkway that was last added, touched or picked up.
- A tap or a click that moves the frame does only that. One on the walkway that already has it follows someone there, and so does Enter, or any tap during a trial.

### Trials

- A trial starts an empty square, where each ferry lands 500 people and then stays at its berth. Every trial has the same people in the same order, a drizzle of 35, and two showers that start from (21, 27) and (64, 22). Nothing can be moved, turned or slid meanwhile.
- **Proved.** A trial keeps the stalls and walkways that it's given, and follows all the proved rules above. It's over exactly when all have left, or after four minutes of its own time, even if a queue is still filing through a gap.
- **Proved.** Each of the 1,000 is counted once. Someone who leaves is counted at their gate as *late* if their time has run out, and otherwise *dry* if they're under 25% soaked, or else *wet*. The rest are *not out*. That their time runs down properly, that the one who's counted is the one who left, and which gate those who aren't out are listed under are only tested.
- **Proved.** The everyday square is set aside during a trial, and carries on afterward exactly where it was.
- The same layout always gets the same result. A layout is where things stand, and not which stall or walkway stands where.
- A trial that's run while the page is paused waits for Play or Skip, and fast forward speeds it up. One that's stopped counts for nothing.

### The best layout

- **Proved.** A result's score is its number dry. Its Previous is the score before, and its Best is the highest so far, counting its own. It's a new best exactly when it's the first or beats the old Best, so a tie isn't one. That the page keeps the last result to compare with is only tested.
- The page remembers the layout of each new best, and it's proved that only remembering another changes that. Reloading forgets the layout and the scores.
- **Proved.** Putting back the best returns each of its stalls and walkways to its old place, its direction and its position in the order, which gives a stall its color. That goes even for those that were packed away. It adds no others and loses no stall, and it changes no person and no count.
- If more stand than the best had, the newest are extra. An extra one moves only if it overlaps one of the best's, which is proved of the stalls and of the walkways, and only tested of the button as a whole. It then steps aside to the nearest place where it can stand, and keeps its direction and its turn to be packed away. A walkway that had no place would be taken down and added afresh, as by the slider.
- The button is disabled during a trial. Pressing it closes the card, lets go of anything that's held, and sets the sliders to how many stand. Only the layout changes, and people react as they do to a drag.

### The window

- A tall window opens on a slice of the square, and a short one, such as a phone's held sideways, opens on all of it. Any window zooms out until the whole waterfront is in view, with the gates and the docked ferries clear of the heading and the bar, and no further.
- The result's card is known to fit in windows down to 640 by 340 and 360 by 660, and may scroll in a smaller one.
- In a window that's too small for both cards, the followed person's waits until the result is closed.
- The world carries on from where it was if the GPU is lost and comes back.

## The code

It's all in site/src. Most tests are beside the file that they test.

| Where | What's there |
|-|-|
| rules/ | The plan of the square, and the `Crowd`, which keeps everyone's place in whole millimeters and can only be changed by its proved methods. Start with crowd.stet. |
| life/world.stet | `World.tick`, which gives each person one turn, and the claims about it. Its part wayfinding.stet says where someone heads, and footwork.stet how they step. |
| life/ | route_map.stet finds the ways over open ground, waypoints.stet through tight places, and escapes.stet out from under the stalls. market.stet and walkways.stet keep the layout, with the help of placing.stet. trial.stet runs a trial. |
| engine.stet | It runs the everyday world or a trial as Wasm, remembers the best layout, and gives the page a `Scene`, a `Tally` and a `Portrait`. |
| app.stet | The page. stage.stet has its state, pointer.stet its input, wishes.stet what waits for the next frame, frames.stet the loop, and trials.stet its part in a trial. |
| draw/ | The shaders, which picture.stet calls from the ground up. There are no images. |
| page_tests/ | The tests that open the page in Chromium, by subject. |
| life/figures.tests | The scores and counts that the tests expect. A change to how people walk changes these, and the example above. |

The page uses Stet's look, icons, tooltips, shortcuts, extra/gestures and extra/data_table. It leaves out extra/zoomable, which enlarges markup, because here a zoom moves the camera so that the shaders stay sharp, and a drag has to be able to pick things up. It leaves out widgets/dialog for a trial's card, because that's modal and closes at a click outside, and the card has to stay while the viewer rearranges the square or starts another trial.
