# Umbrellas off the Ferry

A rainy waterfront from above. Two ferries take turns to land two thousand commuters each, and every one has a destination, a deadline and some dislike of rain. Umbrellas take the color of their owner's exit. They bloom in the open, snap shut in a crush, and leave dry streaks on the pavement. People who have none tuck in beside a stranger, where their shoulder glows, or go the long way under the awnings, or wait out a shower, or run. A day and a night pass in eight minutes.

- **Drag a cloud or a market stall.** Narrow a lane and watch the umbrellas fold, or bar it and watch the queue grow.
- **Tap someone** to follow them to their gate.
- **Slide** the drizzle and the number of showers and stalls. With no drizzle the square dries, and showers paint it wet again.
- **Scroll or pinch** to zoom, and drag the ground to pan. P pauses, F fast forwards, and Z and X zoom. If your device asks for reduced motion, the page opens paused.

It's written in Stet, and needs a browser that has WebGPU.

    stet run      # serves it at http://127.0.0.1:8080
    stet prove    # proves the claims
    stet test     # takes some minutes, since the page's tests draw in software

## Its rules

The people are kept in a `Crowd`, in whole millimeters, and other code can only change that through its methods.

### Proved

- **An umbrella opens only where there's room for it.** One that's tried opens exactly when its owner is uncovered and it would reach no wall, no stall's counter, no other open umbrella and nobody else's head. No two open umbrellas ever overlap, and none reaches over a wall. One that's still open after a step is clear of the stalls that the step was told of.
- **An umbrella shelters at most one guest.** A guest is always within reach of an open umbrella, and nobody else is its guest.
- **A guest leaves when the shared route stops bringing them closer.** Whoever is still a guest after a step is strictly nearer to their own gate than before it, in a straight line. Nothing but their own step moves them.
- **Everyone who lands is either in the square or counted at an exit.** They're counted out only at their own exit, and until then they're never in a wall or the harbor.

### Only tested

- The geometry that those claims share with the code: distances, the shapes of the plan, and where each exit is.
- That the world uses the rules as it should. Each tick brings every guest closer, guests stay for seconds at a time, and each passenger who leaves a ferry lands.
- All of the behavior: finding routes, swerving, queuing, hurrying, waiting under roofs, choosing a host and when to fold. Stalls hold people back, and in the layouts that were tried everyone who wasn't walled in got out.
- The weather, the ferries, the camera, dragging with a mouse, and what the page shows. Its tests run the shaders and look in the picture for each kind of thing. Pinching and the wheel aren't tested.

The picture can lag the rules a little: a folded canopy takes a seventh of a second to shrink, and may brush another meanwhile. A stall can be dropped on someone, who then walks out from under it.

## The code

It's all in site/src.

| | |
|-|-|
| rules/ | The plan of the square and the proved rules. Start with crowd.stet. |
| life/ | What people want and how they move, with the ferries, the weather and the market. world.stet ticks it all. |
| engine.stet | Runs the world as Wasm, and gives the page a `Scene`, a `Tally` and a `Portrait`. |
| draw/ | The shaders, which picture.stet calls from the ground up. There are no images. |
| app.stet | The page. stage.stet has its state and its frame loop, and pointer.stet its input. |

The page uses Stet's look, icons, tooltips, shortcuts and extra/gestures. It leaves out extra/zoomable, which enlarges markup, because here a zoom moves the camera so that the shaders stay sharp, and a drag has to be able to pick things up.
