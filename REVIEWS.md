# Reviews

## 2027-01-08, at e5ca3c1

One bug was found. Places are centers, in meters east and south on the plan.

### Bug: people won't use a gap that's twice their width

**Input.** On the page as it opens, paused, drag the stall at (44.3, 13) to (45.65, 7.1), and the one at (51.7, 13) to (50.35, 7.1). That narrows the Station's lane to 90 cm, in its very middle. Run a trial, and skip it.

**The right answer.** People file through the gap. README.md says that they're 44 cm across and need a gap of about 45, and it invites the viewer to narrow a lane. With both stalls 25 cm further west, at (45.4, 7.1) and (50.1, 7.1), the gap is just as wide, and all 332 who are bound for the Station get out. That trial scores 491.

**What it did.** Nobody reaches the Station. Its row reads 0 dry, 0 wet, 0 late and 332 not out, and the trial scores 433. They crowd into the corners where the stalls meet the houses, and leave the ground in front of the gap empty.

- Gaps of 50, 70 and 95 cm at x = 48 also let nobody through. One of 100 cm there lets everyone through, and one of only 50 cm at x = 47.75 lets 203 through.
- It isn't the crush. Someone who's alone in the square at (46, 15), with no rain, is still at (43.51, 6.24) five minutes later.
- The everyday square silts up. Within six minutes it holds its limit of 3,000, and the ferries can hardly unload. After nine, the Station has counted 124 of the 9,034 who've landed.

The two 90 cm trials and the crowds in the corners were seen on the page, and the rest by running the same world natively.

### For the owner to decide

- **Putting back the best can move an extra a long way.** The ticket leaves extras standing, and README.md has one step aside if it's in the way. In 400 random pairs of layouts, a stall went up to 4.6 m and a walkway up to 13.5 m. The page doesn't say that it happened, and there's no way to undo it. None was lost.
- **A double click on "Put back best" also taps the square,** since the first click closes the card. At 1280 by 720, while someone was being followed, it switched to a stranger who stood under the button.
- **A new barricade lets through those whom it touched,** as README.md says. Two stalls that were put at (46.1, 7.1) and (49.9, 7.1) on the opening page touched 13 people. The Station then counted 11 more than the 12 who were already in its lane, and nobody after that. A trial starts empty, so scores aren't affected.
- **Bodies aren't kept apart,** as README.md says. After 150 seconds of that barricade, the two who were closest had their middles 22 cm apart, which is half a body.
- **A counter's corner can stand in something round.** The stall at (24.5, 27), dragged to (13.7, 13.9), stops with a corner 44 cm inside the tree's planter. One at (52, 26.2) is 43 cm into the fountain. README.md says that a stall stops short of what's in its way, but the corner is under its canopy.

### What else was tried, and held

- **On the page,** in Chromium with a software GPU: putting back a best of no stalls and one turned walkway among twelve and eight, just after the GPU was lost, and getting every figure again. Also hiding the tab during a skip, R with a slider focused, reloading, and pictures of the card at five sizes from 320 by 568 to 1280 by 720. In a short window the card is cut off, and is set to scroll.
- **Trials of 120 random layouts,** none of which panicked. Of the 30 whose figures were read, each counted 1,000, and people were left behind only in the two that had a jetty barred.
- **Putting back,** on those 400 pairs: the best was exact, nothing overlapped, and a second use changed nothing.
- **600 more heaps of stalls,** against the project's slow model. Everyone who could walk out did.
- **32 minutes of the everyday square,** partly in the heaviest rain, with nobody left stuck. Also a square that was filled to 3,000 behind barricades, and drained when they were packed away.

Nothing was tried on a real phone or a real GPU.
