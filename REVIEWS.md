# Reviews

## 2027-01-08, at e5ca3c1

One bug was found. Places are centers, in meters east and south on the plan.

### Bug: people won't use a gap that's twice their width

**Input.** On the page as it opens, paused, drag the stall at (44.3, 13) to (45.65, 7.1), and the one at (51.7, 13) to (50.35, 7.1). That narrows the Station's lane to 90 cm, in its very middle. Run a trial, and skip it.

**The right answer.** People file through the gap. README.md says that they're 44 cm across and need a gap of about 45, and it invites the viewer to narrow a lane. With both stalls 25 cm further west, at (45.4, 7.1) and (50.1, 7.1), the gap is just as wide, and all 332 who are bound for the Station get out. That trial scores 491.

**What it did.** Nobody reaches the Station. Its row reads 0 dry, 0 wet, 0 late and 332 not out, and the trial scores 433. They crowd into the corners where the stalls meet the houses, and leave the ground in front of the gap empty.

- Gaps of 50, 70 and 95 cm at x = 48 also let nobody through. One of 100 cm there lets everyone through, and one of only 50 cm at x = 47.75 lets 203 through.
- It isn't the crush. Someone who's alone in the square at (46, 15), with no rain, is still at (43.51, 6.24) five minutes later.
- The everyday square silts up. Within six minutes it holds its limit of 3,000, and the ferries can hardly unload. After nine, the Station has counted 124 of the 9,034 who've landed.

The two 90 cm trials and the crowds in the corners were seen on the page, and the rest by running the same world natively.

### For the owner to decide

- **Putting back the best can move an extra a long way.** The ticket leaves extras standing, and README.md has one step aside if it's in the way. In 400 random pairs of layouts, a stall went up to 4.6 m and a walkway up to 13.5 m. The page doesn't say that it happened, and there's no way to undo it. None was lost.
- **A double click on "Put back best" also taps the square,** since the first click closes the card. At 1280 by 720, while someone was being followed, it switched to a stranger who stood under the button.
- **A new barricade lets through those whom it touched,** as README.md says. Two stalls that were put at (46.1, 7.1) and (49.9, 7.1) on the opening page touched 13 people. The Station then counted 11 more than the 12 who were already in its lane, and nobody after that. A trial starts empty, so scores aren't affected.
- **Bodies aren't kept apart,** as README.md says. After 150 seconds of that barricade, the two who were closest had their middles 22 cm apart, which is half a body.
- **A counter's corner can stand in something round.** The stall at (24.5, 27), dragged to (13.7, 13.9), stops with a corner 44 cm inside the tree's planter. One at (52, 26.2) is 43 cm into the fountain. README.md says that a stall stops short of what's in its way, but the corner is under its canopy.

### What else was tried, and held

- **On the page,** in Chromium with a software GPU: putting back a best of no stalls and one turned walkway among twelve and eight, just after the GPU was lost, and getting every figure again. Also hiding the tab during a skip, R with a slider focused, reloading, and pictures of the card at five sizes from 320 by 568 to 1280 by 720. In a short window the card is cut off, and is set to scroll.
- **Trials of 120 random layouts,** none of which panicked. Of the 30 whose figures were read, each counted 1,000, and people were left behind only in the two that had a jetty barred.
- **Putting back,** on those 400 pairs: the best was exact, nothing overlapped, and a second use changed nothing.
- **600 more heaps of stalls,** against the project's slow model. Everyone who could walk out did.
- **32 minutes of the everyday square,** partly in the heaviest rain, with nobody left stuck. Also a square that was filled to 3,000 behind barricades, and drained when they were packed away.

Nothing was tried on a real phone or a real GPU.

## 2027-01-08, second review, at 5bf28dd

Two more bugs were found. Both are in finding the way, and neither needs a narrow gap. The bug above is still there, since no code has changed. To lay out stalls as below, slide Showers to 0 first, so that no cloud is picked up instead.

### Bug: people can't find a wide way that winds

**Input.** Slide Stalls to 9, and put them at (89.1, 18.5), (89.1, 22.1), (89.1, 25), (85.2, 18.1), (85.4, 27.3), (83, 22), (81.2, 25.9), (80.7, 19.4) and (77.4, 24.9). That makes a winding passage to the Buses, which opens at about (78, 22) and is nowhere under 1.4 m wide. Run a trial, and skip it.

**The right answer.** People walk round to the opening, and through. README.md says that they need a gap of about 45 cm, and this is three times that. Without the stall at (77.4, 24.9), which only adds a bend at the opening, all 154 who are bound for the Buses get out by the same passage.

**What it did.** The Buses' row reads 0 dry, 2 wet, 0 late and 152 not out, and the trial scores 485. They press against the south side of the stalls, as if the lane were barred.

- It isn't the crush. Someone who's alone at (81, 40), with no rain, walks to (83.27, 27.17) and is still there five minutes later.
- The everyday square silts up. After seven minutes the Buses have counted 219 and the Trams 1,495, and 2,265 are in the square.
- It happens at other gates too. A way to the Old Town that's 1.5 m wide lets out none of its 146, with stalls at (23.9, 7.1), (34.4, 7.1), (19.7, 8.8), (15.8, 10.5), (11.9, 8.7), (21.5, 13.5), (17.4, 15.6), (13.7, 17.9), (10.7, 14.6), (9.5, 17.2) and (6.9, 15).
- These layouts were found by a search, so it takes a viewer who sets out to build a maze. Of 17 such mazes, each with a way of 1.3 m or more, 11 left from 21 to 154 people behind.

### Bug: someone stands for good in an open corner between two stalls

**Input.** Slide Stalls to 11, and put them corner to corner in a diagonal row: (12, 34), (15.8, 31.8), and so on by 3.8 east and 2.2 north, to (50, 12). Run a trial.

**The right answer.** All 1,000 get out, since the row is open at both ends and bars nothing. README.md says that it's someone who's "boxed in on every side" who stays put, and that nobody stays "among the stalls if they could get away".

**What it did.** The trial runs its whole four minutes, and the Station's row has 2 not out. They stand at (36.94, 19.94) and (48.34, 13.34), each in a corner that's wide open to the southeast, with nobody else in the square. At 3:30, the first one's card says "Running for it" and "86 s late". Ten minutes later neither has moved.

- Two stalls are enough. With only those at (34.8, 20.8) and (38.6, 18.6), someone who's alone at (36.94, 19.94) and bound for the Station hasn't moved after five minutes. From (37.3, 20.3) they're out in 16 seconds.
- The corners needn't touch. It was also seen where they were 30 cm apart.
- It left one or two people behind in 8 of 271 layouts of rows and clusters.

The trials of the nine stalls and of the diagonal row, the crowd at the Buses and that person's card were seen on the page. The rest was seen by running the same world natively, which gave the page's figures for both trials.

### For the owner to decide

- **Touching a walkway to choose it also follows someone.** The bar says "Touch another to choose it". At 390 by 780, one such tap picked a passer-by and zoomed in on them, and no gate was left in view. A test expects a tap there to follow someone, so it looks deliberate.
- **Holding P down flips between pause and play** at each repeat of the key, so a long press can end either way.
- **On a phone that's held sideways,** at 844 by 390, the result's card covers the close button of the followed person's card.

### What else was tried, and held

- **On the page,** in Chromium with a software GPU and real time: double clicks across "Run a trial", a drag that's let go over the bar, the right button during a drag, a capital P, and the shortcuts after the focused button has gone or been disabled.
- **Five minutes of random use,** 1,360 drags, pinches, keys, slides and buttons, with trials among them. Nothing was logged as an error.
- **Three of the proved rules, on the page itself,** in some 6,500 frames of that use. In what was sent to the GPU, no two fully open umbrellas overlapped, and every guest was within reach of one. The heading's landed was always those in the square plus those gone.
- **92 trials with one stall moved** to another's corner, or beside a lane, a flower bed or the fountain. Everyone got out.
- **Ten minutes of the everyday square** with no rain, and ten with the most rain and eight walkways. Neither silted up.

Nothing was tried on a real phone or a real GPU.
