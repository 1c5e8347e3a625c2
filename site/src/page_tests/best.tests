// Putting back the best layout.
import shading { Rgb, Vec2, vec2 }
import test_tabs { BrowserTab, css, wait }
import ../engine
import ../life/figures { eight_walkways_score, narrowed_lane_score, opening_score }
import ../life/layouts { eight_walkways }
import ./helpers {
  Card, add_walkways, canopy, drag, east_to_west, has_opening_counts, has_prop_at, is_following,
  is_running, let_pass, north_to_south, open_square, press, put_back_best, read_card, seen,
  shows_walkway, sign_boxes, skip_a_trial, slide, standing, stands_at, tap, to_a_stripe, try_layout,
}

with test_tabs

fn open_with_eight_walkways() -> BrowserTab {
  tab = open_square()
  slide(tab, "Showers", 0)
  add_walkways(tab, eight_walkways)
  tab
}

// Draws the square, and reads the colors at some places.
fn glimpse(tab: BrowserTab, places: [Vec2]) -> List<Rgb> {
  let_pass(tab, 40ms)
  colors = places.map(at => seen(tab, at))
  tab.set_gpu_drawing(false)
  colors
}

// ## Which layout is the best

test "a higher score replaces the best" {
  set_time_limit(2880s)
  tab = open_square()
  slide(tab, "Showers", 0)
  drag(tab, vec2(44.3, 13), vec2(48, 7.1))
  expect try_layout(tab).score() == narrowed_lane_score
  drag(tab, vec2(48, 7.1), vec2(44.3, 13))
  expect try_layout(tab).is_new_best
  slide(tab, "Stalls", 0)
  put_back_best(tab)
  expect stands_at(tab, vec2(44.3, 13), canopy)
}

test "a tie doesn't replace the best, which can be put back again and again" {
  set_time_limit(2880s)
  tab = open_with_eight_walkways()
  expect try_layout(tab).score() == eight_walkways_score
  drag(tab, vec2(22, 12), vec2(22.2, 12))
  expect stands_at(tab, vec2(22.2, 12), north_to_south)
  tie = skip_a_trial(tab)
  expect tie.score() == eight_walkways_score and not tie.is_new_best
  put_back_best(tab)
  expect stands_at(tab, vec2(22, 12), north_to_south)
  drag(tab, vec2(22, 12), vec2(74, 12))
  expect stands_at(tab, vec2(74, 12), north_to_south)
  put_back_best(tab)
  expect stands_at(tab, vec2(22, 12), north_to_south)
}

test "the best can't be put back during a trial, and one that's stopped doesn't replace it" {
  set_time_limit(2880s)
  tab = open_square()
  slide(tab, "Showers", 0)
  expect try_layout(tab).score() == opening_score
  drag(tab, vec2(17.5, 27), vec2(12, 20))
  tab.click("Run a trial")
  tab.click("Last result")
  wait(40ms)
  expect tab.is_disabled("Put back best")
  tab.click("Stop")
  expect stands_at(tab, vec2(12, 20), canopy) and not tab.is_disabled("Put back best")
  put_back_best(tab)
  expect stands_at(tab, vec2(17.5, 27), canopy)

  // It works while the page plays too, and leaves it playing.
  drag(tab, vec2(17.5, 27), vec2(12, 20))
  tab.click("Play")
  put_back_best(tab)
  expect stands_at(tab, vec2(17.5, 27), canopy) and is_running(tab)
}

// ## What goes back

test "the best is put back after a worse trial, changes no score, and gives every figure again" {
  set_time_limit(2880s)
  tab = open_square()
  slide(tab, "Showers", 0)
  first = try_layout(tab)
  drag(tab, vec2(44.3, 13), vec2(48, 7.1))
  worse = skip_a_trial(tab)
  expect (first.score(), worse.score(), worse.previous, worse.best)
    == (opening_score, narrowed_lane_score, "{opening_score}", opening_score)
  put_back_best(tab)
  expect stands_at(tab, vec2(44.3, 13), canopy) and not stands_at(tab, vec2(48, 7.1), canopy)
  tab.click("Last result")
  expect read_card(tab) == worse
  expect skip_a_trial(tab)
    == Card { ..first, previous: "{narrowed_lane_score}", is_new_best: false }
}

test "what was turned, moved or packed away comes back in its old order and colors" {
  set_time_limit(2880s)
  tab = open_with_eight_walkways()
  stripes = engine.start().scene().counters.map(stall => stall.center + to_a_stripe)
  colors = glimpse(tab, stripes)
  best = try_layout(tab)
  expect best.score() == eight_walkways_score
  drag(tab, vec2(26, 36), vec2(26, 36))
  tab.click("Turn walkway")
  expect stands_at(tab, vec2(26, 37), east_to_west)
  drag(tab, vec2(37, 36), vec2(74, 12))
  expect stands_at(tab, vec2(74, 12), north_to_south)
  slide(tab, "Walkways", 3)
  slide(tab, "Stalls", 2)
  put_back_best(tab)
  expect standing(tab) == ("6", "8") and glimpse(tab, stripes) == colors
  let_pass(tab, 40ms)
  for k, at in eight_walkways {
    expect shows_walkway(tab, at, north_to_south, is_chosen: k == 2)
  }

  tab.set_gpu_drawing(false)
  expect try_layout(tab).rows == best.rows
  slide(tab, "Walkways", 7)
  for k, at in eight_walkways { expect has_prop_at(tab, at) == (k < 7) }
}

test "extra stalls and walkways are left standing when the best is put back" {
  set_time_limit(2880s)
  tab = open_square()
  slide(tab, "Showers", 0)
  first = try_layout(tab)
  slide(tab, "Stalls", 8)
  slide(tab, "Walkways", 1)
  drag(tab, vec2(17.5, 27), vec2(12, 20))
  expect stands_at(tab, vec2(12, 20), canopy)
  put_back_best(tab)
  expect [vec2(17.5, 27), vec2(39, 34), vec2(57, 34)].all(at => stands_at(tab, at, canopy))
  expect stands_at(tab, vec2(48, 32.5), north_to_south) and standing(tab) == ("8", "1")

  // This one is now in the way.
  drag(tab, vec2(17.5, 27), vec2(12, 20))
  drag(tab, vec2(39, 34), vec2(17.5, 27.5))
  put_back_best(tab)
  expect standing(tab) == ("8", "1") and has_prop_at(tab, vec2(17.5, 31.1))
  slide(tab, "Stalls", 6)
  slide(tab, "Walkways", 0)
  again = skip_a_trial(tab)
  expect again.score() == opening_score and again.rows == first.rows
}

test "putting back the best leaves the pause, the counts, the weather, the view and who's followed" {
  set_time_limit(2880s)
  tab = open_square(height: 700)  // This opens zoomed right out, so X goes back to it.
  expect try_layout(tab).score() == opening_score
  slide(tab, "Drizzle", 100)
  slide(tab, "Showers", 6)
  tap(tab, vec2(26, 43))

  // The camera closes in on them, and then it's zoomed out to reach the stall.
  wait(6s)
  press(tab, "x", 3)
  wait(6s)
  (everywhere, signs) =
    (List.filled_by(40, k => vec2(10 + F32(k) * 2, 20 + F32(k % 8) * 3)), sign_boxes(tab))
  stripes = [vec2(17.5, 27) + to_a_stripe, vec2(12, 20) + to_a_stripe]
  colors = glimpse(tab, everywhere + stripes)
  drag(tab, vec2(17.5, 27), vec2(12, 20))
  expect glimpse(tab, stripes) != colors[40..]
  words = tab.screen()
  for _ in 0..2 {
    put_back_best(tab)
    wait(1s)
    expect tab.screen() == words and sign_boxes(tab) == signs
    expect glimpse(tab, everywhere + stripes) == colors
  }

  expect tab.is_visible("Play") and has_opening_counts(tab)
  expect (tab.value("Drizzle"), tab.value("Showers")) == ("100", "6")
  expect is_following(tab)
}
