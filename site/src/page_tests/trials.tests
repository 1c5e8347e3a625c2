// Running, skipping and stopping a trial, and reading its result.
import shading { vec2 }
import test_tabs { css, wait }
import ../engine
import ../life/figures { opening_score, two_walkways_score }
import ../life/layouts { across_the_jetties, eight_walkways }
import ./helpers {
  Card, add_walkways, counts, drag, has_opening_counts, is_following, number_in, open_square,
  read_card, sign_of, skip_a_trial, slide, tap, try_layout,
}

with test_tabs

fn counts_of(square: engine.Engine) -> List<Int> {
  tally = square.tally()
  [tally.landed, tally.present, tally.exited.sum(), tally.late, tally.umbrellas, tally.guests]
}

// This is README.md's example.
test "the opening layout is scored, and two walkways make a new best" {
  set_time_limit(2880s)
  tab = open_square()
  first = skip_a_trial(tab)
  expect tab.is_visible("{opening_score} of 1,000 left dry")
    and first.rows[5] == figures.opening_total
  slide(tab, "Walkways", 2)
  second = skip_a_trial(tab)
  expect second.score() == two_walkways_score and second.is_new_best
  expect (second.previous, second.best) == ("{opening_score}", two_walkways_score)
  for k, gate in figures.two_walkways_gates { expect second.rows[k] == gate }
}

test "a skipped trial leaves the square as it was, and a watched one gives the same figures" {
  set_time_limit(2880s)
  tab = open_square()
  expect tab.is_disabled("Last result")
  first = skip_a_trial(tab)
  expect 480 <= first.score() <= 650 and first.rows[5][3] == 0
  expect (first.previous, first.best, first.is_new_best) == ("none", first.score(), true)
  expect has_opening_counts(tab)

  // Whatever it shows next is what a square that had no trial shows, within a tick or two.
  var untried = engine.start()
  tab.set_frame_rate(30)
  wait(100ms)
  tab.click("Play")
  for _ in 0..60 {
    wait(20ms)
    for _ in 0..3 {
      if counts(tab) != counts_of(untried) { untried.advance(1) }
    }

    expect counts(tab) == counts_of(untried)
  }

  expect counts(tab)[0] > 1100 and read_card(tab) == first
  tab.click("Pause")
  tab.type("Drizzle", "100")
  slide(tab, "Showers", 6)
  everyday = counts(tab)
  tab.click("Run a trial")
  wait(50ms)
  expect counts(tab) == [0, 0, 0, 0, 0, 0]
  expect tab.texts(css(".afloat")) == ["Petrel 500 aboard", "Fulmar 500 aboard"]
  expect (tab.value("Drizzle"), tab.value("Showers")) == ("35", "2")
  expect ["Drizzle", "Showers", "Stalls", "Walkways", "Turn walkway"].all(
    name => tab.is_disabled(name)
  )
  drag(tab, vec2(72.5, 24), vec2(70, 38))
  tab.click("Play")
  wait(10_500ms)
  tab.click("Pause")
  wait(3s)
  expect tab.texts(css(".progress")) == ["Trial 0:10 of 4:00, with 0 dry so far"]
  tap(tab, vec2(26, 43))
  tab.click("Fast forward")
  tab.click("Play")
  wait(20s)
  expect is_following(tab)
  so_far = tab.texts(css(".progress b"))
  expect so_far[0] == "1:10" and 0 < number_in(so_far[1]) < counts(tab)[2]
  while tab.count(css(".progress")) == 1 { wait(100ms) }
  tab.click("Pause")
  expect read_card(tab) == Card { ..first, previous: "{first.score()}", is_new_best: false }
  expect (tab.value("Drizzle"), tab.value("Showers")) == ("100", "6")
  expect everyday[0] <= counts(tab)[0] < everyday[0] + 20 and not is_following(tab)
}

test "walkways make a new best, a stopped trial leaves no result, and barricades let nobody out" {
  set_time_limit(2880s)
  tab = open_square()
  first = try_layout(tab)
  slide(tab, "Showers", 0)
  add_walkways(tab, eight_walkways)
  covered = skip_a_trial(tab)
  expect covered.score() >= first.score() + 60 and covered.is_new_best
  expect (covered.previous, covered.best) == ("{first.score()}", covered.score())
  expect covered.rows.map(row => row.sum()) == first.rows.map(row => row.sum())

  tab.click("Close the result")
  for k, stall in engine.start().scene().counters { drag(tab, stall.center, across_the_jetties[k]) }

  tab.click("Run a trial")
  tab.click("Play")
  wait(10s)
  tab.click("Pause")
  tab.click("Stop")
  wait(40ms)
  expect tab.count(css(".result, .progress")) == 0 and has_opening_counts(tab)
  tab.click("Last result")
  expect read_card(tab) == covered

  barred = skip_a_trial(tab)
  for k, row in barred.rows { expect row == [0, 0, 0, first.rows[k].sum()] }
  expect (barred.previous, barred.best, barred.is_new_best)
    == ("{covered.score()}", covered.score(), false)

  tab.reload()
  wait(50ms)
  expect tab.is_disabled("Last result") and tab.count(css(".result")) == 0
}

test "the page goes on working during a skip, which can be stopped or outlast the GPU" {
  set_time_limit(2880s)
  tab = open_square()
  tab.set_frame_rate(200)
  wait(20ms)
  tab.click("Run a trial")
  tab.click("Skip")
  wait(20ms)
  expect tab.texts(css(".progress b"))[0] != "0:00"
  tab.press("z")
  wait(6ms)
  expect tab.bounding_box(sign_of("Trams")).x < 0.0
  tab.click("Stop")
  wait(1s)
  expect tab.is_disabled("Last result") and has_opening_counts(tab)

  tab.click("Run a trial")
  tab.click("Skip")
  wait(12ms)
  tab.lose_gpu(missing_for: 1s)
  wait(5s)
  expect 480 <= read_card(tab).score() <= 650 and has_opening_counts(tab)
}
