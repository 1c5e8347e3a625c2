import shading { vec2 }
import ./life/figures { opening_gone, opening_landed }
import ./life/layouts

test "whatever is done during a trial, the everyday square carries on as if there'd been none" {
  set_time_limit(600s)
  is_stopped = each(true, false)
  var tried = start(), untried = start()
  tried.set_stalls(7)
  tried.keep_as_best()
  tried.set_stalls(6)
  tried.set_weather(6, 100)
  untried.set_weather(6, 100)
  tried.set_walkways(1)
  untried.set_walkways(1)
  expect tried.layout_size().walkways == 1 and untried.layout_size().walkways == 1
  tried.start_trial()
  expect tried.tally().landed == 0 and tried.progress() == Progress { seconds: 0, score: 0 }
  expect tried.scene().showers.size == 2 and tried.scene().walkways == untried.scene().walkways
  tried.advance(300)
  before = tried.scene()
  tried.set_weather(0, 0)
  tried.set_stalls(0)
  tried.turn_walkway(0)
  tried.set_walkways(5)
  expect tried.layout_size() == LayoutSize { stalls: 6, walkways: 1 }
  tried.put_back_best()
  for prop in [props.Prop.shower(0), :stall(0), :walkway(0)] {
    tried.place(Placed { prop, center: vec2(20, 33) })
  }

  expect tried.scene() == before and tried.finish_trial() is none
  tried.follow(vec2(26, 43))
  expect tried.portrait() is not none and tried.progress()?.seconds == 10
  if is_stopped { tried.stop_trial() } else { tried.advance(10_000) }
  score = tried.progress()?.score
  expect tried.finish_trial().map(gates => outcomes.total(gates).dry) == score
  expect (score is none) == is_stopped and tried.progress() is none and tried.portrait() is none

  expect (tried.tally().landed, tried.tally().exited.sum()) == (opening_landed, opening_gone)
  for _ in 0..150 {
    tried.advance(1)
    untried.advance(1)
    expect tried.tally() == untried.tally()
  }

  expect tried.scene() == untried.scene()
}

test "the opening square comes to the same counts every time that a block of stalls is put on it" {
  set_time_limit(600s)
  var square = start()
  for k, at in layouts.block_by_the_old_town {
    square.place(Placed { prop: :stall(k), center: at })
  }

  square.advance(900)
  tally = square.tally()
  expect (tally.landed, tally.present) == (figures.after_block_landed, figures.after_block_present)
  expect tally.exited == figures.after_block_exited
}

fn Engine.cover_and_bar_jetties(edit self) {
  @set_walkways(1)
  @place(Placed { prop: :walkway(0), center: vec2(70, 36) })
  @place(Placed { prop: :stall(0), center: vec2(26, 40.9) })
}

test "people react to a layout that's put back just as if its parts had been dragged there" {
  set_time_limit(600s)
  var dragged = start(), restored = start(), untouched = start()
  dragged.cover_and_bar_jetties()
  restored.cover_and_bar_jetties()
  restored.keep_as_best()
  expect restored.layout_size() == LayoutSize { stalls: 6, walkways: 1 }
  restored.place(Placed { prop: :stall(0), center: vec2(17.5, 27) })
  restored.set_walkways(0)
  expect restored.layout_size().walkways == 0 and restored.scene() == untouched.scene()
  restored.put_back_best()
  expect restored.tally() == untouched.tally() and restored.scene() == dragged.scene()
  dragged.advance(150)
  restored.advance(150)
  untouched.advance(150)
  expect restored.tally() == dragged.tally() and restored.scene() == dragged.scene()
  expect restored.scene().figures != untouched.scene().figures
}

fn Engine.try_layout(edit self) -> List<Outcomes> {
  @start_trial()
  @advance(10_000)
  @finish_trial() else panic("a trial takes at most four minutes")
}

test "once the extras that were in its way are packed away, the best gives every figure again" {
  set_time_limit(600s)
  var square = start()
  square.set_walkways(2)
  square.turn_walkway(1)
  (best, gates) = (square.scene(), square.try_layout())
  square.keep_as_best()
  square.place(Placed { prop: :stall(0), center: vec2(12, 20) })
  square.place(Placed { prop: :walkway(0), center: vec2(74, 15) })
  square.turn_walkway(1)
  square.set_stalls(7)
  square.place(Placed { prop: :stall(6), center: vec2(17.5, 27) })
  square.set_walkways(3)
  expect square.layout_size().walkways == 3 and square.scene().walkways[2].center == vec2(48, 32.5)
  square.put_back_best()
  expect (square.scene().counters.size, square.scene().walkways.size) == (7, 3)
  square.advance(30)
  square.set_stalls(6)
  square.set_walkways(2)
  expect square.layout_size().walkways == 2
  expect (square.scene().counters, square.scene().walkways) == (best.counters, best.walkways)
  expect square.try_layout() == gates
}
