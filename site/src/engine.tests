import shading { vec2 }

test "whatever is done during a trial, the everyday square carries on as if there'd been none" {
  set_time_limit(600s)
  is_stopped = each(true, false)
  var tried = start(), untried = start()
  tried.set_weather(6, 100)
  untried.set_weather(6, 100)
  expect tried.set_walkways(1) == 1 and untried.set_walkways(1) == 1
  tried.start_trial()
  expect tried.tally().landed == 0 and tried.progress() == Progress { seconds: 0, score: 0 }
  expect tried.scene().showers.size == 2 and tried.scene().walkways == untried.scene().walkways
  tried.advance(300)
  before = tried.scene()
  tried.set_weather(0, 0)
  tried.set_stalls(0)
  tried.turn_walkway(0)
  expect tried.set_walkways(5) == 1
  for prop in [props.Prop.shower(0), :stall(0), :walkway(0)] {
    tried.place(Placed { prop, center: vec2(20, 33) })
  }

  expect tried.scene() == before and tried.finish_trial() is none
  tried.follow(vec2(26, 43))
  expect tried.portrait() is not none and tried.progress()?.seconds == 10
  if is_stopped { tried.stop_trial() } else { tried.advance(10_000) }
  score = tried.progress()?.score
  expect tried.finish_trial().map(gates => outcomes.total(gates).dry) == score
  expect (score is none) == is_stopped and tried.progress() is none and tried.portrait() is none

  expect (tried.tally().landed, tried.tally().exited.sum()) == (1079, 167)
  for _ in 0..150 {
    tried.advance(1)
    untried.advance(1)
    expect tried.tally() == untried.tally()
  }

  expect tried.scene() == untried.scene()
}
