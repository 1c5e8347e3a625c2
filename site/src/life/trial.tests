import shading { vec2 }
import ../meters
import ./figures
import ./layouts { across_the_jetties, eight_walkways, stalls_at, walkways_at }

fn Trial.finish(edit self) -> List<Outcomes> {
  while not @is_over() { @tick() }
  @outcomes()
}

fn headcounts(gates: [Outcomes]) -> List<Int> {
  gates.map(gate => gate.dry + gate.wet + gate.late + gate.not_out)
}

test "a trial starts empty, with 500 on each ferry, a drizzle of 35 and two showers" {
  square = Trial(Market(), Walkways()).world
  expect (square.crowd.landed, square.ticks) == (0, 0)
  expect square.ferries.map(boat => boat.aboard) == [500, 500]
  expect square.weather.showers.map(shower => shower.center) == [vec2(21, 27), vec2(64, 22)]
  expect (square.weather.drizzle - 0.28).abs() < 0.0001
}

test "about half stay dry as the square opens, and eight walkways keep at least 60 more dry" {
  set_time_limit(600s)
  var bare = Trial(Market(), Walkways()), covered = Trial(Market(), walkways_at(eight_walkways))
  aboard = bare.outcomes()
  (first, second) = (bare.finish(), covered.finish())
  expect first.sum(gate => gate.dry) == figures.opening_score
  expect second.sum(gate => gate.dry) == figures.eight_walkways_score
  expect first.all(gate => gate.not_out == 0) and headcounts(first).sum() == 1000
  expect second.sum(gate => gate.dry) >= first.sum(gate => gate.dry) + 60
  expect headcounts(first) == headcounts(aboard) and headcounts(second) == headcounts(aboard)
  expect bare.world.ticks < 240 * ticks_per_second and bare.world.crowd.landed == 1000
}

test "with every jetty barred, a trial ends at four minutes with nobody out" {
  set_time_limit(600s)
  var trial = Trial(stalls_at(across_the_jetties), walkways_at(eight_walkways))
  aboard = trial.outcomes()
  expect trial.finish() == aboard and aboard.sum(gate => gate.not_out) == 1000
  expect trial.world.ticks == 240 * ticks_per_second
  expect 0 < trial.world.crowd.present() < 1000
}

test "a layout gets the same result whichever stall or walkway is where, and whoever's followed" {
  set_time_limit(600s)

  // People have to squeeze between these to get off a jetty, and so brush both at once.
  stalls = [vec2(23.87, 40.9), vec2(28.13, 40.8)]
  var first = Trial(stalls_at(stalls), walkways_at(eight_walkways))
  var second = Trial(stalls_at(stalls.reversed()), walkways_at(eight_walkways.reversed()))
  while not first.is_over() {
    if first.world.ticks is 100 | 300 | 500 { second.follow(vec2(26, 43)) }
    first.tick()
    second.tick()
  }

  expect second.world.followed is not none
  expect second.is_over() and second.outcomes() == first.outcomes()
  expect second.world.walkers == first.world.walkers
}

data Passenger { goal: Exit, luck: F32, pace: F32, dislike: F32, has_umbrella: Bool }

// Those who land from each ferry and their spare seconds, in order. Two who land in the same tick
// do so from west to east.
fn landings(stalls: Market) -> List<List<(Passenger, F32)>> {
  var trial = Trial(stalls, Walkways()), ferries = List.filled(2, List<(Passenger, F32)>())
  while trial.world.crowd.landed < 1000 {
    expect not trial.is_over()
    trial.tick()
    var newcomers = List<Int>()
    for id, slot in trial.world.crowd.people {
      walker = trial.world.walkers[id]
      if slot is not none and walker.walked == 0 and walker.velocity == vec2(0, -1) {
        newcomers.push(id)
      }
    }

    for id in newcomers.sorted_by(id => trial.world.person(id).at.x) {
      (person, walker) = (trial.world.person(id), trial.world.walkers[id])
      passenger = Passenger {
        goal: person.goal,
        luck: walker.luck,
        pace: walker.pace,
        dislike: walker.dislike,
        has_umbrella: walker.has_umbrella,
      }

      ferries[person.at.x / 48_000].push((passenger, walker.spare_seconds(person)))
    }
  }

  ferries
}

test "the same people come off each ferry in the same order, even if a jetty is barred" {
  set_time_limit(600s)
  (usual, barred) = (landings(Market()), landings(stalls_at([vec2(15, 40.9), vec2(70, 40.9)])))
  for k in 0..2 {
    expect usual[k].size == 500
      and Set.of(usual[k].map(landing => landing.1.to_fixed(3))).size > 490
    expect usual[k].map(landing => landing.0) == barred[k].map(landing => landing.0)
    for place in 0..500 {
      expect (usual[k][place].1 - barred[k][place].1).abs() < 0.001
    }
  }

  expect usual[0].all(west => usual[1].all(east => west.0 != east.0))
}

// This keeps its own count, from the last sight of each person before they go.
test "a trial's figures are those of the people who left, each at their own gate" {
  set_time_limit(600s)
  var trial = Trial(stalls_at([vec2(22, 7.1)]), Walkways())
  var seen = List.filled(exit_count, Outcomes {}), aboard = trial.outcomes()
  while not trial.is_over() {
    (people, walkers) = (copy trial.world.crowd.people, copy trial.world.walkers)
    trial.tick()
    for id, slot in people {
      person = slot else continue
      if trial.world.crowd.people[id] is not none
          and trial.world.walkers[id].luck == walkers[id].luck {
        continue
      }

      var last = copy walkers[id]
      last.seconds_left -= world.tick_seconds
      last.weather(person, world.tick_seconds)
      edit gate = seen[Int(person.goal)]
      if last.seconds_left < 0 {
        gate.late += 1
      } else if last.soaking >= 0.25 {
        gate.wet += 1
      } else {
        gate.dry += 1
      }
    }
  }

  // The Old Town's lane is barred.
  seen[Int(Exit.old_town)].not_out = aboard[Int(Exit.old_town)].not_out
  expect trial.outcomes() == seen and headcounts(seen) == headcounts(aboard)
}

// ## Getting through

fn not_out_with(places: [Vec2]) -> List<Int> {
  var trial = Trial(stalls_at(places), Walkways())
  trial.finish().map(gate => gate.not_out)
}

const maze_at_the_buses = [
  vec2(89.1, 18.5), vec2(89.1, 22.1), vec2(89.1, 25), vec2(85.2, 18.1), vec2(85.4, 27.3),
  vec2(83, 22), vec2(81.2, 25.9), vec2(80.7, 19.4), vec2(77.4, 24.9),
]

const maze_at_the_old_town = [
  vec2(23.9, 7.1), vec2(34.4, 7.1), vec2(19.7, 8.8), vec2(15.8, 10.5), vec2(11.9, 8.7),
  vec2(21.5, 13.5), vec2(17.4, 15.6), vec2(13.7, 17.9), vec2(10.7, 14.6), vec2(9.5, 17.2),
  vec2(6.9, 15),
]

test "everyone finds a wide way that winds" {
  set_time_limit(600s)
  expect not_out_with(each(maze_at_the_buses[..], maze_at_the_old_town[..])) == [0, 0, 0, 0, 0]
}

test "everyone walks round a diagonal row of stalls" {
  set_time_limit(600s)
  shift = F32(each(0, 3)) / 10
  row = List.filled_by(11, k => vec2(12 + F32(k) * 3.8, 34 - F32(k) * 2.2) + shift)
  var trial = Trial(stalls_at(row), Walkways())
  expect trial.finish().all(gate => gate.not_out == 0)
    and trial.world.ticks < 240 * ticks_per_second
}

// The page's opening layout, with its last two stalls across the Station's lane. The gap and its
// middle are in centimeters.
fn trial_of_gap(gap: Int, middle: Int) -> Trial {
  var stalls = Market()
  stalls.move(4, vec2(F32(middle - gap / 2 - 190) / 100, 7.1))
  stalls.move(5, vec2(F32(middle + gap / 2 + 190) / 100, 7.1))
  expect stalls.counters[5].center.x - stalls.counters[4].center.x == 3800 + gap * 10
  Trial(stalls, Walkways())
}

fn Trial.lets_out(edit self, exit: Exit, people: Int) -> Bool {
  while not @is_over() and @world.crowd.exited[Int(exit)] < people { @tick() }
  @world.crowd.exited[Int(exit)] >= people
}

test "at least 240 file through a gap of 90 cm, wherever it lies" {
  set_time_limit(600s)
  var trial = trial_of_gap(90, 4750 + 10 * each(0..=10))
  expect trial.lets_out(:station, 240)
}

test "at least 150 file through a gap of 50 cm, wherever it lies" {
  set_time_limit(600s)
  var trial = trial_of_gap(50, each(4800, 4750, 4775, 4820, 4850))
  expect trial.lets_out(:station, 150)
}

test "the queue at a gap of 50 cm outlasts a trial" {
  set_time_limit(600s)
  var trial = trial_of_gap(50, 4800)
  gates = trial.finish()
  expect trial.world.ticks == 240 * ticks_per_second
  expect gates[Int(Exit.station)] == figures.narrow_gap_station
  expect outcomes.total(gates) == figures.narrow_gap_total
}

test "nobody gets through a gap of 40 cm, and they queue at the stalls" {
  set_time_limit(600s)
  var trial = trial_of_gap(40, 4800)
  expect trial.finish()[Int(Exit.station)] == Outcomes { not_out: 332 }
  queue =
    trial.world.crowd.people.filter_map(slot => slot).filter(person => person.goal == :station)
  expect queue.size == 332
    and queue.all(
      person => person.at.y > 6000 and (meters.point(person.at) - vec2(48, 7.1)).length() < 15
    )
}

test "those who are bound for other gates don't stay wedged in the queue at a barricade" {
  set_time_limit(600s)
  var trial = trial_of_gap(each(0, 40), 4800)
  expect trial.finish().map(gate => gate.not_out) == [0, 0, 332, 0, 0]
}

test "nobody slips between a stall's corner and a house's that are 42 cm apart" {
  set_time_limit(600s)
  var trial = Trial(stalls_at([vec2(21.3, 7.4)]), Walkways())
  expect trial.finish()[Int(Exit.old_town)] == Outcomes { not_out: 146 }
}
