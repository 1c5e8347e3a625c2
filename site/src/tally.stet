// The numbers that the page shows.
import ./life/ferry { Ferry }
import ./life/outcomes
import ./life/world { World }

// `exited` has a count for each exit, and `late` is how many of those missed their deadlines.
pub data Tally {
  landed: Int,
  present: Int,
  exited: List<Int>,
  late: Int,
  umbrellas: Int,
  guests: Int,
  ferries: List<Ferry>,
}

pub fn Tally.of(counted: World) -> Tally {
  // The page is given the crowd's own counts, and they add up.
  claim result.landed == counted.crowd.landed and result.exited == counted.crowd.exited
  claim result.landed == result.present + result.exited.sum()

  crowd = counted.crowd
  Tally {
    landed: crowd.landed,
    present: crowd.present(),
    exited: crowd.exited,
    late: outcomes.total(counted.leavers).late,
    umbrellas: crowd.people.count(person => person?.cover is some(:umbrella(_))),
    guests: crowd.people.count(person => person?.cover is some(:guest_of(_))),
    ferries: counted.ferries,
  }
}
