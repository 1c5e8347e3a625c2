// What the page tells of the one person whom the viewer is following.
import shading { Vec2 }
import ./life/manners
import ./life/walker { Walker }
import ./life/world { World }
import ./meters
import ./rules/crowd { Person }
import ./rules/plan { Exit }

pub table Doing | words: Str {
  hosting       | "Sharing their umbrella with a stranger"
  sheltered     | "Dry under their own umbrella"
  tucked_in     | "Tucked in under a stranger's umbrella"
  chasing       | "Making for a stranger's umbrella"
  waiting       | "Waiting for the rain to ease"
  running       | "Running for it"
  out_of_rain   | "Out of the rain for now"
  squeezed      | "No room to open their umbrella"
  unbothered    | "Carrying their umbrella furled"
  detouring     | "Taking the driest way"
  braving       | "Walking through the rain"
  arrived       | "Arrived"
}

pub data Portrait {
  at: Vec2,
  goal: Exit,
  doing: Doing,
  seconds_left: Int,
  dislike: F32,
  soaking: F32,
}

pub fn Portrait.of(seen: World) -> Portrait? {
  match try seen.followed {
    :crossing(id) => paint(seen.person(id), seen.walkers[id])
    :gone(person, walker) => Portrait { ..paint(person, walker), doing: :arrived }
  }
}

fn paint(person: Person, walker: Walker) -> Portrait {
  Portrait {
    at: meters.point(person.at),
    goal: person.goal,
    doing: doing_of(person, walker),
    seconds_left: walker.seconds_left.floor().to_int_clamped(),
    dislike: walker.dislike,
    soaking: walker.soaking,
  }
}

fn doing_of(person: Person, walker: Walker) -> Doing {
  match person.cover {
    :umbrella(some(_)) => :hosting
    :umbrella(none) => :sheltered
    :guest_of(_) => :tucked_in
    :bare if walker.host is not none => :chasing
    :bare if walker.is_waiting => :waiting
    :bare if walker.hurry(person) > 0.5 => :running
    :bare if walker.rain == 0 => :out_of_rain
    :bare if manners.wants_umbrella_up(person, Walker { ..walker, press: 0 }) => :squeezed
    :bare if walker.has_umbrella => :unbothered
    :bare if manners.way_for(person, walker) == :dry => :detouring
    :bare => :braving
  }
}

pub fn Portrait.deadline(self) -> Text {
  if @seconds_left < 0 { return "{-@seconds_left} s late" }
  if @doing == :arrived { "{@seconds_left} s early" } else { "in {@seconds_left} s" }
}
