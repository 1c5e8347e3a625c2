// What the viewer has asked of the square. A var can't hold the engine, so a handler leaves its
// wish here until the next frame.
import shading { Vec2 }
import ./engine { Engine }
import ./life/market { StallCount }
import ./life/walkways { WalkwayCount }
import ./pointer
import ./props { Placed }
import ./stage
import ./trials

pub type Wish =
  | put_back_best
  | stalls(StallCount)
  | walkways(WalkwayCount)
  | carry(Placed)
  | turn(Size)

// Whom the viewer has just asked to follow.
pub type Choice = nobody | nearest_to(Vec2)

// A frame grants the kinds of wish in this order.
table rank(wish: Wish) -> Int {
  :put_back_best => 0
  :stalls(_)     => 1
  :walkways(_)   => 2
  :carry(_)      => 3
  :turn(_)       => 4
}

var waiting: List<Wish> = []
var choice: Choice? = none

// Turns add up. Of any other kind, only the latest counts.
pub fn ask(wish: Wish) {
  if wish is not :turn(_) { @waiting.retain(earlier => rank(earlier) != rank(wish)) }
  @waiting.push(wish)
}

pub fn follow(whom: Choice) { @choice = whom }

// The square takes no changes during a trial, so they go after one ends and before one starts.
pub fn pass_on(edit square: Engine) {
  trials.wind_up(edit square)
  square.set_weather(stage.showers, stage.drizzle)
  grant_waiting(edit square)
  trials.start_if_due(edit square)
  match @choice.take() {
    some(:nearest_to(at)) => square.follow(at)
    some(:nobody) => square.follow(none)
    none => {}
  }
}

fn grant_waiting(edit square: Engine) {
  // The best goes back first, and again after each wish that was made before it. So it undoes what
  // those did to its own stalls and walkways, and leaves what they did to anything else.
  if @waiting.find(:put_back_best) is some(last) {
    for wish in @waiting[..=last].sorted_by(rank) {
      grant(edit square, wish)
      square.put_back_best()
    }

    @waiting.remove_range(0, last + 1)
  }

  for wish in @waiting.sorted_by(rank) { grant(edit square, wish) }

  // What's still held is put in its place at every frame, or a shower would drift off.
  @waiting.retain(wish => wish is :carry(_) and pointer.is_dragging)
}

fn grant(edit square: Engine, wish: Wish) {
  match wish {
    :put_back_best => square.put_back_best()
    :stalls(count) => square.set_stalls(count)
    :walkways(count) => square.set_walkways(count)
    :carry(held) => square.place(held)
    :turn(which) => square.turn_walkway(which)
  }
}
