// The words that are laid over the picture: the heading, its counts, and a sign on each gate and
// ferry.
import shading { Vec2, vec2 }
import ./life/trial
import ./meters
import ./overlay
import ./rules/plan { Exit }
import ./stage

pub view Heading() {
  <header>
    <h1>"Umbrellas off the Ferry"</h1>
    if stage.progress is some(progress) {
      <p class="progress" role="timer">
        "Trial "
        <b>{on_the_clock(progress.seconds)}</b>
        " of {on_the_clock(trial.longest_seconds)}, with "
        <b>{progress.score.with_commas()}</b>" dry so far"
      </p>
    } else {
      <p>"Drag a cloud, stall or walkway. Tap someone to follow them."</p>
    }
    if stage.tally is some(tally) {
      <dl>
        <Count label="landed" number={tally.landed}/>
        <Count label="in the square" number={tally.present}/>
        <Count label="gone" number={tally.exited.sum()}/>
        <Count label="of them late" number={tally.late}/>
        <Count label="umbrellas up" number={tally.umbrellas}/>
        <Count label="guests" number={tally.guests}/>
      </dl>
    }
  </header>
}

fn on_the_clock(seconds: Int) -> Text { "{seconds / 60}:{(seconds % 60).zero_pad(2)}" }

view Count(label: Str, number: Int) {
  <div><dt>{label}</dt><dd>{number.with_commas()}</dd></div>
}

pub view Signs() {
  tally = stage.tally else return

  for exit in Exit.all {
    <Sign
      at={meters.point(exit.gate()).max(vec2(0, 1.5))}
      name={exit.title}
      detail={tally.exited[Int(exit)].with_commas()}
    />
  }

  for boat in tally.ferries key boat.berth {
    <Sign
      class="afloat"
      at={boat.center() + vec2(0, 4)}
      name={boat.berth.ferry_name}
      detail="{boat.aboard.with_commas()} aboard"
    />
  }
}

view Sign(at: Vec2, name: Str, detail: Str, ...p) {
  live pixel = stage.camera.pixel_of(at)

  <p
    class="sign"
    class.in-view={
      0 <= @pixel.x <= stage.camera.window.x and 0 <= @pixel.y <= stage.camera.window.y
    }
    style.--x="{@pixel.x}px"
    style.top="{in_sight(@pixel.y)}px"
    ...
  >
    <b>{name}</b>" {detail}"
  </p>
}

// A sign whose place is behind the heading or the controls steps out from under them.
fn in_sight(row: F32) -> F32 {
  band = overlay.below_heading else return row
  if not (0 <= row <= stage.camera.window.y) { return row }
  min(max(row, band.top + 4), band.bottom - 14)
}
