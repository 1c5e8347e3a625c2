// The bar along the bottom of the window.
import icons { Icon }
import widgets/shortcuts
import widgets/tooltips
import ./life/market { most_stalls }
import ./life/trial
import ./life/walkways { most_walkways }
import ./life/weather { most_showers }
import ./pointer
import ./stage
import ./trials

table Command  | label: Str     | keys: Str {
  play         | "Play"         | "p"
  pause        | "Pause"        | "p"
  fast_forward | "Fast forward" | "f"
  zoom_out     | "Zoom out"     | "x"
  zoom_in      | "Zoom in"      | "z"
  turn         | "Turn walkway" | "r"
}

var listener = shortcuts.Listener()
live play_or_pause: Command = if stage.is_paused { :play } else { :pause }

pub fn press_key(event: KeyEvent) {
  commands = Command.all.map(id => shortcuts.Command { id, label: id.label, keys: id.keys })
  if @listener.press(event, commands) is some(command) { run(command) }
}

fn run(command: Command) {
  match command {
    :play | :pause => stage.toggle_pause()
    :fast_forward => stage.toggle_speed()
    :zoom_out => stage.zoom_by(0.5)
    :zoom_in => stage.zoom_by(2)
    :turn => stage.turn_walkway()
  }
}

pub view Controls() {
  <footer class="panel controls">
    if stage.chosen_walkway is not none {
      <p class="hint">
        <Icon name={icons.rotate_cw_square}/>
        <span class="sr-only">"Turn walkway"</span>
        " or R turns the yellow walkway. Touch another to choose it."
      </p>
    }
    <Slider
      label="Drizzle"
      level={if trials.is_running { trial.drizzle } else { stage.drizzle }}
      most={100}
      on.slide={stage.set_drizzle(value)}
    />
    <Slider
      label="Showers"
      level={if trials.is_running { trial.showers } else { stage.showers }}
      most={most_showers}
      on.slide={stage.set_showers(value)}
    />
    <Slider
      label="Stalls"
      level={stage.stalls}
      most={most_stalls}
      on.slide={stage.set_stalls(value)}
    />
    <Slider
      label="Walkways"
      level={stage.walkway_count}
      most={most_walkways}
      on.slide={stage.set_walkways(value)}
    />
    <div class="buttons">
      <Button command={:turn} disabled={stage.chosen_walkway is none}>
        <Icon name={icons.rotate_cw_square}/>
      </Button>
      <Button command={@play_or_pause}>
        <Icon name={if stage.is_paused { icons.play } else { icons.pause }}/>
      </Button>
      <Button command={:fast_forward} aria-pressed={stage.is_fast}>
        <Icon name={icons.fast_forward}/>
      </Button>
      <Button command={:zoom_out}><Icon name={icons.zoom_out}/></Button>
      <Button command={:zoom_in}><Icon name={icons.zoom_in}/></Button>
    </div>
    <TrialButtons/>
    <tooltips.Tooltips/>
  </footer>
}

view TrialButtons() {
  // Another finger may still be holding something.
  fn run_trial() {
    pointer.let_go()
    trials.run()
  }

  <div class="buttons trial" tabindex="-1">
    if trials.is_running {
      <button
        class="small"
        autofocus
        aria-pressed={trials.mode == :skipping}
        on.click={trials.skip()}
      >
        "Skip"
      </button>
      <button class="small" on.click={trials.stop()}>"Stop"</button>
    } else {
      <button class="primary small" on.click={run_trial()}>"Run a trial"</button>
    }
    <button
      id="last-result"
      class="ghost icon"
      aria-label="Last result"
      data-tip="Last result"
      aria-expanded={trials.is_card_open}
      disabled={trials.latest is none}
      on.click={trials.show_card(not trials.is_card_open)}
    >
      <Icon name={icons.clipboard_list}/>
    </button>
  </div>
}

view Slider(label: Str, level: Int, most: Int, on.slide: Int) {
  <label>
    {label}
    <input
      type="range"
      min="0"
      max={most}
      value={level}
      disabled={trials.is_running}
      on.input={on.slide(value)}
    />
  </label>
}

view Button(command: Command, children: view(), ...button) {
  <button
    class="ghost icon"
    aria-label={command.label}
    data-tip={command.label}
    data-tip-keys={command.keys.upper_ascii()}
    on.click={run(command)}
    ...
  >
    children()
  </button>
}
