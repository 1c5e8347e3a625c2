// The bar along the bottom of the window.
import icons { Icon }
import widgets/shortcuts
import widgets/tooltips
import ./life/market { most_stalls }
import ./life/walkways { most_walkways }
import ./life/weather { most_showers }
import ./stage

table Command  | label: Str     | keys: Str {
  play         | "Play"         | "p"
  pause        | "Pause"        | "p"
  fast_forward | "Fast forward" | "f"
  zoom_out     | "Zoom out"     | "x"
  zoom_in      | "Zoom in"      | "z"
  turn         | "Turn walkway" | "r"
}

var listener = shortcuts.Listener()
live play_or_pause: Command = if stage.is_paused { :play } else { :pause }

pub fn press_key(event: KeyEvent) {
  commands = Command.all.map(id => shortcuts.Command { id, label: id.label, keys: id.keys })
  if @listener.press(event, commands) is some(command) { run(command) }
}

fn run(command: Command) {
  match command {
    :play | :pause => stage.toggle_pause()
    :fast_forward => stage.toggle_speed()
    :zoom_out => stage.zoom_by(0.5)
    :zoom_in => stage.zoom_by(2)
    :turn => stage.turn_walkway()
  }
}

pub view Controls() {
  <footer class="panel controls">
    if stage.chosen_walkway is not none {
      <p class="hint">
        <Icon name={icons.rotate_cw_square}/>
        <span class="sr-only">"Turn walkway"</span>
        " or R turns the yellow walkway. Touch another to choose it."
      </p>
    }
    <Slider label="Drizzle" level={stage.drizzle} most={100} on.slide={stage.set_drizzle(value)}/>
    <Slider
      label="Showers"
      level={stage.showers}
      most={most_showers}
      on.slide={stage.set_showers(value)}
    />
    <Slider
      label="Stalls"
      level={stage.stalls}
      most={most_stalls}
      on.slide={stage.set_stalls(value)}
    />
    <Slider
      label="Walkways"
      level={stage.walkway_count}
      most={most_walkways}
      on.slide={stage.set_walkways(value)}
    />
    <div class="buttons">
      <Button command={:turn} disabled={stage.chosen_walkway is none}>
        <Icon name={icons.rotate_cw_square}/>
      </Button>
      <Button command={@play_or_pause}>
        <Icon name={if stage.is_paused { icons.play } else { icons.pause }}/>
      </Button>
      <Button command={:fast_forward} aria-pressed={stage.is_fast}>
        <Icon name={icons.fast_forward}/>
      </Button>
      <Button command={:zoom_out}><Icon name={icons.zoom_out}/></Button>
      <Button command={:zoom_in}><Icon name={icons.zoom_in}/></Button>
    </div>
    <tooltips.Tooltips/>
  </footer>
}

view Slider(label: Str, level: Int, most: Int, on.slide: Int) {
  <label>
    {label}
    <input type="range" min="0" max={most} value={level} on.input={on.slide(value)}/>
  </label>
}

view Button(command: Command, children: view(), ...button) {
  <button
    class="ghost icon"
    aria-label={command.label}
    data-tip={command.label}
    data-tip-keys={command.keys.upper_ascii()}
    on.click={run(command)}
    ...
  >
    children()
  </button>
}
