// The bar along the bottom of the window.
import icons { Icon }
import widgets/tooltips
import ./life/market { most_stalls }
import ./life/weather { most_showers }
import ./stage

pub view Controls() {
  live pause_label = if stage.is_paused { "Play" } else { "Pause" }

  <footer class="panel controls">
    <Slider label="Drizzle" level={stage.drizzle} most={100} on.slide={stage.set_drizzle(value)}/>
    <Slider
      label="Showers"
      level={stage.showers}
      most={most_showers}
      on.slide={stage.set_showers(value)}
    />
    <Slider
      label="Stalls"
      level={stage.stalls}
      most={most_stalls}
      on.slide={stage.set_stalls(value)}
    />
    <div class="buttons">
      <button
        class="ghost icon"
        aria-label={@pause_label}
        data-tip={@pause_label}
        on.click={stage.toggle_pause()}
      >
        <Icon name={if stage.is_paused { icons.play } else { icons.pause }}/>
      </button>
      <button
        class="ghost icon"
        aria-label="Fast forward"
        data-tip="Fast forward"
        aria-pressed={stage.is_fast}
        on.click={stage.toggle_speed()}
      >
        <Icon name={icons.fast_forward}/>
      </button>
    </div>
    <tooltips.Tooltips/>
  </footer>
}

view Slider(label: Str, level: Int, most: Int, on.slide: Int) {
  <label>
    {label}
    <input type="range" min="0" max={most} value={level} on.input={on.slide(value)}/>
  </label>
}
