// The bar along the bottom of the window.
import icons { Icon }
import widgets/tooltips
import ./stage

pub view Controls() {
  live pause_label = if stage.is_paused { "Play" } else { "Pause" }

  <footer class="panel controls">
    <div class="buttons">
      <button
        class="ghost icon"
        aria-label={@pause_label}
        data-tip={@pause_label}
        on.click={stage.toggle_pause()}
      >
        <Icon name={if stage.is_paused { icons.play } else { icons.pause }}/>
      </button>
      <button
        class="ghost icon"
        aria-label="Fast forward"
        data-tip="Fast forward"
        aria-pressed={stage.is_fast}
        on.click={stage.toggle_speed()}
      >
        <Icon name={icons.fast_forward}/>
      </button>
    </div>
    <tooltips.Tooltips/>
  </footer>
}
