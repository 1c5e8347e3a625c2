// The page: a canvas that fills the window, with the controls laid over it.
import browser
import site
import ./card { Card }
import ./controls { Controls }
import ./frames
import ./overlay
import ./pointer
import ./result_card { ResultCard }
import ./signs { Heading, Signs }
import ./trials

const config = site.Config { wasm: ["site/src/engine"] }

view Page() {
  <main
    class="dark"
    style.--heading-bottom="{overlay.below_heading?.top else 0}px"
    style.--controls-top="{overlay.below_heading?.bottom else 0}px"
    on.keydown={controls.press_key(event)}
  >
    <canvas
      role="application"
      tabindex="0"
      aria-label="A rainy waterfront square from above, where ferries unload crowds with bright umbrellas."
      on.mount={frames.show_on(element)}
      class.can-drag={pointer.is_over_prop}
      class.dragging={pointer.is_dragging}
      on.pointerdown={pointer.press(event)}
      on.pointermove={pointer.move(event)}
      on.pointerup={pointer.lift(event)}
      on.pointercancel={pointer.cancel(event)}
      on.wheel={pointer.turn_wheel(event)}
      on.keydown={pointer.press_key(event)}
      on.keyup={pointer.release_key(event)}
      on.blur={pointer.lose_focus()}
    ></canvas>
    <Signs/>
    <Heading/>
    <Card/>
    if frames.has_gpu == false {
      <p class="alert no-gpu" role="alert">"This page needs a browser with WebGPU."</p>
    } else {
      <Controls/>
      <Crosshair/>
      if trials.is_card_open and trials.latest is some(report) { <ResultCard report={report}/> }
    }
  </main>
}

view Crosshair() {
  if not pointer.is_using_keys { return }

  <div
    class="crosshair"
    class.holding={pointer.is_dragging}
    style.left="{pointer.crosshair.x * 100}%"
    style.top="{pointer.crosshair.y * 100}%"
  ></div>
  <p class="panel keys" role="status">
    if pointer.is_dragging {
      "The arrows carry it, faster with Shift. Space puts it down."
    } else if trials.is_running {
      "The arrows aim, faster with Shift. Enter follows someone. Nothing can be moved in a trial."
    } else {
      "The arrows aim, faster with Shift. Space picks up a cloud, a stall or a walkway. Enter follows someone."
    }
  </p>
}
