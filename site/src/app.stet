// The page: a canvas that fills the window.
import browser
import gpu
import graphics
import shading { vec2 }
import site
import ./engine
import ./life/world { ticks_per_second }
import ./camera { Camera }
import ./draw/picture { Picture }

const config = site.Config { wasm: ["site/src/engine"] }

var screen: HTMLCanvasElement? = none
var has_gpu: Bool? = none

// A browser may take its GPU away, as after a long sleep, and then have none for a while.
task find_gpu {
  loop {
    @has_gpu = await gpu.start()
    if @has_gpu == true {
      await gpu.lost()
      @has_gpu = none
    }

    await sleep(2s)
  }
}

task play {
  run while @has_gpu == true and @screen is some(canvas)

  picture = Picture()
  var camera = Camera(), square = engine.start()
  var last_frame = await Window.next_frame(), ticks_due = 0.0
  loop {
    now = await Window.next_frame()

    // A hidden tab gets no frames, so the gap is limited.
    ticks_due += min(now - last_frame, 100.0) / 1000.0 * F64(ticks_per_second)
    last_frame = now
    square.advance(ticks_due.floor().to_int_clamped(0, 100))
    ticks_due -= ticks_due.floor()
    graphics.resize_to_display(canvas)
    camera.resize(vec2(F32(canvas.client_width), F32(canvas.client_height)))
    picture.draw(canvas, camera.view(), square.scene())
  }
}

view Page() {
  <main class="dark">
    <canvas
      role="img"
      aria-label="A rainy waterfront square from above, where ferries unload crowds with bright umbrellas."
      on.mount={@screen = element}
    ></canvas>
    if @has_gpu == false {
      <p class="alert no-gpu" role="alert">"This page needs a browser with WebGPU."</p>
    }
  </main>
}
