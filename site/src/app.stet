// The page: a canvas that fills the window.
import browser
import gpu
import graphics
import shading { vec2 }
import ./camera { Camera }
import ./draw/picture { Picture }

var screen: HTMLCanvasElement? = none
var has_gpu: Bool? = none

// A browser may take its GPU away, as after a long sleep, and then have none for a while.
task find_gpu {
  loop {
    @has_gpu = await gpu.start()
    if @has_gpu == true {
      await gpu.lost()
      @has_gpu = none
    }

    await sleep(2s)
  }
}

task play {
  run while @has_gpu == true and @screen is some(canvas)

  picture = Picture()
  var camera = Camera()
  loop {
    now = await Window.next_frame()
    graphics.resize_to_display(canvas)
    camera.resize(vec2(F32(canvas.client_width), F32(canvas.client_height)))
    picture.draw(canvas, camera.view(), F32(now / 1000.0))
  }
}

view Page() {
  <main class="dark">
    <canvas
      role="img"
      aria-label="A rainy waterfront square from above, where ferries unload crowds with bright umbrellas."
      on.mount={@screen = element}
    ></canvas>
    if @has_gpu == false {
      <p class="alert no-gpu" role="alert">"This page needs a browser with WebGPU."</p>
    }
  </main>
}
