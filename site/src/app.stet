// The page: it keeps the world moving, and draws it on each frame.
import browser
import gpu
import graphics
import shading { vec2 }
import ./world { World }

var screen: HTMLCanvasElement? = none
var has_gpu: Bool? = none

// A browser may take its GPU away, as after a long sleep, and then have none for a while.
task find_gpu {
  loop {
    @has_gpu = await gpu.start()
    if @has_gpu == true {
      await gpu.lost()
      @has_gpu = none
    }

    await sleep(2s)
  }
}

// Nothing of the forest is kept on the GPU, so it only waits while that's away.
task play {
  run while @screen is some(canvas)

  var world = World(1), last_frame = await Window.next_frame()
  loop {
    now = await Window.next_frame()

    // A hidden tab gets no frames, so the gap is limited.
    seconds = F32(min(now - last_frame, 100.0) / 1000.0)
    last_frame = now
    if @has_gpu != true { continue }

    graphics.resize_to_display(canvas, most_pixels: 3_000_000)
    world.camera.resize(vec2(F32(canvas.client_width), F32(canvas.client_height)))
    world.advance(seconds)
    world.draw(canvas)
  }
}

view Page() {
  <main>
    <canvas role="img" aria-label="A spruce forest at dusk." on.mount={@screen = element}></canvas>
    if @has_gpu == false { <p role="alert">"This page needs WebGPU."</p> }
  </main>
}
