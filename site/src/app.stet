// The page, which draws the garden on each frame.
import browser
import gpu
import graphics
import shading { vec2 }
import ./art/scene { Scene }
import ./ui/camera { Camera }
import ./ui/game

var screen: HTMLCanvasElement? = none
var has_gpu: Bool? = none

// A browser may take its GPU away, as after a long sleep, and then have none for a while.
task find_gpu {
  loop {
    @has_gpu = await gpu.start()
    if @has_gpu == true {
      await gpu.lost()
      @has_gpu = none
    }

    await sleep(2s)
  }
}

task play {
  run while @has_gpu == true and @screen is some(canvas)

  scene = Scene()
  var camera = Camera(), last_frame = await Window.next_frame()
  loop {
    now = await Window.next_frame()
    game.advance((now - last_frame) / 1000.0)
    last_frame = now
    graphics.resize_to_display(canvas)
    camera.resize(vec2(F32(canvas.client_width), F32(canvas.client_height)))
    scene.draw(canvas, camera.shown(), game.world)
  }
}

view Page() {
  <main>
    <canvas
      id="garden"
      role="img"
      aria-label="A palace garden"
      on.mount={@screen = element}
    ></canvas>
    if @has_gpu == false { <p>"This page needs a browser that has WebGPU."</p> }
  </main>
}
