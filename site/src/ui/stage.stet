// The canvas that shows the garden. It moves the world on and draws it at each frame.
import browser
import gpu
import graphics
import shading { vec2 }
import extra/zoomable/buttons
import ../art/figure { Figure }
import ../art/scene { Scene }
import ../art/spotlight
import ./camera { most_zoom }
import ./crosshair { Crosshair }
import ./game
import ./inspector
import ./labels { Labels }
import ./pointer
import ./saving

var screen: HTMLCanvasElement? = none
pub var has_gpu: Bool? = none

// A browser may take its GPU away, as after a long sleep, and then have none for a while.
task find_gpu {
  loop {
    @has_gpu = await gpu.start()
    if @has_gpu == true {
      await gpu.lost()
      @has_gpu = none
    }

    await sleep(2s)
  }
}

task play {
  run while @has_gpu == true and @screen is some(canvas)

  scene = Scene()
  var last_frame = await Window.next_frame()
  loop {
    now = await Window.next_frame()
    arrivals = game.advance((now - last_frame) / 1000.0)
    saving.receive(arrivals)
    last_frame = now
    graphics.resize_to_display(canvas)
    pointer.resize(vec2(F32(canvas.client_width), F32(canvas.client_height)))
    scene.draw(canvas, pointer.camera.shown(), game.world, game.watched)
    draw_portrait()
  }
}

fn draw_portrait() {
  canvas = inspector.portrait else return
  graphics.resize_to_display(canvas)
  spotlight.draw_portrait(canvas, Figure.in_seat(game.world, game.watched))
}

pub view Stage() {
  <div class="stage">
    <canvas
      id="garden"
      role="application"
      tabindex="0"
      aria-label="A palace garden, where griffins trail gold and red ribbons between dishes of seed and meat"
      on.mount={@screen = element}
      on.pointerdown={pointer.press(event)}
      on.pointermove={pointer.move(event)}
      on.pointerup={pointer.lift(event)}
      on.pointercancel={pointer.cancel(event)}
      on.pointerleave={pointer.leave()}
      on.wheel.prevent={pointer.turn_wheel(event)}
      on.keydown={crosshair.press(event)}
    ></canvas>
    <Crosshair/>
    <Labels/>
    <buttons.Buttons
      can_zoom_in={pointer.camera.zoom() < most_zoom}
      can_zoom_out={pointer.camera.zoom() > 1}
      on.zoom={pointer.zoom_by(value)}
    />
    if @has_gpu == false { <p>"This page needs a browser that has WebGPU."</p> }
  </div>
}
