// The page: it finds a GPU, and then moves the game on and draws it at each frame.
import browser
import gpu
import graphics
import ./chart/chart { Chart }
import ./game
import ./viewport { Viewport }

var screen: HTMLCanvasElement? = none
var has_gpu: Bool? = none

// A browser may take its GPU away, as after a long sleep, and then have none for a while.
task find_gpu {
  loop {
    @has_gpu = await gpu.start()
    if @has_gpu == true {
      await gpu.lost()
      @has_gpu = none
    }

    await sleep(2s)
  }
}

task play {
  run while @has_gpu == true and @screen is some(canvas)

  var drawing = Chart(game.coast), last_frame = await Window.next_frame()
  loop {
    now = await Window.next_frame()

    // A hidden tab gets no frames, so the gap is limited.
    seconds = min((now - last_frame) / 1000.0, 0.25)
    last_frame = now
    (width, height) = Window.size()
    graphics.resize_to_display(canvas)
    game.pass_time(seconds)
    drawing.follow(game.coast, F32(seconds))
    drawing.draw(canvas, Viewport(F64(width), F64(height)).camera(), game.coast)
  }
}

view Page() {
  <main>
    <canvas role="img" aria-label="A chart of a tidal coast" on.mount={@screen = element}></canvas>
    if @has_gpu == false { <p role="alert">"This page needs WebGPU."</p> }
  </main>
}
