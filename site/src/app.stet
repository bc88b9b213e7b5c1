// The page: it finds a GPU, and draws the world on each frame.
import browser
import gpu
import graphics
import ./controls
import ./picture/picture { Picture }
import ./session

var screen: HTMLCanvasElement? = none
var has_gpu: Bool? = none

// A browser may take its GPU away, as after a long sleep, and then have none for a while.
task find_gpu {
  loop {
    @has_gpu = await gpu.start()
    if @has_gpu == true {
      await gpu.lost()
      @has_gpu = none
    }

    await sleep(2s)
  }
}

task play {
  run while @has_gpu == true and @screen is some(canvas)

  var painter = Picture()
  loop {
    _ = await Window.next_frame()
    graphics.resize_to_display(canvas)
    painter.draw(canvas, session.world)
  }
}

view Page() {
  <main class="dark">
    <controls.Header/>
    <div class="stage">
      <canvas
        role="img"
        aria-label="A chamber in which tiny speakers hold rows of beads in midair, between glowing bands of sound."
        on.mount={@screen = element}
      ></canvas>
      if @has_gpu == false {
        <p class="alert">"This page needs a browser with WebGPU."</p>
      }
    </div>
  </main>
}
