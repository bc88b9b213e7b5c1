// The page: it finds a GPU, steps the world at a steady rate, and draws it on each frame.
import browser
import gpu
import graphics
import site
import ./controls
import ./keeping
import ./keys
import ./pace { Pace }
import ./picture/picture
import ./pointer
import ./session
import ./shelf_dialog
import ./toolbar
import ./waves

// Adding up the waves is most of a frame's work, and it's several times quicker as Wasm.
const config = site.Config { wasm: ["site/src/motion", "site/src/traps"] }

// Nothing else writes to the browser's storage, and only the shelf's dialog changes the shelf.
claim never uses Storage.set except [
  keeping.keep_bench,
  keeping.keep_ticks,
  keeping.shelve,
  keeping.rename,
  keeping.unshelve,
]

claim never uses keeping.shelve except [shelf_dialog.ShelfDialog]
claim never uses keeping.rename except [shelf_dialog.ShelfDialog]
claim never uses keeping.unshelve except [shelf_dialog.ShelfDialog]

var screen: HTMLCanvasElement? = none
var has_gpu: Bool? = none

// A browser may take its GPU away, as after a long sleep, and then have none for a while.
task find_gpu {
  loop {
    @has_gpu = await gpu.start()
    if @has_gpu == true {
      await gpu.lost()
      @has_gpu = none
    }

    await sleep(2s)
  }
}

task play {
  run while @has_gpu == true and @screen is some(canvas)

  var last_frame = await Window.next_frame(), pace = Pace()
  loop {
    now = await Window.next_frame()
    steps = pace.steps_after((now - last_frame) / 1000, session.world.rig)
    last_frame = now
    for steps_left in reverse 1..=steps {
      waves.step()
      session.step(steps_left)
    }

    graphics.resize_to_display(canvas)
    picture.draw(canvas)
  }
}

view Page() {
  <main id="page" class="dark" tabindex="-1" on.keydown={keys.press(event)}>
    <controls.Header/>
    <div class="stage">
      <canvas
        role="img"
        aria-label="A chamber in which tiny speakers hold rows of beads in midair, between glowing bands of sound."
        on.mount={@screen = element}
        on.pointerdown={pointer.press(event)}
        on.pointermove={pointer.move(event)}
        on.pointerup={pointer.release(event)}
        on.pointercancel={pointer.release(event)}
        on.pointerleave={pointer.leave(event)}
      ></canvas>
      if @has_gpu == false {
        <p class="alert">"This page needs a browser with WebGPU."</p>
      }
      <controls.Troubles/>
    </div>
    <toolbar.Toolbar/>
    <keys.Help/>
    <shelf_dialog.Shelf/>
  </main>
}
