// Draws the world, from back to front.
import browser
import graphics { Frame }
import shading { vec2 }
import ../chamber
import ../hand { Hand }
import ../show { Spout }
import ../world { World }
import ./bands
import ./beadwork
import ./cursor
import ./hardware
import ./marks

pub fn draw(canvas: HTMLCanvasElement, world: World, hand: Hand, spout: Spout?) {
  var frame = Frame.new(canvas)
  pressures = bands.map_pressure(edit frame, world.rig)
  camera = chamber.camera(vec2(F32(frame.width), F32(frame.height)))
  pixel_size = camera.size.y / F32(frame.height)
  frame.render_to_screen(shading.black, (edit pass) => {
    pass.camera = camera
    bands.draw(edit pass, pressures, pixel_size)
    hardware.draw(edit pass, world.rig, pixel_size)
    marks.draw(edit pass, world.safe_traps().map(marks.of_safety), pixel_size)
    beadwork.draw(edit pass, world.beads.all, pixel_size)
    marks.draw(edit pass, cursor.outlines(world, hand), pixel_size)
    if spout is some(pouring) {
      marks.draw(edit pass, cursor.funnel(pouring.at, pouring.kind), pixel_size)
    }
  })
}
