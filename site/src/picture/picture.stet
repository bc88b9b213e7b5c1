// Draws the world, from back to front.
import browser
import graphics { Frame }
import shading { vec2 }
import ../chamber
import ../errands { Attempt }
import ../hand { Hand }
import ../show { Show }
import ../world { World }
import ./bands
import ./beadwork
import ./cursor
import ./hardware
import ./hoop
import ./marks

pub fn draw(canvas: HTMLCanvasElement, world: World, hand: Hand, show: Show?, attempt: Attempt?) {
  var overlay = cursor.outlines(world, hand)
  if show?.spout(world) is some(spout) { overlay += cursor.funnel(spout.at, spout.kind) }
  if attempt is some(trying) { overlay += hoop.outlines(trying) }

  var frame = Frame.new(canvas)
  pressures = bands.map_pressure(edit frame, world.rig)
  camera = chamber.camera(vec2(F32(frame.width), F32(frame.height)))
  pixel_size = camera.size.y / F32(frame.height)
  frame.render_to_screen(shading.black, (edit pass) => {
    pass.camera = camera
    bands.draw(edit pass, pressures, pixel_size)
    hardware.draw(edit pass, world.rig, pixel_size)
    marks.draw(edit pass, world.safe_traps().map(marks.of_safety), pixel_size)
    beadwork.draw(edit pass, world.beads.all, pixel_size)
    marks.draw(edit pass, overlay, pixel_size)
  })
}
