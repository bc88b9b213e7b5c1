// Draws the session's world, from back to front.
import browser
import graphics { Frame }
import shading { vec2 }
import ../chamber
import ../pointer
import ../session
import ../waves
import ./bands { Strobe }
import ./beadwork
import ./cursor
import ./hardware
import ./hoop
import ./marks { Outline }

pub fn draw(canvas: HTMLCanvasElement) {
  world = session.world
  strobe = Strobe { phase: world.phase, wave_share: waves.share }

  var frame = Frame.new(canvas)
  pressures = bands.map_pressure(edit frame, world.rig)
  camera = chamber.camera(vec2(F32(frame.width), F32(frame.height)))
  pixel_size = camera.size.y / F32(frame.height)
  frame.render_to_screen(shading.black, (edit pass) => {
    pass.camera = camera
    bands.draw(edit pass, pressures, strobe, pixel_size)
    hardware.draw(edit pass, world.rig, pixel_size)
    marks.draw(edit pass, marks.of_safety(world, session.hand), pixel_size)
    beadwork.draw(edit pass, world.beads.all, pixel_size)
    marks.draw(edit pass, overlay(), pixel_size)
  })
}

fn overlay() -> List<Outline> {
  var outlines = cursor.outlines(session.world, session.hand)
  if pointer.is_set_aside { outlines += cursor.keyed_ladder(session.world) }
  if session.show?.spout(session.world) is some(spout) {
    outlines += cursor.funnel(spout.at, spout.kind)
  }

  if session.attempt is some(attempt) { outlines += hoop.outlines(attempt) }
  outlines
}
