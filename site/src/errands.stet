// Small puzzles. Each sets up the chamber, and asks for some beads to be held inside a hoop.
import json { Json }
import shading { Vec2, vec2 }
import ./ladders { Ladder }
import ./layouts { Layout }
import ./material { Material }
import ./rig { Reflector }
import ./world { World, steps_per_second }

pub const hoop_radius: F32 = 8

// Beads that only fall through the hoop don't count.
const steps_to_hold = steps_per_second

pub table Errand | title: Str       | layout: Layout | cargo: Material | wanted: Int {
  first          | "First delivery" | :banks         | :wood           | 4
  steady         | "A steady hand"  | :banks         | :glass          | 4
  lift           | "The lift"       | :echo          | :glass          | 4
  wall           | "Over the wall"  | :banks         | :glass          | 3
  reach          | "Out of reach"   | :bowls         | :glass          | 3
}

pub table advice(errand: Errand) -> Str {
  :first  => "Drag a row of wooden beads into the hoop."
  :steady => "Glass is heavy. Take all of it across, gently."
  :lift   => "An echo's quiet lines are fixed to its plate, so move the plate."
  :wall   => "The wall scatters the sound. Find a way past it."
  :reach  => "The bowls can't hold glass out there. Draw more speakers."
}

// Where the one ladder starts, and where the hoop is.
table route(errand: Errand) -> (Vec2, Vec2) {
  :first  => (vec2(-30, 4), vec2(30, -12))
  :steady => (vec2(52, 6), vec2(-60, -10))
  :lift   => (vec2(-24, 11), vec2(16, -14))
  :wall   => (vec2(-50, 14), vec2(50, 14))
  :reach  => (vec2(0, 0), vec2(76, 0))
}

pub fn Errand.hoop(self) -> Vec2 { route(self).1 }

pub fn Errand.next(self) -> Errand? { Errand.all.get(Int(self) + 1) }

pub fn Errand.set_up(self) -> World {
  var rig = @layout.rig()
  if self == :wall {
    rig.reflectors.push(Reflector { from: vec2(0, 2), to: vec2(0, 38) })
  }

  var world = World.of(rig, [Ladder { at: route(self).0 }])
  world.stock()
  world
}

// `steps_held` goes on counting once the errand is done, which times the celebration.
pub type Attempt {
  pub readonly errand: Errand,
  pub readonly in_hoop: Int = 0,
  pub readonly steps_held: Int = 0,
}

pub Attempt is Json

pub fn Attempt.new(errand: Errand) -> Attempt { Attempt { errand } }

pub fn Attempt.step(edit self, world: World) {
  @in_hoop = world.beads.all.count(bead => {
    is_inside = (bead.at - @errand.hoop()).length() < hoop_radius
    is_inside and bead.material == @errand.cargo and not bead.is_fallen
  })

  @steps_held = if @is_done() or @in_hoop >= @errand.wanted { @steps_held + 1 } else { 0 }
}

// This reaches 1.0 as the errand is done, and keeps growing.
pub fn Attempt.progress(self) -> F32 { F32(@steps_held) / steps_to_hold }

pub fn Attempt.is_done(self) -> Bool { @steps_held >= steps_to_hold }

pub fn Attempt.is_lost(self, world: World) -> Bool {
  afloat = world.beads.all.count(bead => bead.material == @errand.cargo and not bead.is_fallen)
  afloat < @errand.wanted and not @is_done()
}
