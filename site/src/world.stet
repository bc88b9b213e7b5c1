// Everything in the chamber, and how it changes. Nothing here needs a GPU or a page.
import ./layouts { Layout }
import ./rig { Rig }
import ./steering { Focus }

pub type World { pub rig: Rig, pub foci: List<Focus> }

pub fn World.new(layout: Layout) -> World {
  var world = World { rig: layout.rig(), foci: layout.foci() }
  steering.retime(edit world.rig, world.foci)
  world
}
