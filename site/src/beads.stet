// The beads, and the count of them. Other modules can't write these fields, so however they move
// the beads about, none is lost or counted twice.
import json { Json }
import shading { Vec2 }
import ./material { Material }

// The most beads that the chamber holds at once.
pub const capacity = 400

// `has_static` is part of how a bead moves, and `is_fallen` is only how it's counted.
pub data Bead {
  material: Material,
  at: Vec2,
  velocity: Vec2,
  has_static: Bool = true,
  is_fallen: Bool = false,
}

// `all` has the beads in the chamber, oldest first. `drained` counts the fallen beads that have
// left it to make room for more.
pub type Beads {
  pub readonly all: List<Bead> = [],
  pub readonly poured: Int = 0,
  pub readonly floating: Int = 0,
  pub readonly fallen: Int = 0,
  drained: Int = 0,
}
  claim @floating + @fallen == @poured
  // The counts are those of the beads themselves.
  claim @floating == @all.count(bead => not bead.is_fallen)
  claim @fallen == @all.count(bead => bead.is_fallen) + @drained
  claim @drained >= 0 and @all.size <= capacity
  claim every method except [pour] { @are_same_as(old self) }

pub Beads is Json

// Whether these are the same beads, wherever they've got to and however they're counted.
pub spec fn Beads.are_same_as(self, other: Beads) -> Bool {
  @poured == other.poured and have_same_materials(@all, other.all)
}

pub spec fn have_same_materials(these: [Bead], those: [Bead]) -> Bool {
  these.size == those.size and every k, bead in these { bead.material == those[k].material }
}

pub fn Beads.new() -> Beads {
  claim result.poured == 0

  Beads {}
}

// Adds a floating bead. A full chamber first drains its oldest fallen bead, and if it has none,
// nothing is poured.
pub fn Beads.pour(edit self, material: Material, at: Vec2, velocity: Vec2) {
  claim @poured == old @poured + (if old @floating < capacity { 1 } else { 0 })

  // The others stay just as they were, but for the oldest fallen one if its room is needed.
  spec added = Bead { material, at, velocity }
  spec oldest_fallen = (old @all).find_where(bead => bead.is_fallen)
  claim if old @all.size < capacity {
    identical(@all, old @all + [added])
  } else if oldest_fallen is some(gone) {
    identical(@all, (old @all)[..gone] + (old @all)[gone + 1..] + [added])
  } else {
    identical(self, old self)
  }

  // Making room never costs a floating bead, or changes one.
  spec afloat = (old @all).filter(bead => not bead.is_fallen)
  claim @fallen == old @fallen
  claim identical(
    @all.filter(bead => not bead.is_fallen),
    if old @floating < capacity { afloat + [added] } else { afloat },
  )

  if @all.size == capacity {
    oldest = @all.find_where(bead => bead.is_fallen) else return
    _ = @all.remove(oldest)
    @drained += 1
  }

  @all.push(Bead { material, at, velocity })
  @poured += 1
  @floating += 1
}

// Records what has become of one bead. It may have landed, or been lifted again.
pub fn Beads.update(edit self, index: Int, bead: Bead) {
  require 0 <= index < @all.size
  proved require bead.material == @all[index].material
  claim @poured == old @poured and @all.size == old @all.size
  claim every k, now in @all {
    identical(now, if k == index { bead } else { (old @all)[k] })
  }

  if bead.is_fallen != @all[index].is_fallen {
    landed = if bead.is_fallen { 1 } else { -1 }
    @fallen += landed
    @floating -= landed
  }

  @all[index] = bead
}
