// A bench is all that Undo, the shelf or a later visit brings back. The browser keeps it as text,
// which anything may have happened to by the time that it's read.
import json { Json }
import math { tau }
import shading { Vec2 }
import ./arranging { most_reflectors, most_speakers }
import ./beads { Bead }
import ./chamber { is_in_air }
import ./errands { Attempt }
import ./gliding
import ./ladders { Ladder, most_ladders }
import ./layouts { Layout }
import ./rig { Reflector, Rig }
import ./world { World }

// In millimeters a second. Nothing makes a bead this fast, and a faster one could jump a wall.
const impossible_speed: F32 = 10_000

// No count gets this far, and one that began near the largest Int would overflow.
const impossible_count = 1_000_000_000_000_000

pub data Bench { layout: Layout, world: World, attempt: Attempt? = none }
pub Bench is Json { is_saved = true }

// This is none for a bench that couldn't be read back, so that it never replaces one that can.
pub fn Bench.written(self) -> Text? {
  claim (result is not none) == @is_possible()
  claim if result is some(text) { identical(Bench.read(text), some(self)) }

  if @is_possible() { json.encode(self) } else { none }
}

// The types' own rules refuse a timing of 32, a sixth ladder, a 401st bead and counts that are out.
pub fn Bench.read(text: Str) -> Bench? {
  claim if result is some(opened) {
    spec counts = opened.world.beads
    counts.floating + counts.fallen == counts.poured
      and counts.all.size <= 400
      and opened.world.ladders.size <= 5
      and opened.world.rig.speakers.size <= 72
      and opened.world.rig.reflectors.size <= 3
      and (every speaker in opened.world.rig.speakers { speaker.step <= 31 })
      and (every bead in counts.all { bead.at.x.abs() <= 90 and -51 <= bead.at.y <= 59 })
  }

  found = json.decode_saved<Bench>(text) catch _ { return none }

  // A field that has gone missing would otherwise take its default.
  is_whole = count_fields(json.encode(found)) == count_fields(text)
  if is_whole and found.is_possible() { found } else { none }
}

fn count_fields(text: Str) -> Int { text.bytes.count(byte => byte == ':') }

// Whether play could have led to this, as far as the motion and the picture depend on it.
fn Bench.is_possible(self) -> Bool {
  (timed_rig, timed_ladders) = @world.timed
  are_possible_parts(@world.rig, @world.ladders)
    and are_possible_parts(timed_rig, timed_ladders)
    and @world.beads.all.all(is_possible_bead)
    and @world.beads.poured < impossible_count
    and 0 <= @world.phase <= tau
    and (@attempt.map(attempt => is_possible_attempt(attempt, @layout)) else true)
}

fn are_possible_parts(rig: Rig, ladders: [Ladder]) -> Bool {
  rig.speakers.size <= most_speakers
    and rig.reflectors.size <= most_reflectors
    and ladders.size <= most_ladders
    and ladders.all(is_possible_ladder)
    and rig.speakers.all(speaker => is_in_air(speaker.at) and is_direction(speaker.facing))
    and rig.reflectors.all(is_possible_plate)
}

fn is_possible_plate(plate: Reflector) -> Bool {
  [plate, gliding.arrived(plate)].all(
    it => is_in_air(it.from) and is_in_air(it.to) and it.length() > 1
  )
}

fn is_possible_ladder(ladder: Ladder) -> Bool {
  is_in_air(ladder.at) and is_in_air(ladder.goal else ladder.at) and is_direction(ladder.axis)
}

fn is_possible_bead(bead: Bead) -> Bool {
  chamber.is_inside(bead.at) and bead.velocity.length() < impossible_speed
}

fn is_possible_attempt(attempt: Attempt, layout: Layout) -> Bool {
  attempt.errand.layout == layout
    and 0 <= attempt.in_hoop <= beads.capacity
    and 0 <= attempt.steps_held < impossible_count
}

fn is_direction(vector: Vec2) -> Bool { vector.length().is_near(1, 0.01) }
