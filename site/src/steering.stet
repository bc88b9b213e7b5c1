// Works out the timings that put quiet spots where they're wanted.
import shading { Vec2, direction, ln }
import ./ladders { Ladder }
import ./rig { Reflector, Rig, Speaker }
import ./sound
import ./timing { Step }

const most_rounds = 8

// What reaches one ladder, from one speaker or from all of them.
data Arrival { pressure: Vec2 = Vec2.zero(), sway: Vec2 = Vec2.zero() }
Arrival is vector

// Each speaker in turn takes whole steps for as long as they help. Starting from the timings that
// they already have lets a trap glide, where solving afresh could make it jump.
pub fn retime(edit rig: Rig, ladders: [Ladder]) {
  reach = rig.speakers.map(speaker => arrivals(speaker, rig.reflectors, ladders))
  var totals = List.filled(ladders.size, Arrival {})
  for index, speaker in rig.speakers { add(edit totals, reach[index], turn(speaker.step)) }

  for _ in 0..most_rounds {
    var has_changed = false
    for index, edit speaker in rig.speakers {
      add(edit totals, reach[index], -turn(speaker.step))
      step = best_step(totals, reach[index], speaker.step)
      add(edit totals, reach[index], turn(step))
      if step != speaker.step { has_changed = true }
      speaker.step = step
    }

    if not has_changed { return }
  }
}

// What a speaker sends to each ladder when it isn't delayed.
fn arrivals(speaker: Speaker, reflectors: [Reflector], ladders: [Ladder]) -> List<Arrival> {
  ladders.map(ladder => {
    heard = sound.listen([Speaker { ..speaker, step: 0 }], reflectors, ladder.at)
    Arrival { pressure: heard.pressure, sway: heard.sway(ladder.axis) }
  })
}

fn turn(step: Step) -> Vec2 { direction(timing.angle(step)) }

fn Arrival.turned(self, by: Vec2) -> Arrival {
  Arrival { pressure: @pressure.rotate(by), sway: @sway.rotate(by) }
}

fn add(edit totals: [Arrival], own: [Arrival], turned_by: Vec2) {
  for index, edit total in totals { total += own[index].turned(turned_by) }
}

// Climbs from `start` to the nearest timing that neither of its neighbors beats.
fn best_step(others: [Arrival], own: [Arrival], start: Step) -> Step {
  var best = start, best_merit = merit(others, own, start)
  for way in [i32(1), -1] {
    for _ in 0..timing.steps_per_cycle {
      next = timing.shifted(best, way)
      next_merit = merit(others, own, next)
      if next_merit <= best_merit { break }
      (best, best_merit) = (next, next_merit)
    }
  }

  best
}

// The logarithm shares the sound out fairly, since a weak trap gains more from it than a strong
// one.
fn merit(others: [Arrival], own: [Arrival], step: Step) -> F32 {
  turned_by = turn(step)
  var sum: F32 = 0
  for index, rest in others {
    total = rest + own[index].turned(turned_by)
    grip = total.sway.length_squared() + 0.01
    sum += ln(grip) - 2 * total.pressure.length_squared() / grip
  }

  sum
}
