import shading { vec2 }
import ./hand { Tool }
import ./player { Player }
import ./rig { Reflector, Speaker }

// Two banks with all the parts and beads that the chamber allows.
pub fn fullest_bench() -> Bench {
  var full = World.stocked(:banks)
  for k in 0..16 {
    _ = arranging.add_speaker(edit full.rig, vec2(F32(k) * 9 - 70, -35))
  }

  for y in [F32(-20), 10, 30] { _ = arranging.add_reflector(edit full.rig, vec2(-80, y)) }
  for x in [F32(-23), 23] { _ = full.add_ladder(vec2(x, 20)) }
  for k in 0..274 {
    full.pour(:wood, vec2(F32(k % 40) * 4 - 80, F32(k / 40) * 9 - 30))
  }

  full.step()
  (rig, beads) = (full.rig, full.beads.all)
  expect (rig.speakers.size, rig.reflectors.size, full.ladders.size, beads.size) == (72, 3, 5, 400)
  Bench { layout: :banks, world: full }
}

fn read_back(kept: Bench) -> Bench {
  text = kept.written() else panic("a bench that play has led to wasn't written")
  Bench.read(text) else panic("a bench that was written can't be read")
}

test "a bench that's read back in the middle of a flick goes on just as the original does" {
  set_time_limit(2m)
  var original = Bench { layout: :banks, world: World.stocked(:banks) }
  original.world.steer(2, vec2(70, 20))
  for _ in 0..10 { original.world.step() }

  // The timings haven't yet been worked out for this plate.
  original.world.rig.reflectors.push(Reflector { from: vec2(-60, -20), to: vec2(-30, -20) })
  var opened = read_back(original)
  for _ in 0..300 {
    original.world.step()
    opened.world.step()
  }

  original.world.pour(:wood, vec2(0, 0))
  opened.world.pour(:wood, vec2(0, 0))
  expect original.world.beads.fallen > 0 and opened == original
}

test "a bench that's read back as its plate glides goes on just as the original does" {
  var original = Bench { layout: :echo, world: World.stocked(:echo) }
  arranging.slide(edit original.world.rig.reflectors[0], vec2(0, 15))
  original.world.step()
  var opened = read_back(original)
  for _ in 0..30 {
    original.world.step()
    opened.world.step()
  }

  expect opened == original and opened.world.rig.reflectors[0].center() == vec2(0, 15)
}

test "the fullest bench reads back, and still does once beads have drained" {
  set_time_limit(2m)
  var full = fullest_bench()
  expect read_back(full) == full
  for _ in 0..40 {
    full.world.pour(:glass, vec2(87, 48))
    full.world.step()
  }

  expect full.world.beads.poured > 400 and read_back(full) == full
}

test "every layout and errand reads back" {
  k = each(0..5)
  (layout, errand) = (Layout.all[k], errands.Errand.all[k])
  for kept in [
    Bench { layout, world: World.stocked(layout) },
    Bench { layout: errand.layout, world: errand.set_up(), attempt: Attempt(errand) },
  ] {
    expect read_back(kept) == kept
  }
}

data Stroke { tool: Tool, from: (i8, i8), to: (i8, i8) }

// Strokes reach well past the walls, and each ends in a burst of beads.
test "whatever the hand does, the bench reads back" (strokes: List<Stroke>) {
  set_time_limit(8m)
  var player = Player(World(:echo))
  for stroke in strokes.chunks(6).first() else [] {
    to = vec2(F32(stroke.to.0), F32(stroke.to.1))
    player.press(stroke.tool, vec2(F32(stroke.from.0), F32(stroke.from.1)))
    player.move(to)
    player.release()
    for _ in 0..5 { player.world.pour(:glass, to) }
    expect Bench { layout: :echo, world: player.world }.is_possible()
    player.wait(3)
  }

  played = Bench { layout: :echo, world: player.world }
  expect read_back(played) == played
}

test "beads that are squeezed into a corner by a plate can still be kept, on every frame" {
  set_time_limit(2m)
  var played = Bench { layout: :empty, world: World(:empty) }
  played.world.rig.reflectors.push(Reflector { from: vec2(60, -48), to: vec2(87, -21) })
  for _ in 0..400 { played.world.pour(:glass, vec2(90, -51)) }
  for _ in 0..30 {
    played.world.step()
    arranging.slide(edit played.world.rig.reflectors[0], vec2(90, -51))
    expect played.is_possible()
  }
}

// As the first version to keep benches wrote it. Later ones have to go on reading this.
const sample =
  `{"layout":"banks","world":{"rig":{"speakers":[{"at":{"x":-78.3,"y":-44},"facing":{"x":0,"y":1},`
    + `"step":7}],"reflectors":[{"from":{"x":-60,"y":-20},"to":{"x":-30,"y":-20}}]},"foci":[{"at":`
    + `{"x":0.33,"y":0.419},"axis":{"x":0.6,"y":0.8},"goal":{"x":3,"y":3}}],"beads":{"all":[`
    + `{"material":"wood","at":{"x":1.4,"y":1.2},"velocity":{"x":6.8,"y":7.8},"has_static":true,`
    + `"is_fallen":false}],"poured":3,"floating":1,"fallen":2,"drained":2},"phase":0.06,"timed":[`
    + `{"speakers":[],"reflectors":[]},[]],"rng":[6782463769496680877,15524473765000832504,3,4]},`
    + `"attempt":{"errand":"first","in_hoop":1,"steps_held":5}}`

test "a bench that the first version wrote is read" {
  opened = Bench.read(sample) else panic("it wasn't read")
  expect opened.world.rig.speakers[0].step == 7 and opened.world.beads.poured == 3
  expect opened.written() == sample
}

test "a bench that's cut short isn't read" {
  for size in 0..sample.size { expect Bench.read(sample.first_bytes(size)) is none }
}

test "a damaged bench isn't read" {
  (sound, damaged) = each(
    (`"step":7`, `"step":32`),
    (`"step":7`, `"step":-1`),
    (`"step":7`, `"step":7.5`),
    (`"step":7`, `"stop":7`),
    (`,"step":7`, ""),
    (`"x":-78.3`, `"x":-783`),
    (`"facing":{"x":0`, `"facing":{"x":9`),
    (`"to":{"x":-30`, `"to":{"x":-60`),
    (`"to":{"x":-30`, `"to":{"x":300`),
    (`"y":-20}}]`, `"y":-20},"goal":{"from":{"x":-60,"y":-20},"to":{"x":300,"y":-20}}}]`),
    (`"x":0.33`, `"x":330`),
    (`"x":0.6`, `"x":0`),
    (`"goal":{"x":3`, `"goal":{"x":3e30`),
    (`"x":1.4`, `"x":1400`),
    (`"y":1.2`, `"y":60`),
    (`"x":1.4`, `"x":"NaN"`),
    (`"x":6.8`, `"x":6e30`),
    (`"wood"`, `"lead"`),
    (`"is_fallen":false`, `"is_fallen":true`),
    (`"poured":3`, `"poured":4`),
    (`"floating":1,"fallen":2`, `"floating":2,"fallen":1`),
    (`"fallen":2`, `"fallen":9223372036854775807`),
    (`3,"floating":1,"fallen":2,"drained":2`, `0,"floating":1,"fallen":-1,"drained":-1`),
    (`"phase":0.06`, `"phase":1e39`),
    (`6782463769496680877,15524473765000832504,3,4`, "0,0,0,0"),
    (`"banks"`, `"ring"`),
    (`"in_hoop":1`, `"in_hoop":-1`),
    (`"steps_held":5`, `"steps_held":9007199254740991`),
  )
  expect sample.contains(sound) and Bench.read(sample.replace(sound, damaged)) is none
}

// Puts an item at the start of a list in a bench's text. A bead is counted too.
fn with_another(kept: Bench, list: Str, item: Str) -> Text {
  (before, after) = json.encode(kept).cut_text("\"{list}\":[")
  rest = after else panic("there's no such list")
  text = "{before}\"{list}\":[{item}{if rest.starts_with("]") { "" } else { "," }}{rest}"
  if list != "all" { return text }
  (poured, floating) = (kept.world.beads.poured, kept.world.beads.floating)
  text.replace("{poured},\"floating\":{floating}", "{poured + 1},\"floating\":{floating + 1}")
}

test "a bench with one part or bead too many isn't read" {
  set_time_limit(2m)
  full = fullest_bench()
  (list, item) = each(
    ("speakers", `{"at":{"x":0,"y":9},"facing":{"x":0,"y":1},"step":7}`),
    ("reflectors", `{"from":{"x":0,"y":9},"to":{"x":20,"y":9}}`),
    ("foci", `{"at":{"x":70,"y":9},"axis":{"x":0,"y":1}}`),
    (
      "all",
      `{"material":"wood","at":{"x":0,"y":9},"velocity":{"x":0,"y":0},"has_static":true,"is_fallen":false}`,
    ),
  )
  expect Bench.read(
    with_another(Bench { layout: :banks, world: World.stocked(:banks) }, list, item)
  ) is not none
  expect Bench.read(with_another(full, list, item)) is none
}

test "a bench that couldn't be read back isn't written" {
  var crowded = Bench { layout: :empty, world: World(:empty) }
  crowded.world.rig.speakers = List.filled(73, Speaker { at: vec2(0, 0), facing: vec2(0, 1) })
  expect crowded.written() is none
}
