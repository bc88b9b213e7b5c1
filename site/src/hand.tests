import shading { vec2 }
import ./ladders { Ladder }

type Bench { world: World, hand: Hand = Hand() }

fn Bench.wait(edit self, steps: Int) {
  for _ in 0..steps {
    @hand.step(edit @world)
    @world.step()
  }
}

fn Bench.drag(edit self, tool: Tool, from: Vec2, to: Vec2, steps: Int) {
  @hand.choose(tool)
  @hand.press(edit @world, from)
  for step in 1..=steps {
    @hand.move(edit @world, from.mix(to, F32(step) / F32(steps)))
    @wait(1)
  }

  @hand.release(edit @world)
}

fn Bench.tap(edit self, tool: Tool, at: Vec2) { @drag(tool, at, at, 0) }

fn Bench.count_near(self, kind: Material, at: Vec2) -> Int {
  @world.beads.all.count(bead => bead.material == kind and (bead.at - at).length() < 5)
}

// One foam bead and one glass bead, side by side in the left trap.
fn mixed_row() -> Bench {
  var bench = Bench { world: World(:banks) }
  bench.world.remove_ladder(1)
  bench.world.pour(:glass, vec2(-47.5, 0))
  bench.world.pour(:foam, vec2(-44.5, 0))
  bench.wait(60)
  bench
}

test "a row that's dragged gently arrives whole" {
  var bench = mixed_row()
  bench.drag(:carry, vec2(-46, 0), vec2(10, -12), 150)
  bench.wait(120)
  expect bench.count_near(:foam, vec2(10, -12)) == 1
  expect bench.count_near(:glass, vec2(10, -12)) == 1
}

test "a row that's hurried keeps its foam and drops its glass" {
  var bench = mixed_row()
  bench.drag(:carry, vec2(-46, 0), vec2(10, -12), 30)
  bench.wait(240)
  expect bench.count_near(:foam, vec2(10, -12)) == 1
  expect bench.world.beads.all[0].is_fallen
}

test "the other ladders stay put, and keep their beads, while one is carried" {
  var bench = Bench { world: World.stocked(:banks) }
  bench.drag(:carry, vec2(3, 13), vec2(8, 3), 90)
  bench.wait(120)
  for at in [vec2(-46, 0), vec2(5, -10), vec2(46, 0)] { expect bench.count_near(:glass, at) == 4 }
  expect bench.world.beads.fallen == 0
}

test "a ladder that's set down on another joins it" {
  var bench = Bench { world: World(:banks) }
  bench.drag(:carry, vec2(46, 0), vec2(3, 0), 5)
  expect bench.world.ladders.size == 2
}

test "a ladder joins the one that it's dragged onto, slowly or in a flick" {
  var bench = Bench { world: World.stocked(:banks) }
  bench.drag(:carry, vec2(-46, 0), vec2(-4, 0), each(120, 20, 3, 1))
  bench.wait(120)
  expect bench.middles().map(((x, y)) => (x.round(), y.round())) == [(-4, 0), (46, 0)]
}

test "a flick that's cut short has still brought its ladder up to the one that it cost" {
  var bench = Bench { world: World(:banks) }
  bench.drag(:carry, vec2(-46, 0), vec2(-4, 0), 1)
  bench.drag(:carry, vec2(2.9, -44), vec2(2.9, -46), 1)
  bench.wait(120)
  expect bench.world.ladders.size == 2 and 11 < bench.world.ladders[1].at.length() <= 12
}

test "a ladder that's flicked past another leaves it" {
  var bench = Bench { world: World(:banks) }
  bench.drag(:carry, vec2(-46, 0), vec2(20, 0), each(1, 10, 30))
  bench.wait(120)
  expect bench.middles().map(((x, _)) => x.round()) == [0, 20, 46]
}

test "a ladder that an echo holds back doesn't cost the one that it was dragged toward" {
  var bench = Bench { world: World.stocked(:echo) }
  is_third_made_first = each(false, true)
  if is_third_made_first { bench.tap(:trap, vec2(-33, -13)) }
  bench.drag(:carry, vec2(-24, 11), vec2(-24, -9), 60)
  if not is_third_made_first { bench.tap(:trap, vec2(-33, -13)) }
  bench.hand.choose_jar(:glass)
  bench.drag(:pour, vec2(-33, -13), vec2(-33, -13), 17)
  bench.tap(:carry, vec2(-24, 11))
  bench.wait(240)
  expect bench.world.ladders.size == 3
  expect (bench.world.beads.floating, bench.world.beads.poured) == (62, 62)
}

test "a stray bead gets a ladder of its own, and a press on thin air does nothing" {
  var bench = Bench { world: World(:banks) }
  bench.tap(:carry, vec2(23, 10))
  expect bench.world.ladders.size == 3
  bench.tap(:pour, vec2(23, 10))
  bench.drag(:carry, vec2(23, 10), vec2(23, -10), 90)
  bench.wait(60)
  expect bench.count_near(:foam, vec2(23, -10)) == 1
}

test "a bead on an arc around a lone ladder is carried by that ladder" {
  var bench = Bench { world: World(:ring) }
  bench.tap(:pour, vec2(13, 13))
  bench.drag(:carry, vec2(13, 13), vec2(18, 13), 30)
  bench.wait(90)
  expect bench.world.ladders.size == 1 and bench.world.ladders[0].at.x.is_near(5, 0.1)
}

test "the jar pours twenty beads a second, until it's let go" {
  var bench = Bench { world: World(:banks) }
  bench.hand.choose_jar(:wood)
  bench.drag(:pour, vec2(0, -20), vec2(0, -20), 59)
  bench.wait(30)
  expect bench.world.beads.all.count(bead => bead.material == :wood) == 20
}

test "two drawn lines of speakers face each other, and hold a bead between them" {
  var bench = Bench { world: World(:empty) }
  (along, across) =
    each((vec2(30, 0), vec2(0, 35)), (vec2(0, 30), vec2(35, 0)), (vec2(20, -20), vec2(24, 24)))
  for middle in [across, -across] { bench.drag(:speakers, middle - along, middle + along, 3) }
  for speaker in bench.world.rig.speakers {
    expect speaker.facing.dot(along).abs() < 0.01 and speaker.facing.dot(speaker.at) < 0
  }

  bench.tap(:pour, vec2(0, 0))
  bench.wait(120)
  expect bench.count_near(:foam, vec2(0, 0)) == 1
  expect bench.world.safe_traps(:foam).size >= 5
}

test "a speaker is moved by its dial, and aimed by its horn" {
  var bench = Bench { world: World(:empty) }
  bench.tap(:speakers, vec2(0, 40))
  bench.drag(:carry, vec2(1, 40), vec2(31, 30), 1)
  bench.drag(:carry, vec2(30, 26.5), vec2(60, 30), 1)
  speaker = bench.world.rig.speakers[0]
  expect (speaker.at, speaker.facing) == (vec2(30, 30), vec2(1, 0))
}

test "a reflector is drawn, stretched by either end, slid as far as the wall and removed" {
  var bench = Bench { world: World(:empty) }
  bench.drag(:reflector, vec2(20, 10), vec2(50, 10), 1)
  bench.drag(:carry, vec2(20, 10), vec2(10, 10), 1)
  bench.drag(:carry, vec2(30, 10), vec2(300, 20), 1)
  expect bench.world.rig.reflectors.map(plate => (plate.from, plate.to))
    == [(vec2(87, 20), vec2(47, 20))]
  bench.tap(:remove, vec2(60, 21))
  expect bench.world.rig.reflectors.is_empty()
}

test "a plate that's picked up again as it glides goes on from where it was let go" {
  var bench = Bench { world: World(:empty) }
  bench.drag(:reflector, vec2(-20, 10), vec2(20, 10), 1)
  bench.drag(:carry, vec2(0, 10), vec2(0, 5), 1)
  y = bench.world.rig.reflectors[0].from.y
  expect y > 9
  (x, ends) = each((0.0, (3.0, 3.0)), (-20.0, (3.0, 5.0)), (20.0, (5.0, 3.0)))
  bench.drag(:carry, vec2(F32(x), y), vec2(F32(x), y - 2), 1)
  bench.wait(15)
  plate = bench.world.rig.reflectors[0].ending_near(vec2(20, 0))
  expect (plate.from - vec2(-20, F32(ends.0))).length() < 0.001
  expect (plate.to - vec2(20, F32(ends.1))).length() < 0.001
}

test "a ladder that's sent somewhere while a plate is still gliding gets there" {
  var bench = Bench { world: World(:banks) }
  bench.drag(:reflector, vec2(-60, -20), vec2(-30, -20), 1)
  expect bench.world.rig.reflectors[0].goal is not none
  bench.drag(:carry, vec2(46, 0), vec2(70, 20), 1)
  bench.wait(120)
  expect (bench.world.ladders[2].at - vec2(70, 20)).length() < 0.1
}

test "sweeping away one bank drops every bead, and leaves no trap marked" {
  var bench = Bench { world: World.stocked(:banks) }
  bench.drag(:remove, vec2(-85, 44), vec2(85, 44), 60)
  bench.wait(240)
  expect bench.world.rig.speakers.size == 28
  expect bench.world.beads.floating == 0 and bench.world.safe_traps(:foam).is_empty()
}

type Gesture = pick(Tool) | press(i8, i8) | move(i8, i8) | release | leave

test "whatever the hand does, every bead stays in the chamber" (gestures: List<Gesture>) {
  set_time_limit(8m)
  var bench = Bench { world: World(:echo) }
  for gesture in gestures {
    match gesture {
      :pick(tool) => bench.hand.choose(tool)
      :press(x, y) => bench.hand.press(edit bench.world, vec2(F32(x), F32(y)))
      :move(x, y) => bench.hand.move(edit bench.world, vec2(F32(x), F32(y)))
      :release => bench.hand.release(edit bench.world)
      :leave => bench.hand.leave()
    }

    bench.world.pour(:foam, bench.hand.at else vec2(0, 20))
    bench.wait(1)
  }

  expect bench.world.beads.all.all(bead => bead.at.x.abs() < 90 and -51 < bead.at.y < 59)
}

test "there are never too many ladders, speakers or reflectors" {
  var bench = Bench { world: World(:banks) }
  for k in 0..6 {
    y = F32(k) * 13 - 35
    bench.tap(:trap, vec2(75, y))
    bench.tap(:reflector, vec2(-70, y))
    bench.drag(:speakers, vec2(-30, y), vec2(30, y), 1)
  }

  expect (bench.world.ladders.size, bench.world.rig.speakers.size, bench.world.rig.reflectors.size)
    == (5, 72, 3)
}

test "a row over a reflector keeps its height when it's dragged aslant, and rides with the plate" {
  var bench = Bench { world: World.stocked(:echo) }
  bench.drag(:carry, vec2(-24, 11), vec2(-36, 8), 90)
  bench.wait(120)
  expect bench.count_near(:glass, vec2(-36, 11)) == 4
  bench.drag(:carry, vec2(0, 20), vec2(0, 5), 120)
  bench.wait(60)
  expect bench.count_near(:glass, vec2(-36, -4)) == 4
}

test "a row that's been nudged against its quiet line still rides with the plate, however far" {
  set_time_limit(2m)
  var bench = Bench { world: World.stocked(:echo) }
  bench.drag(:carry, vec2(-24, 11), vec2(-24, 13), 10)
  bench.wait(60)
  bench.drag(:carry, vec2(0, 20), vec2(0, -15), 210)
  bench.wait(60)
  expect bench.count_near(:glass, vec2(-24, -24)) == 4
  expect bench.count_near(:glass, vec2(24, -24)) == 4
}

type Shift = Int where -20 <= it <= 20
type Part = plate | speaker

// The second bench starts where the first has come to rest, with nobody having carried anything.
test "where a ladder was once dragged makes no difference when a part is moved" (
  carried: (Shift, Shift),
  part: Part,
  moved: (Shift, Shift),
) {
  set_time_limit(4m)
  var used = Bench { world: World(:echo) }
  used.drag(:carry, vec2(-24, 11), vec2(-24, 11) + vec2(F32(carried.0), F32(carried.1)), 20)
  used.wait(120)
  ladders = used.world.ladders.map(ladder => Ladder { at: ladder.at })
  var fresh = Bench { world: World.of(used.world.rig, ladders) }

  from = if part == :plate { vec2(0, 20) } else { used.world.rig.speakers[9].at }
  to = from + vec2(F32(moved.0), F32(moved.1) * 2)
  used.drag(:carry, from, to, 60)
  fresh.drag(:carry, from, to, 60)
  for index, ladder in used.world.ladders {
    expect (ladder.at - fresh.world.ladders[index].at).length() < 1
  }
}

// The second bench never lets go, which shows where the ladder really ends up.
test "however a ladder is dragged, it joins just those that it ends up within 12 mm of" (
  has_echo: Bool,
  carried: (Shift, Shift),
  aside: (Shift, Shift),
  haste: Shift,
) {
  set_time_limit(4m)
  var let_go = Bench { world: World(if has_echo { :echo } else { :banks }) }
  from = let_go.world.ladders[0].at
  to = from + vec2(F32(carried.0), F32(carried.1)) * 2
  _ = let_go.world.add_ladder(to + vec2(F32(aside.0), F32(aside.1)))
  let_go.wait(1)
  let_go.hand.press(edit let_go.world, from)
  some(:row(held, _)) = let_go.hand.target(let_go.world) else panic("no row was picked up")
  steps = haste.abs() + 1
  for step in 1..=steps {
    let_go.wait(1)
    let_go.hand.move(edit let_go.world, from.mix(to, F32(step) / F32(steps)))
  }

  var holding = copy let_go
  before = copy let_go.world.ladders
  let_go.hand.release(edit let_go.world)
  holding.wait(120)
  end = holding.world.ladders[held].at
  for index, other in before {
    distance = (other.at - end).length()
    if index != held and not distance.is_near(12, 0.1) {
      expect let_go.world.ladders.has(other) == (distance > 12)
    }
  }

  let_go.wait(120)
  expect let_go.world.ladders.last() is some(set_down) and (set_down.at - end).length() < 0.1
}

fn five_ladders() -> Bench {
  var bench = Bench { world: World.stocked(:banks) }
  for x in [F32(-70), 70] { bench.tap(:trap, vec2(x, 0)) }
  bench
}

test "asking for a sixth ladder where one already stands costs no other" {
  var bench = five_ladders()
  bench.tap(:trap, vec2(2, 0))
  expect bench.world.ladders.map(ladder => ladder.at.x).sorted() == [-70, -46, 2, 46, 70]
}

test "a sixth ladder replaces the emptier of two, and leaves the rest in order of their loads" {
  var bench = Bench { world: World(:banks) }
  for x in [F32(-70), 20] { bench.tap(:trap, vec2(x, 0)) }
  fuller: F32 = each(0.0, 20.0)
  for x in [F32(-70), 46, 46, fuller] { bench.world.pour(:foam, vec2(x, 15)) }
  bench.hand.choose(:trap)
  bench.hand.press(edit bench.world, vec2(10, 0))
  expect bench.world.ladders.map(ladder => ladder.at.x) == [46, -70, -46, fuller, 10]
}

test "wherever a sixth ladder is asked for, every ladder more than 12 mm from it stays" (
  place: (Shift, Shift),
) {
  var bench = five_ladders()
  at = vec2(F32(place.0) * 4, F32(place.1))
  far = bench.world.ladders.map(ladder => ladder.at).filter(other => (other - at).length() > 12)
  bench.tap(:trap, at)
  kept = far.count(other => bench.world.ladders.any(ladder => ladder.at == other))
  expect kept == far.size and bench.world.ladders.size == min(kept + 1, 5)
}

// Two banks with two more ladders, each of which holds six foam beads.
fn full_bench() -> Bench {
  var bench = Bench { world: World.stocked(:banks) }
  for at in [vec2(-23, -20), vec2(23, 20)] { bench.tap(:trap, at) }
  for at in [vec2(-23, -20), vec2(23, 20)] { bench.drag(:pour, at, at, 15) }
  bench.wait(120)
  expect bench.world.beads.poured == 138
  bench
}

fn Bench.middles(self) -> List<(F32, F32)> {
  @world.ladders.map(ladder => (ladder.at.x, ladder.at.y)).sorted()
}

test "a press of Trap that asks for a sixth ladder changes nothing, nor does dragging on from it" {
  set_time_limit(2m)
  var pressed = full_bench()
  var untouched = copy pressed
  pressed.drag(:trap, vec2(70, -30), vec2(60, 0), 30)
  untouched.wait(30)
  expect pressed.middles() == [(-46, 0), (-23, -20), (0, 0), (23, 20), (46, 0)]
  expect pressed.world.rig == untouched.world.rig and pressed.hand.is_refused()

  pressed.wait(300)
  untouched.wait(300)
  expect pressed.world.beads == untouched.world.beads
}

test "a stray bead can't be picked up while there are five ladders" {
  set_time_limit(2m)
  var bench = full_bench()
  bench.drag(:pour, vec2(-70, -10), vec2(-70, -10), 30)
  bench.wait(180)
  stray = bench.world.beads.all.first_where(bead => not bead.is_fallen and bead.at.x < -58)
    else panic("no bead floats outside the ladders")
  expect targets.find(bench.world, stray.at) is some(:stray(_))
  bench.drag(:carry, stray.at, vec2(-70, 20), 30)
  expect bench.hand.is_refused()
  expect bench.middles() == [(-46, 0), (-23, -20), (0, 0), (23, 20), (46, 0)]
}

test "a sixth ladder takes the place of one that's up to 12 mm away, and no farther" {
  (y, middle) = each((11.0, 11.0), (12.0, 12.0), (12.01, 0.0), (13.0, 0.0))
  var bench = full_bench()
  bench.tap(:trap, vec2(-46, F32(y)))
  expect bench.hand.is_refused() == (y > 12)
  expect bench.middles() == [(-46, F32(middle)), (-23, -20), (0, 0), (23, 20), (46, 0)]
}

// The press is 13 mm from the ladder, but it asks for one at the bead.
test "a stray bead that's within 12 mm of a ladder is picked up in that ladder's place" {
  var bench = Bench { world: World(:banks) }
  for x in [F32(-70), 70] { bench.tap(:trap, vec2(x, 0)) }
  bench.tap(:pour, vec2(11, 0))
  stray = bench.world.beads.all[0].at
  bench.tap(:carry, vec2(13, 0))
  expect bench.middles() == [(-70, 0), (-46, 0), (stray.x, stray.y), (46, 0), (70, 0)]
}

test "with five ladders, a row is still carried, and joins the ladder that it's set down on" {
  var bench = full_bench()
  bench.drag(:carry, vec2(-23, -20), vec2(0, 0), 30)
  bench.wait(90)
  expect not bench.hand.is_refused()
  expect bench.middles().map(((x, y)) => (x.round(), y.round()))
    == [(-46, 0), (0, 0), (23, 20), (46, 0)]
}

test "a press has acted if it takes hold, adds, removes or pours, and not if it finds nothing" {
  (tool, at, acts) = each(
    (Tool.carry, vec2(-46, 0), true),
    (Tool.carry, vec2(2.9, -44), true),
    (Tool.carry, vec2(-75, 25), false),
    (Tool.pour, vec2(-75, 25), true),
    (Tool.trap, vec2(-75, 25), true),
    (Tool.speakers, vec2(-75, 25), true),
    (Tool.speakers, vec2(2.9, -44), false),
    (Tool.reflector, vec2(-75, 25), true),
    (Tool.remove, vec2(-46, 0), true),
    (Tool.remove, vec2(-75, 25), false),
  )
  var bench = Bench { world: World(:banks) }
  bench.tap(:pour, vec2(23, 10))
  bench.tap(tool, at)
  expect bench.hand.has_acted == acts
}

test "a sweep of Remove that starts on a stray bead has acted once it reaches a speaker" {
  var bench = Bench { world: World(:banks) }
  bench.tap(:pour, vec2(23, 10))
  bench.tap(:remove, vec2(23, 10))
  expect not bench.hand.has_acted
  bench.drag(:remove, vec2(23, 10), vec2(26, 44), 1)
  expect bench.hand.has_acted
}

test "a fourth reflector is nothing to do" {
  var bench = Bench { world: World(:empty) }
  for k in 1..=4 {
    bench.tap(:reflector, vec2(0, F32(k) * 10))
    expect bench.hand.has_acted == (k <= 3)
  }
}

test "a jar that's held over a full chamber has acted only once there's room for a bead" {
  var bench = Bench { world: World(:empty) }
  for k in 0..400 {
    bench.world.pour(:foam, vec2(F32(k % 80) * 2 - 80, 48 - F32(k / 80) * 2))
  }

  bench.tap(:pour, vec2(0, 0))
  expect not bench.hand.has_acted
  bench.drag(:pour, vec2(0, 0), vec2(0, 0), 20)
  expect bench.hand.has_acted and bench.world.beads.poured > 400
}
