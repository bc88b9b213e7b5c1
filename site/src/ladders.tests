// When ladders are joined, replaced and refused, and when they give up their goals.
import test_tabs { BrowserTab, wait }
import ./player { Player, Shift }
import ./targets
import ./viewer { choose_layout, open_chamber, point_at, present_bench, press_at, tally }
import ./world { World }

test "a ladder that's set down on another joins it" {
  var player = Player(World(:banks))
  player.drag(:carry, vec2(46, 0), vec2(3, 0), 5)
  expect player.world.ladders.size == 2
}

test "a ladder joins the one that it's dragged onto, slowly or in a flick" {
  var player = Player(World.stocked(:banks))
  player.drag(:carry, vec2(-46, 0), vec2(-4, 0), each(120, 20, 3, 1))
  player.wait(120)
  expect player.middles().map(((x, y)) => (x.round(), y.round())) == [(-4, 0), (46, 0)]
}

test "a flick that's cut short has still brought its ladder up to the one that it cost" {
  var player = Player(World(:banks))
  player.drag(:carry, vec2(-46, 0), vec2(-4, 0), 1)
  player.drag(:carry, vec2(2.9, -44), vec2(2.9, -46), 1)
  player.wait(120)
  expect player.world.ladders.size == 2 and 11 < player.world.ladders[1].at.length() <= 12
}

test "a ladder that's flicked past another leaves it" {
  var player = Player(World(:banks))
  player.drag(:carry, vec2(-46, 0), vec2(20, 0), each(1, 10, 30))
  player.wait(120)
  expect player.middles().map(((x, _)) => x.round()) == [0, 20, 46]
}

test "a ladder that an echo holds back doesn't cost the one that it was dragged toward" {
  var player = Player(World.stocked(:echo))
  is_third_made_first = each(false, true)
  if is_third_made_first { player.tap(:trap, vec2(-33, -13)) }
  player.drag(:carry, vec2(-24, 11), vec2(-24, -9), 60)
  if not is_third_made_first { player.tap(:trap, vec2(-33, -13)) }
  player.hand.choose_jar(:glass)
  player.drag(:pour, vec2(-33, -13), vec2(-33, -13), 17)
  player.tap(:carry, vec2(-24, 11))
  player.wait(240)
  expect player.world.ladders.size == 3
  expect (player.world.beads.floating, player.world.beads.poured) == (62, 62)
}

// The second player never lets go, which shows where the ladder really ends up.
test "however a ladder is dragged, it joins just those that it ends up within 12 mm of" (
  has_echo: Bool,
  carried: (Shift, Shift),
  aside: (Shift, Shift),
  haste: Shift,
) {
  set_time_limit(4m)
  var let_go = Player(World(if has_echo { :echo } else { :banks }))
  from = let_go.world.ladders[0].at
  to = from + vec2(F32(carried.0), F32(carried.1)) * 2
  _ = let_go.world.add_ladder(to + vec2(F32(aside.0), F32(aside.1)))
  let_go.wait(1)
  let_go.press(:carry, from)
  some(:row(held, _)) = let_go.hand.target(let_go.world) else panic("no row was picked up")
  steps = haste.abs() + 1
  for step in 1..=steps {
    let_go.wait(1)
    let_go.move(from.mix(to, F32(step) / F32(steps)))
  }

  var holding = copy let_go
  before = copy let_go.world.ladders
  let_go.release()
  holding.wait(120)
  end = holding.world.ladders[held].at
  for index, other in before {
    distance = (other.at - end).length()
    if index != held and not distance.is_near(12, 0.1) {
      expect let_go.world.ladders.has(other) == (distance > 12)
    }
  }

  let_go.wait(120)
  expect let_go.world.ladders.last() is some(set_down) and (set_down.at - end).length() < 0.1
}

fn five_ladders() -> Player {
  var player = Player(World.stocked(:banks))
  for x in [F32(-70), 70] { player.tap(:trap, vec2(x, 0)) }
  player
}

test "asking for a sixth ladder where one already stands costs no other" {
  var player = five_ladders()
  player.tap(:trap, vec2(2, 0))
  expect player.world.ladders.map(ladder => ladder.at.x).sorted() == [-70, -46, 2, 46, 70]
}

test "a sixth ladder replaces the emptier of two, and leaves the rest in order of their loads" {
  var player = Player(World(:banks))
  for x in [F32(-70), 20] { player.tap(:trap, vec2(x, 0)) }
  fuller: F32 = each(0.0, 20.0)
  for x in [F32(-70), 46, 46, fuller] { player.world.pour(:foam, vec2(x, 15)) }
  player.press(:trap, vec2(10, 0))
  expect player.world.ladders.map(ladder => ladder.at.x) == [46, -70, -46, fuller, 10]
}

test "wherever a sixth ladder is asked for, every ladder more than 12 mm from it stays" (
  place: (Shift, Shift),
) {
  var player = five_ladders()
  at = vec2(F32(place.0) * 4, F32(place.1))
  far = player.world.ladders.map(ladder => ladder.at).filter(other => (other - at).length() > 12)
  player.tap(:trap, at)
  kept = far.count(other => player.world.ladders.any(ladder => ladder.at == other))
  expect kept == far.size and player.world.ladders.size == min(kept + 1, 5)
}

// Two banks with two more ladders, each of which holds six foam beads.
fn loaded_ladders() -> Player {
  var player = Player(World.stocked(:banks))
  for at in [vec2(-23, -20), vec2(23, 20)] { player.tap(:trap, at) }
  for at in [vec2(-23, -20), vec2(23, 20)] { player.drag(:pour, at, at, 15) }
  player.wait(120)
  expect player.world.beads.poured == 138
  player
}

test "a press of Trap that asks for a sixth ladder changes nothing, nor does dragging on from it" {
  set_time_limit(2m)
  var pressed = loaded_ladders()
  var untouched = copy pressed
  pressed.drag(:trap, vec2(70, -30), vec2(60, 0), 30)
  untouched.wait(30)
  expect pressed.middles() == [(-46, 0), (-23, -20), (0, 0), (23, 20), (46, 0)]
  expect pressed.world.rig == untouched.world.rig and pressed.hand.is_refused()

  pressed.wait(300)
  untouched.wait(300)
  expect pressed.world.beads == untouched.world.beads
}

test "a stray bead can't be picked up while there are five ladders" {
  set_time_limit(2m)
  var player = loaded_ladders()
  player.drag(:pour, vec2(-70, -10), vec2(-70, -10), 30)
  player.wait(180)
  stray = player.world.beads.all.first_where(bead => not bead.is_fallen and bead.at.x < -58)
    else panic("no bead floats outside the ladders")
  expect targets.find(player.world, stray.at) is some(:stray(_))
  player.drag(:carry, stray.at, vec2(-70, 20), 30)
  expect player.hand.is_refused()
  expect player.middles() == [(-46, 0), (-23, -20), (0, 0), (23, 20), (46, 0)]
}

test "a sixth ladder takes the place of one that's up to 12 mm away, and no farther" {
  (y, middle) = each((11.0, 11.0), (12.0, 12.0), (12.01, 0.0), (13.0, 0.0))
  var player = loaded_ladders()
  player.tap(:trap, vec2(-46, F32(y)))
  expect player.hand.is_refused() == (y > 12)
  expect player.middles() == [(-46, F32(middle)), (-23, -20), (0, 0), (23, 20), (46, 0)]
}

// The press is 13 mm from the ladder, but it asks for one at the bead.
test "a stray bead that's within 12 mm of a ladder is picked up in that ladder's place" {
  var player = Player(World(:banks))
  for x in [F32(-70), 70] { player.tap(:trap, vec2(x, 0)) }
  player.tap(:pour, vec2(11, 0))
  stray = player.world.beads.all[0].at
  player.tap(:carry, vec2(13, 0))
  expect player.middles() == [(-70, 0), (-46, 0), (stray.x, stray.y), (46, 0), (70, 0)]
}

test "with five ladders, a row is still carried, and joins the ladder that it's set down on" {
  var player = loaded_ladders()
  player.drag(:carry, vec2(-23, -20), vec2(0, 0), 30)
  player.wait(90)
  expect not player.hand.is_refused()
  expect player.middles().map(((x, y)) => (x.round(), y.round()))
    == [(-46, 0), (0, 0), (23, 20), (46, 0)]
}

test "a row that's been nudged against its quiet line still rides with the plate, however far" {
  set_time_limit(2m)
  var player = Player(World.stocked(:echo))
  player.drag(:carry, vec2(-24, 11), vec2(-24, 13), 10)
  player.wait(60)
  player.drag(:carry, vec2(0, 20), vec2(0, -15), 210)
  player.wait(60)
  expect player.count_near(:glass, vec2(-24, -24)) == 4
  expect player.count_near(:glass, vec2(24, -24)) == 4
}

type Part = plate | speaker

// The second player starts where the first has come to rest, with nobody having carried anything.
test "where a ladder was once dragged makes no difference when a part is moved" (
  carried: (Shift, Shift),
  part: Part,
  moved: (Shift, Shift),
) {
  set_time_limit(4m)
  var used = Player(World(:echo))
  used.drag(:carry, vec2(-24, 11), vec2(-24, 11) + vec2(F32(carried.0), F32(carried.1)), 20)
  used.wait(120)
  ladders = used.world.ladders.map(ladder => Ladder { at: ladder.at })
  var fresh = Player(World.of(used.world.rig, ladders))

  from = if part == :plate { vec2(0, 20) } else { used.world.rig.speakers[9].at }
  to = from + vec2(F32(moved.0), F32(moved.1) * 2)
  used.drag(:carry, from, to, 60)
  fresh.drag(:carry, from, to, 60)
  for index, ladder in used.world.ladders {
    expect (ladder.at - fresh.world.ladders[index].at).length() < 1
  }
}

// To the nearest millimeter, from left to right.
fn middles_in(tab: BrowserTab) -> List<(F32, F32)> {
  present_bench(tab).world.ladders
    .map(ladder => (ladder.at.x.round(), ladder.at.y.round()))
    .sorted()
}

test "a ladder that the keys move onto another joins it only once it's clicked" with test_tabs {
  set_time_limit(8m)
  tab = open_chamber()
  for _ in 0..42 { tab.press("left") }
  wait(2s)
  expect middles_in(tab) == [(-46, 0), (0, 0), (4, 0)]
  press_at(tab, 4, 0)
  expect middles_in(tab) == [(-46, 0), (4, 0)]
}

test "a tool's key in the middle of a drag leaves the ladders unjoined" with test_tabs {
  set_time_limit(8m)
  tab = open_chamber()
  point_at(tab, -46, 0)
  tab.pointer_down()
  for step in 1..=42 {
    point_at(tab, F64(step) - 46, 0)
    wait(2s / 42)
  }

  tab.press("c")
  tab.pointer_up()
  wait(2s)
  expect middles_in(tab) == [(-4, 0), (0, 0), (46, 0)]
}

test "Remove on a bead near a lone ladder takes that ladder, and leaves the bead" with test_tabs {
  set_time_limit(4m)
  tab = viewer.open_still()
  choose_layout(tab, "Ring")
  for tool in ["Pour foam", "Remove"] {
    tab.click(tool)
    press_at(tab, 13, 13)
  }

  expect middles_in(tab).is_empty() and tally(tab) == "43 floating + 0 fallen = 43 poured"
  tab.click("Undo")
  expect middles_in(tab) == [(0, 0)]
}
