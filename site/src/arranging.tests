// Drawing and moving speakers and reflectors.
import test_tabs { BrowserTab, wait }
import ./player { Player }
import ./viewer { choose_layout, drag, is_on, present_bench, press_at }
import ./world { World }

test "two drawn lines of speakers face each other, and hold a bead between them" {
  var player = Player(World(:empty))
  (along, across) =
    each((vec2(30, 0), vec2(0, 35)), (vec2(0, 30), vec2(35, 0)), (vec2(20, -20), vec2(24, 24)))
  for middle in [across, -across] { player.drag(:speakers, middle - along, middle + along, 3) }
  for speaker in player.world.rig.speakers {
    expect speaker.facing.dot(along).abs() < 0.01 and speaker.facing.dot(speaker.at) < 0
  }

  player.tap(:pour, vec2(0, 0))
  player.wait(120)
  expect player.count_near(:foam, vec2(0, 0)) == 1
  expect player.world.safe_traps(:foam).size >= 5
}

test "a speaker is moved by its dial, and aimed by its horn" {
  var player = Player(World(:empty))
  player.tap(:speakers, vec2(0, 40))
  player.drag(:carry, vec2(1, 40), vec2(31, 30), 1)
  player.drag(:carry, vec2(30, 26.5), vec2(60, 30), 1)
  speaker = player.world.rig.speakers[0]
  expect (speaker.at, speaker.facing) == (vec2(30, 30), vec2(1, 0))
}

test "a reflector is drawn, stretched by either end, slid as far as the wall and removed" {
  var player = Player(World(:empty))
  player.drag(:reflector, vec2(20, 10), vec2(50, 10), 1)
  player.drag(:carry, vec2(20, 10), vec2(10, 10), 1)
  player.drag(:carry, vec2(30, 10), vec2(300, 20), 1)
  expect player.world.rig.reflectors.map(plate => (plate.from, plate.to))
    == [(vec2(87, 20), vec2(47, 20))]
  player.tap(:remove, vec2(60, 21))
  expect player.world.rig.reflectors.is_empty()
}

// Each plate's ends, to the nearest millimeter.
fn plates_in(tab: BrowserTab) -> List<List<(F32, F32)>> {
  present_bench(tab).world.rig.reflectors.map(plate => {
    [plate.from, plate.to].map(end => (end.x.round(), end.y.round()))
  })
}

test "a click lays a level plate toward the middle, which can't be cut to under 10 mm"
    with test_tabs {
  set_time_limit(8m)
  tab = viewer.open_show()
  choose_layout(tab, "Empty bench")
  expect not is_on(tab, "Show") and is_on(tab, "Speakers")
  tab.click("Reflector")
  press_at(tab, 30, -20)
  press_at(tab, -30, 0)
  expect plates_in(tab) == [[(30, -20), (6, -20)], [(-30, 0), (-6, 0)]]

  tab.click("Carry")
  drag(tab, (-6, 0), (-25, 0), 1)
  wait(500ms)
  expect plates_in(tab)[1] == [(-30, 0), (-6, 0)]
  drag(tab, (-6, 0), (-19, 0), 1)
  expect plates_in(tab)[1] == [(-30, 0), (-19, 0)]
}
