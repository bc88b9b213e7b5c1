// Drawing and moving speakers and reflectors.
import test_tabs { BrowserTab, wait }
import ./bench { Bench }
import ./viewer { choose_layout, drag, is_on, kept_bench, present_bench, press_at }

// Each plate's ends, to the nearest millimeter.
fn plates_in(tab: BrowserTab) -> List<List<(F32, F32)>> {
  present_bench(tab).world.rig.reflectors.map(plate => {
    [plate.from, plate.to].map(end => (end.x.round(), end.y.round()))
  })
}

test "a click lays a level plate toward the middle, which can't be cut to under 10 mm"
    with test_tabs {
  set_time_limit(8m)
  tab = viewer.open_show()
  choose_layout(tab, "Empty bench")
  expect not is_on(tab, "Show") and is_on(tab, "Speakers")
  tab.click("Reflector")
  press_at(tab, 30, -20)
  press_at(tab, -30, 0)
  expect plates_in(tab) == [[(30, -20), (6, -20)], [(-30, 0), (-6, 0)]]

  tab.click("Carry")
  drag(tab, (-6, 0), (-25, 0), 1)
  wait(500ms)
  expect plates_in(tab)[1] == [(-30, 0), (-6, 0)]
  drag(tab, (-6, 0), (-19, 0), 1)
  expect plates_in(tab)[1] == [(-30, 0), (-19, 0)]
}

fn has_plate_at(bench: Bench, y: F32) -> Bool {
  bench.world.rig.reflectors[0].center().y.is_near(y, 0.01)
}

test "a plate that's kept as it's towed arrives after a reload, and a jump takes it at once"
    with test_tabs {
  set_time_limit(8m)
  tab = viewer.open_chamber()
  choose_layout(tab, "Echo plate")
  drag(tab, (0, 20), (0, 12), 1)
  viewer.reload(tab)
  expect has_plate_at(kept_bench(tab), 18)
  wait(1s)
  expect has_plate_at(present_bench(tab), 12)
  drag(tab, (0, 12), (0, 2), 1)
  expect has_plate_at(kept_bench(tab), 2)
}
