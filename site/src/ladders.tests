// When ladders are added, joined and removed.
import test_tabs { BrowserTab, wait }
import ./viewer { choose_layout, open_chamber, point_at, present_bench, press_at, tally }

// To the nearest millimeter, from left to right.
fn middles_in(tab: BrowserTab) -> List<(F32, F32)> {
  present_bench(tab).world.ladders
    .map(ladder => (ladder.at.x.round(), ladder.at.y.round()))
    .sorted()
}

test "a ladder that the keys move onto another joins it only once it's clicked" with test_tabs {
  set_time_limit(8m)
  tab = open_chamber()
  for _ in 0..42 { tab.press("left") }
  wait(2s)
  expect middles_in(tab) == [(-46, 0), (0, 0), (4, 0)]
  press_at(tab, 4, 0)
  expect middles_in(tab) == [(-46, 0), (4, 0)]
}

test "a tool's key in the middle of a drag leaves the ladders unjoined" with test_tabs {
  set_time_limit(8m)
  tab = open_chamber()
  point_at(tab, -46, 0)
  tab.pointer_down()
  for step in 1..=42 {
    point_at(tab, F64(step) - 46, 0)
    wait(2s / 42)
  }

  tab.press("c")
  tab.pointer_up()
  wait(2s)
  expect middles_in(tab) == [(-4, 0), (0, 0), (46, 0)]
}

test "Remove on a bead near a lone ladder takes that ladder, and leaves the bead" with test_tabs {
  set_time_limit(4m)
  tab = viewer.open_still()
  choose_layout(tab, "Ring")
  for tool in ["Pour foam", "Remove"] {
    tab.click(tool)
    press_at(tab, 13, 13)
  }

  expect middles_in(tab).is_empty() and tally(tab) == "43 floating + 0 fallen = 43 poured"
  tab.click("Undo")
  expect middles_in(tab) == [(0, 0)]
}
