import test_tabs { BrowserTab, css, open_tab, wait }
import ./viewer {
  choose_layout, color_at, drag, draw, is_brass, is_dark, is_rose, is_steel, open_chamber, point_at,
  press_at, start_errand, tally,
}
import ./world { World }

with test_tabs

test "the chamber shows speakers, and loud bands around each quiet spot" {
  set_time_limit(8m)
  tab = open_chamber()
  draw(tab)
  for x in [-46.0, 0.0, 46.0] {
    expect is_rose(color_at(tab, x, -3)) and is_rose(color_at(tab, x, 3))
    expect is_dark(color_at(tab, x + 9, 0))
  }

  // Each bank's horns point into the chamber.
  expect is_brass(color_at(tab, 2.9, -41.3)) and is_brass(color_at(tab, 2.9, 41.3))
  expect not is_brass(color_at(tab, 2.9, -47))
}

test "a dial's hand points to its speaker's step" {
  set_time_limit(8m)
  tab = open_chamber()
  draw(tab)
  speakers = World(:banks).rig.speakers
  for index in [3, 14, 40, 50] {
    (x, y) = (F64(speakers[index].at.x), F64(speakers[index].at.y))
    angle = (F64(speakers[index].step) * 11.25).to_radians()
    on_hand = color_at(tab, x + angle.sin() * 1.2, y - angle.cos() * 1.2)
    opposite = color_at(tab, x - angle.sin() * 1.2, y + angle.cos() * 1.2)
    expect on_hand.g > opposite.g + 50
  }
}

test "choosing glass takes the ring off a trap that's only safe for foam" {
  set_time_limit(8m)
  tab = open_chamber()
  draw(tab)
  expect viewer.has_ring(tab, 0, -24.9)
  tab.click("Pour glass")
  draw(tab)
  expect not viewer.has_ring(tab, 0, -24.9) and viewer.has_ring(tab, 0, 0.1)
}

test "rings are still judged for glass after a layout is chosen" {
  set_time_limit(8m)
  tab = open_chamber()
  tab.click("Pour glass")
  choose_layout(tab, "Two banks")
  draw(tab)
  expect not viewer.has_ring(tab, 0, -24.9) and viewer.has_ring(tab, 0, 0.1)
}

test "another layout shows its reflector, and the shadow behind it" {
  set_time_limit(8m)
  tab = open_chamber()
  choose_layout(tab, "Echo plate")
  draw(tab)
  expect is_steel(color_at(tab, 10, 20))
  expect is_dark(color_at(tab, -24, 30))
}

test "rows of each kind of bead float in marked traps, and are counted" {
  set_time_limit(8m)
  tab = open_chamber()
  wait(1500ms)
  draw(tab)
  expect viewer.shows_near(tab, 0, 0.2, viewer.is_glass)
  expect viewer.shows_near(tab, 0, 6.5, viewer.is_wood)
  expect viewer.shows_near(tab, 0, -12.5, viewer.is_foam)
  expect viewer.has_ring(tab, 0, 12.6)
  expect tally(tab) == "126 floating + 0 fallen = 126 poured"
}

test "rows beside an upright reflector are bright and counted, and it has no rings inside it" {
  set_time_limit(8m)
  tab = open_chamber()
  tab.click("Reflector")
  drag(tab, (0, -20), (0, 20), 1)
  wait(1s)
  for _ in 0..10 {
    wait(17ms)
    expect tally(tab) == "126 floating + 0 fallen = 126 poured"
  }

  draw(tab)
  expect is_steel(color_at(tab, 0, 3))
  for x in [-1.6, 1.6] {
    expect viewer.shows_near(tab, x, 6.2, viewer.is_wood)
    expect viewer.shows_near(tab, x, -12.6, viewer.is_foam)
  }

  expect not viewer.has_ring(tab, 0, 0.1) and not viewer.has_ring(tab, 0, 12.6)
  expect viewer.has_ring(tab, -0.3, -24.8) and viewer.has_ring(tab, 46, 12.6)
}

test "a dragged row follows the pointer, and its bands go with it" {
  set_time_limit(8m)
  tab = open_chamber()
  drag(tab, (46, 0), (55, -9), 9, time: 450ms)
  wait(1s)
  draw(tab)
  expect viewer.shows_near(tab, 55, -8.8, viewer.is_glass)
  expect is_rose(color_at(tab, 55, -12.5))
}

test "beads that are poured outside the sound are seen to fall, and are counted" {
  set_time_limit(8m)
  tab = open_chamber()
  choose_layout(tab, "Empty bench")
  tab.click("Pour wood")
  press_at(tab, -30, 45)
  expect tally(tab) == "1 floating + 0 fallen = 1 poured"
  wait(1s)
  expect tally(tab) == "0 floating + 1 fallen = 1 poured"
  draw(tab)
  expect [-32.0, -30.0, -28.0].any(x => viewer.shows_near(tab, x, 58, is_brass))

  // The funnel takes the color of its beads.
  expect viewer.is_wood(color_at(tab, -30, 38))
}

test "beads that are jammed between three plates are counted as fallen" {
  set_time_limit(8m)
  tab = open_chamber()
  tab.set_frame_rate(20)
  choose_layout(tab, "Empty bench")
  tab.click("Reflector")
  drag(tab, (4, 18), (2, -20), 10)
  drag(tab, (0, -24), (0, 20), 10)
  drag(tab, (20, 16), (-8, -18), 10)
  tab.click("Pour foam")
  drag(tab, (1, -12), (1, -12), 1, time: 1500ms)
  wait(10s)
  for _ in 0..10 {
    wait(50ms)
    expect tally(tab) == "0 floating + 31 fallen = 31 poured"
  }
}

test "speakers that are drawn on the empty bench show there, and sound ahead of them" {
  set_time_limit(8m)
  tab = open_chamber()
  choose_layout(tab, "Empty bench")
  tab.click("Speakers")
  drag(tab, (-14.5, 30), (16, 30), 1)
  draw(tab)
  expect is_brass(color_at(tab, 2.9, 27.3))
  expect not is_dark(color_at(tab, 0, 0)) and is_dark(color_at(tab, 3, 40))
}

test "the page opens with a show, which a press stops" {
  set_time_limit(8m)
  tab = viewer.open_show()
  wait(1400ms)
  draw(tab)
  expect viewer.shows_near(tab, -46, 13.2, viewer.is_glass)
  expect tab.has_text(css(".hint"), "Watch the dials turn")
  point_at(tab, 80, 0)
  tab.pointer_down()
  expect tab.texts(css(".hint")) == ["Drag a row to carry it. Heavy beads fall out if you hurry."]
}

test "dragging a row takes over from the show, though Remove was chosen before it" {
  set_time_limit(8m)
  tab = open_chamber()
  tab.click("Remove")
  tab.click("Show")
  expect tab.is_visible("Drag a row to take over.")
  drag(tab, (46, 0), (47, 0), 1)
  wait(1500ms)
  expect tally(tab) == "126 floating + 0 fallen = 126 poured"
}

test "an errand shows its hoop, is delivered by dragging, and leads to the next" {
  set_time_limit(8m)
  tab = open_chamber()
  start_errand(tab, "First delivery")
  expect tab.is_visible("0 of 4 in the hoop.") and tab.is_disabled("Pour wood")
  draw(tab)
  expect viewer.is_gold(color_at(tab, 38, -12)) and not viewer.is_gold(color_at(tab, 30, -12))

  drag(tab, (-30, -2), (30, -12), 20, time: 2s)
  wait(1500ms)
  expect tab.is_visible("Delivered!")
  tab.click("Next errand")
  point_at(tab, 52, 6)
  tab.pointer_down()
  point_at(tab, -60, -10)
  wait(2s)
  expect tab.is_visible("Too much of the glass has fallen.")
}

test "the lift is delivered whole through a jump of the pointer, and on slow frames" {
  set_time_limit(8m)
  (speed, frame_rate, jump) =
    each((20.0, 60, 3.0), (20.0, 60, 0.0), (35.0, 20, 0.0), (25.0, 16, 0.0))
  tab = open_chamber()
  tab.set_frame_rate(20)
  start_errand(tab, "The lift")
  drag(tab, (-24, 11), (16, 11), 40, time: 2s)
  wait(2s)
  tab.set_frame_rate(frame_rate)
  point_at(tab, -30, 20)
  tab.pointer_down()
  var y = 20.0, frame = 0
  while y > -5 {
    frame += 1
    rise = if frame == frame_rate / 2 and jump > 0 { jump } else { speed / F64(frame_rate) }
    y = max(y - rise, -5)
    point_at(tab, -30, y)
    wait(1s / frame_rate)
  }

  tab.pointer_up()
  tab.set_frame_rate(20)
  wait(2s)
  expect tally(tab) == "28 floating + 0 fallen = 28 poured" and tab.is_visible("Delivered!")
}

test "the waves are squeezed on one side of a quiet line, and stretched on the other" {
  set_time_limit(8m)
  tab = open_chamber()
  tab.click("Waves")
  wait(400ms)
  draw(tab)
  (above, below) = (color_at(tab, 0, -3), color_at(tab, 0, 3))
  expect (above.r - above.b) * (below.r - below.b) < -1000
}

test "whatever is pressed, the session keeps its claims" {
  set_time_limit(4m)
  tab = open_tab("/")
  tab.press(each("c", "1", "t", "s", "r", "x"))
  tab.press("p")
  tab.run_random_steps(40)
  expect tab.is_visible("Beads on Silent Sound")
}

fn pour_ten(tab: BrowserTab) {
  for _ in 0..10 { press_at(tab, -60, -40) }
}

test "the chamber doesn't jump under the pointer when the count gains a digit" {
  set_time_limit(4m)
  tab = open_tab("/")
  tab.resize(960, 720)
  choose_layout(tab, "Empty bench")
  tab.click("Pour foam")
  before = tab.bounding_box(css("canvas"))
  pour_ten(tab)
  expect tally(tab) == "10 floating + 0 fallen = 10 poured"
  expect tab.bounding_box(css("canvas")) == before
}

test "every tool is on the screen of a small phone" {
  tab = open_tab("/")
  tab.resize(320, 600)
  box = tab.bounding_box("Remove")
  expect box.x + box.width <= 320
}

// These widths are closer together than the two digits that the count gains.
test "at any width the page fits, and the count doesn't move the chamber" {
  set_time_limit(4m)
  tab = open_tab("/")
  choose_layout(tab, "Empty bench")
  tab.click("Pour foam")
  widths = List.filled_by(45, k => 320 + 18 * k)
  before = chambers_at(tab, widths)
  pour_ten(tab)
  expect chambers_at(tab, widths) == before
}

fn chambers_at(tab: BrowserTab, widths: [Int]) -> List<test_tabs.BoundingBox> {
  widths.map(width => {
    tab.resize(width, 720)
    expect not tab.overflows_horizontally(css("html"))
    tab.bounding_box(css("canvas"))
  })
}

test "the beads are still there after the GPU is lost and found" {
  set_time_limit(8m)
  tab = open_chamber()
  choose_layout(tab, "Bowls")
  tab.lose_gpu(missing_for: 1s)
  wait(2200ms)
  draw(tab)
  expect viewer.shows_near(tab, 0, 0.2, viewer.is_glass)
  expect tally(tab) == "42 floating + 0 fallen = 42 poured"
}

test "a browser with no GPU is told so" {
  tab = open_tab("/")
  wait(100ms)
  expect tab.is_visible("This page needs a browser with WebGPU.")
}
