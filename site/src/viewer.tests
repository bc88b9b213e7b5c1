// Helpers for the page's tests, which name places in the chamber's millimeters.
import test_tabs { BrowserTab, TestColor, css, open_blank_tab, wait }
import ./bench { Bench }
import ./shelf { Entry }

pub fn open_show() -> BrowserTab {
  tab = open_blank_tab()
  tab.add_gpu()
  tab.resize(960, 720)
  tab.visit("/")
  tab.set_gpu_drawing(false)
  tab
}

// The same with the show stopped, so that everything stays where it began.
pub fn open_chamber() -> BrowserTab {
  tab = open_show()
  tab.click("Show")
  tab
}

// The same in a tab with no GPU, where no frame ever comes. That makes a test quick.
pub fn open_still() -> BrowserTab {
  tab = test_tabs.open_tab("/")
  tab.click("Show")
  tab
}

// The same on a small tablet.
pub fn open_on_tablet() -> BrowserTab {
  tab = open_blank_tab()
  tab.add_gpu()
  tab.add_touch_screen()
  tab.resize(900, 560)
  tab.visit("/")
  tab.set_gpu_drawing(false)
  tab.tap("Show")
  tab
}

pub fn reload(tab: BrowserTab) {
  tab.reload()
  tab.set_gpu_drawing(false)
}

// The GPU is drawn in software, so it only draws just before a test looks.
pub fn draw(tab: BrowserTab) {
  tab.set_gpu_drawing(true)
  wait(35ms)
  tab.set_gpu_drawing(false)
}

// This doesn't use the page's camera, so that a mistake there can't hide itself.
fn on_canvas(tab: BrowserTab, x: F64, y: F64) -> (F64, F64) {
  box = tab.bounding_box(css("canvas"))
  scale = min(box.width / 186, box.height / 116)
  (box.width / 2 + x * scale, box.height / 2 + (y - 4) * scale)
}

pub fn color_at(tab: BrowserTab, x: F64, y: F64) -> TestColor {
  (left, top) = on_canvas(tab, x, y)
  tab.color_at(css("canvas"), left, top)
}

// Looks along a bead's width, since a row's beads may lie anywhere along it.
pub fn shows_near(tab: BrowserTab, x: F64, y: F64, is_wanted: fn(TestColor) -> Bool) -> Bool {
  [0.0, -0.5, 0.5, -1.0, 1.0].any(aside => is_wanted(color_at(tab, x + aside, y)))
}

// Looks for the top of a safe trap's ring, which its row doesn't hide.
pub fn has_ring(tab: BrowserTab, x: F64, y: F64) -> Bool {
  [1.5, 1.3, 1.7, 1.1, 1.9].any(above => is_mint(color_at(tab, x, y - above)))
}

pub fn point_at(tab: BrowserTab, x: F64, y: F64) {
  (left, top) = on_canvas(tab, x, y)
  tab.point_at(css("canvas"), left, top)
}

pub fn finger_down(tab: BrowserTab, finger: Int, x: F64, y: F64) {
  (left, top) = on_canvas(tab, x, y)
  tab.finger_down(css("canvas"), left, top, finger: finger)
}

pub fn finger_move(tab: BrowserTab, finger: Int, x: F64, y: F64) {
  (left, top) = on_canvas(tab, x, y)
  tab.finger_move(css("canvas"), left, top, finger: finger)
}

pub fn choose_layout(tab: BrowserTab, label: Str) {
  tab.click("Layout")
  tab.click(test_tabs.role(:option, label))
}

pub fn is_dark(color: TestColor) -> Bool { color.r < 45 and color.g < 45 and color.b < 70 }

pub fn is_rose(color: TestColor) -> Bool {
  color.r > 140 and color.r > color.g + 50 and color.b > 120
}

pub fn is_brass(color: TestColor) -> Bool { color.r > 100 and color.r > color.g > color.b }
pub fn is_steel(color: TestColor) -> Bool { 110 < color.r < color.b < color.r + 35 }
pub fn is_foam(color: TestColor) -> Bool { color.r > 190 and color.g > 190 and color.b > 180 }
pub fn is_wood(color: TestColor) -> Bool { color.r > 180 and color.g > 110 and color.b < 100 }
pub fn is_glass(color: TestColor) -> Bool { color.r < 100 and color.b > color.g > 130 }

pub fn is_mint(color: TestColor) -> Bool {
  color.g > 120 and color.g > color.r + 20 and color.g > color.b
}

pub fn is_gold(color: TestColor) -> Bool { color.r > 220 and color.g > 190 and color.b < 150 }

pub fn start_errand(tab: BrowserTab, title: Str) {
  tab.click("Errands")
  tab.click(css("[role=menuitem]", text: title))
}

pub fn press_at(tab: BrowserTab, x: F64, y: F64) {
  point_at(tab, x, y)
  tab.pointer_down()
  tab.pointer_up()
}

// Drags in a straight line, in some even moves.
pub fn drag(tab: BrowserTab, from: (F64, F64), to: (F64, F64), moves: Int, time: Duration = 0s) {
  point_at(tab, from.0, from.1)
  tab.pointer_down()
  for k in 1..=moves {
    share = F64(k) / F64(moves)
    point_at(tab, from.0 + (to.0 - from.0) * share, from.1 + (to.1 - from.1) * share)
    wait(time / moves)
  }

  tab.pointer_up()
}

pub fn tally(tab: BrowserTab) -> Text { tab.texts(css(".tally")).join("") }
pub fn layout_name(tab: BrowserTab) -> Text { tab.texts(css("[aria-label=Layout]")).join("") }

pub fn is_on(tab: BrowserTab, button: Str) -> Bool {
  pressed = tab.attribute(button, "aria-pressed")
  expect pressed == "true" or pressed == "false"
  pressed == "true"
}

// Goes back as far as Undo will.
pub fn count_undos(tab: BrowserTab) -> Int {
  var count = 0
  while tab.is_enabled("Undo") {
    tab.click("Undo")
    count += 1
  }

  count
}

// The errands that are ticked in their menu.
pub fn ticks(tab: BrowserTab) -> List<Text> {
  tab.click("Errands")
  items = tab.texts(css("[role=menuitem]"))
  tab.press("escape")
  items.filter(item => item.ends_with("done")).map(item => Text(item.cut(',').0.trim()))
}

// What the next visit would open on.
pub fn kept_text(tab: BrowserTab) -> Text {
  tab.stored(:local, "bench") else panic("nothing is kept")
}

pub fn kept_bench(tab: BrowserTab) -> Bench {
  Bench.read(kept_text(tab)) else panic("it's unreadable")
}

// What's in the chamber now. This reads it by way of the shelf, and leaves nothing there.
pub fn present_bench(tab: BrowserTab) -> Bench {
  tab.click("Shelf")
  tab.type("Name", "now")
  for button in ["Save", "Close"] { tab.click(button) }
  text = tab.stored(:unsent, "shelf/now") else panic("it wasn't saved")
  tab.store(:unsent, "shelf/now", none)
  Bench.read(Entry.read("now", text).bench) else panic("it's unreadable")
}

pub type Damage = cut_short | timing | ladders | bead | counts

// Damages the text of a bench that has a speaker, a ladder and a bead.
pub fn damaged(text: Str, damage: Damage) -> Text {
  ladder = `{"at":{"x":70,"y":9},"axis":{"x":0,"y":1}},`
  match damage {
    :cut_short => text.first_bytes(text.size / 2)
    :timing => with_value(text, `"step":`, "32")
    :ladders => text.replace(`"foci":[`, `"foci":[` + ladder.repeat(5))
    :bead => with_value(text, `"foam","at":{"x":`, "900")
    :counts => with_value(text, `"fallen":`, "1")
  }
}

// Replaces the number after the first `label`.
fn with_value(text: Str, label: Str, value: Str) -> Text {
  (before, some(after)) = text.cut_text(label) else panic("there's nothing to damage")
  "{before}{label}{value}{after[after.bytes.skip(0, ascii_set("-.0123456789"))..]}"
}
