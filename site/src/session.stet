// The page's state. The world is kept here and not on the GPU, so it outlasts the loss of one.
import shading { Vec2, vec2 }
import ./bench { Bench }
import ./chamber
import ./errands { Attempt, Errand }
import ./gliding { StepInFrame }
import ./hand { Hand, Tool }
import ./history { History }
import ./layouts { Layout }
import ./material { Material }
import ./show { Show }
import ./visit
import ./waves
import ./world { World }

pub var layout = visit.opening.layout
pub var world = visit.opening.world
pub var hand = Hand()

// The show runs until the tinkerer takes over.
pub var show: Show? = if visit.opens_with_show() { Show(@world) } else { none }

// It asks her to drag a row, so that has to carry it, and no refusal may hide those words.
tested claim if @show is not none { @hand.tool == :carry and not @hand.is_refused() }

pub var attempt: Attempt? = visit.opening.attempt

// An errand has to be done with the beads that it starts with.
tested claim if @attempt is not none { @hand.tool != :pour }

// This is true from a press of a ladder's key until the pointer moves.
pub var is_keyed = false

// There's one hand, so while a finger is down any other is ignored.
var pressed_pointer: Int? = none

pub var history = History<Bench>()

// A change that takes more than a moment. A press may find nothing to do, which isn't known until
// it's over, so the bench from before it waits here.
type Gesture = press(before: Bench) | arrow_keys
var gesture: Gesture? = none

pub fn bench() -> Bench { Bench { layout: @layout, world: @world, attempt: @attempt } }

fn begin_change() {
  end_gesture()
  @history.record(bench())
}

// Ends a change, an Undo or a Redo.
fn keep() { visit.keep(bench()) }

fn end_gesture() {
  if @gesture.take() is some(:press(before)) and @hand.has_acted { @history.record(before) }
}

// After this, the next arrow key begins another change.
pub fn end_arrow_keys() {
  if @gesture is some(:arrow_keys) { @gesture = none }
}

pub fn undo() {
  if @pressed_pointer is none and @history.undo(bench()) is some(before) { bring_back(before) }
}

pub fn redo() {
  if @pressed_pointer is none and @history.redo() is some(left) { bring_back(left) }
}

pub fn open_bench(shelved: Bench) {
  begin_change()
  bring_back(shelved)
}

fn bring_back(wanted: Bench) {
  (@layout, @world, @attempt) = (wanted.layout, wanted.world, wanted.attempt)
  choose_tool(if @hand.tool == :pour and @attempt is not none { :carry } else { @hand.tool })
  keep()
}

// `steps_left` is for this frame.
pub fn step(steps_left: Int) {
  @hand.step(edit @world)
  if edit @show is some(running) { running.step(edit @world) }
  @world.step(StepInFrame { steps_left, is_hand_holding: @hand.is_holding() })
  if edit @attempt is some(trying) {
    trying.step(@world)
    if trying.is_done() { visit.tick(trying.errand) }
  }
}

pub fn start_over(chosen: Layout) {
  begin_change()
  (@layout, @attempt) = (chosen, none)
  @world = World.stocked(chosen)
  @hand.choose(if chosen == :empty { :speakers } else { :carry })
  set_showing(@show is not none and chosen != :empty)
  keep()
}

pub fn start_errand(errand: Errand) {
  begin_change()
  (@layout, @attempt) = (errand.layout, Attempt(errand))
  @world = errand.set_up()
  choose_tool(:carry)
  keep()
}

pub fn leave_errand() {
  begin_change()
  @attempt = none
  keep()
}

pub fn toggle_show() {
  if @show is not none { return set_showing(false) }
  begin_change()
  set_showing(true)
  keep()
}

fn set_showing(is_showing: Bool) {
  @hand.release(edit @world)
  if is_showing {
    @attempt = none
    @hand.choose(:carry)
  }

  @show = if is_showing { Show(@world) } else { none }
}

pub fn toggle_waves() {
  end_arrow_keys()
  waves.toggle()
}

pub fn choose_tool(tool: Tool) {
  end_arrow_keys()
  @show = none
  @hand.choose(tool)
}

pub fn choose_jar(kind: Material) {
  end_arrow_keys()
  if @attempt is not none { return }
  @show = none
  @hand.choose_jar(kind)
}

pub fn nudge_ladder(by: Vec2) {
  is_in_run = @gesture is some(:arrow_keys)
  choose_tool(:carry)
  @is_keyed = true
  if @world.ladders.is_empty() { return }
  if not is_in_run { begin_change() }
  @gesture = :arrow_keys
  @world.nudge_keyed_ladder(by)
  keep()
}

pub fn choose_next_ladder() {
  choose_tool(:carry)
  @is_keyed = true
  @world.key_next_ladder()
}

pub fn press(event: PointerEvent) {
  if event.button != 0 or is_other_pointer(event) { return }
  @pressed_pointer = event.id
  @show = none
  end_gesture()
  @gesture = :press(bench())
  @hand.press(edit @world, place_of(event))
}

pub fn move(event: PointerEvent) {
  @is_keyed = false
  if not is_other_pointer(event) { @hand.move(edit @world, place_of(event)) }
}

pub fn release(event: PointerEvent) {
  if @pressed_pointer != event.id { return }
  @pressed_pointer = none
  @hand.release(edit @world)
  end_gesture()
  if @hand.has_acted { keep() }
}

pub fn leave(event: PointerEvent) {
  if not is_other_pointer(event) { @hand.leave() }
}

fn is_other_pointer(event: PointerEvent) -> Bool { @pressed_pointer is some(id) and id != event.id }

fn place_of(event: PointerEvent) -> Vec2 {
  canvas = vec2(F32(event.width), F32(event.height)).max(vec2(1, 1))
  camera = chamber.camera(canvas)
  camera.top_left + vec2(F32(event.x), F32(event.y)) / canvas * camera.size
}
