// The bench that's on the page, with the hand and the show that act on it. The world is kept here
// and not on the GPU, so it outlasts the loss of one. Nothing here knows what counts as a change.
import shading { Vec2 }
import ./bench { Bench }
import ./errands { Attempt, Errand }
import ./gliding { StepInFrame }
import ./hand { Hand, Tool }
import ./layouts { Layout }
import ./material { Material }
import ./show { Show }
import ./visit
import ./world { World }

pub var layout = visit.opening.layout
pub var world = visit.opening.world
pub var hand = Hand()

// The show runs until the tinkerer takes over.
pub var show: Show? = if visit.opens_with_show() { Show(@world) } else { none }

// It asks her to drag a row, so that has to carry it, and no refusal may hide those words.
tested claim if @show is not none { @hand.tool == :carry and not @hand.is_refused() }

pub var attempt: Attempt? = visit.opening.attempt

// An errand has to be done with the beads that it starts with.
tested claim if @attempt is not none { @hand.tool != :pour }

pub fn bench() -> Bench { Bench { layout: @layout, world: @world, attempt: @attempt } }

pub fn bring_back(wanted: Bench) {
  (@layout, @world, @attempt) = (wanted.layout, wanted.world, wanted.attempt)
  choose_tool(if @hand.tool == :pour and @attempt is not none { :carry } else { @hand.tool })
}

// `steps_left` is for this frame.
pub fn step(steps_left: Int) {
  @hand.step(edit @world)
  if edit @show is some(running) { running.step(edit @world) }
  @world.step(StepInFrame { steps_left, is_hand_holding: @hand.is_holding() })
  if edit @attempt is some(trying) {
    trying.step(@world)
    if trying.is_done() { visit.tick(trying.errand) }
  }
}

pub fn start_over(chosen: Layout) {
  (@layout, @attempt) = (chosen, none)
  @world = World.stocked(chosen)
  @hand.choose(if chosen == :empty { :speakers } else { :carry })
  @show = if @show is not none and chosen != :empty { Show(@world) } else { none }
}

pub fn start_errand(errand: Errand) {
  (@layout, @attempt) = (errand.layout, Attempt(errand))
  @world = errand.set_up()
  choose_tool(:carry)
}

pub fn leave_errand() { @attempt = none }

pub fn start_show() {
  @hand.release(edit @world)
  @hand.choose(:carry)
  (@attempt, @show) = (none, Show(@world))
}

pub fn stop_show() { @show = none }

pub fn choose_tool(tool: Tool) {
  stop_show()
  @hand.choose(tool)
}

pub fn choose_jar(kind: Material) {
  if @attempt is not none { return }
  stop_show()
  @hand.choose_jar(kind)
}

pub fn nudge_keyed_ladder(by: Vec2) { @world.nudge_keyed_ladder(by) }
pub fn key_next_ladder() { @world.key_next_ladder() }

pub fn press(at: Vec2) {
  stop_show()
  @hand.press(edit @world, at)
}

pub fn move(at: Vec2) { @hand.move(edit @world, at) }
pub fn release() { @hand.release(edit @world) }
pub fn leave() { @hand.leave() }
