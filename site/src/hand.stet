// The tinkerer's hand: what a press, a drag and a release do with each tool.
import shading { Vec2 }
import ./chamber
import ./targets { Target }
import ./world { World }

const steps_between_beads = 3

pub type Tool = carry | pour

// `lead` goes from the pointer to what it holds, so that nothing jumps when it's picked up.
type Grip = open | holding(target: Target, lead: Vec2) | pouring(steps: Int)

// `at` is none while the pointer is away.
pub type Hand {
  pub readonly tool: Tool = :carry,
  pub readonly at: Vec2? = none,
  grip: Grip = :open,
}

pub fn Hand.new() -> Hand { Hand {} }

pub fn Hand.choose(edit self, tool: Tool) {
  @tool = tool
  @grip = :open
}

pub fn Hand.press(edit self, edit world: World, at: Vec2) {
  @at = at
  @grip = match @tool {
    :carry => take_hold(edit world, at)
    :pour => {
      world.pour(world.jar, at)
      :pouring(1)
    }
  }
}

fn take_hold(edit world: World, at: Vec2) -> Grip {
  target = targets.find(world, at) else return :open
  match target {
    :row(focus, _) => :holding(target, world.foci[focus].at - at)
    :stray(place) => :holding(:row(world.add_focus(place), Vec2.zero()), place - at)
  }
}

pub fn Hand.move(edit self, edit world: World, at: Vec2) {
  @at = at
  if @grip is :holding(:row(focus, _), lead) {
    world.foci[focus].goal = chamber.nearest_in_air(at + lead)
  }
}

pub fn Hand.release(edit self, edit world: World) {
  if @grip is :holding(:row(focus, _), _) { world.merge_into(focus) }
  @grip = :open
}

pub fn Hand.leave(edit self) { @at = none }

pub fn Hand.step(edit self, edit world: World) {
  if @grip is :pouring(steps) and @at is some(at) {
    if steps == 0 { world.pour(world.jar, at) }
    @grip = :pouring((steps + 1) % steps_between_beads)
  }
}

pub fn Hand.is_holding(self) -> Bool { @grip is :holding(_, _) }

// What the hand holds, or else what a press would take.
pub fn Hand.target(self, world: World) -> Target? {
  if @grip is :holding(target, _) { return target }
  if @tool == :carry { targets.find(world, try @at) } else { none }
}
