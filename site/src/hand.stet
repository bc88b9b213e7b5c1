// The tinkerer's hand: what a press, a drag and a release do with each tool.
import shading { Vec2 }
import ./arranging
import ./chamber { nearest_in_air }
import ./gliding
import ./ladders
import ./material { Material }
import ./targets { Target }
import ./world { World }

const steps_between_beads = 3

pub type Tool = carry | pour | trap | speakers | reflector | remove

// `lead` goes from the pointer to what it holds, so that nothing jumps when it's picked up. A hand
// that was `refused` a ladder holds nothing, and stays so after it lets go.
type Grip =
  | open
  | holding(target: Target, lead: Vec2)
  | pouring(steps: Int)
  | laying
  | removing
  | refused

// `jar` is the kind of bead that was last chosen for pouring. `at` is none while the pointer is
// away. `has_acted` is whether the latest press, with its drag, has found anything to do.
pub type Hand {
  pub readonly tool: Tool = :carry,
  pub readonly jar: Material = :foam,
  pub readonly at: Vec2? = none,
  pub readonly has_acted: Bool = false,
  grip: Grip = :open,
}
  claim if @grip is :pouring(_) { @tool == :pour }
  claim if @grip is :holding(_, _) | :laying { @has_acted }
  claim if @grip is :refused { not @has_acted }
  claim every method except [press] { @has_acted or not old @has_acted }
  claim every method except [choose_jar] { @jar == old @jar }
  claim every method except [choose, choose_jar, press] { @is_refused() == old @is_refused() }

pub fn Hand.new() -> Hand { Hand {} }

pub fn Hand.choose(edit self, tool: Tool) {
  claim not @is_refused()

  @tool = tool
  @grip = :open
}

pub fn Hand.choose_jar(edit self, kind: Material) {
  claim @jar == kind and not @is_refused()

  @jar = kind
  @choose(:pour)
}

pub fn Hand.press(edit self, edit world: World, at: Vec2) {
  claim if @tool != :pour { world.beads.are_same_as(old world.beads) }

  // Only Remove can cost a ladder, unless the press puts another on it.
  claim @tool == :remove
    or identical(world.ladders, old world.ladders)
    or (@grip is :holding(:row(held, _), _)
      and ladders.keeps_those_clear_of(world.ladders[held].at, old world.ladders, world.ladders))

  spec asked = place_asked_for(old world, old @tool, at)
  claim @is_refused() == (asked is some(place) and ladders.has_no_room_at(old world.ladders, place))
  claim if @is_refused() { identical(world, old world) }
  claim @has_acted or world.looks_same_as(old world)

  @at = at
  @has_acted = false
  @grip = match @tool {
    :carry => take_hold(edit world, at)
    :pour => {
      @has_acted = pour(edit world, @jar, at)
      :pouring(1)
    }
    :trap => hold_new_ladder(edit world, at, Vec2.zero())
    :speakers => if arranging.add_speaker(edit world.rig, at) { :laying } else { :open }
    :reflector => lay_reflector(edit world, at)
    :remove => {
      if targets.find(world, at) is some(target) { @has_acted = remove(edit world, target) }
      :removing
    }
  }

  if @grip is :holding(_, _) | :laying { @has_acted = true }
}

// Where a press asks for a new ladder, if it does.
spec fn place_asked_for(world: World, tool: Tool, at: Vec2) -> Vec2? {
  if tool == :trap { return at }
  if tool == :carry and targets.find(world, at) is some(:stray(bead)) { bead } else { none }
}

fn take_hold(edit world: World, at: Vec2) -> Grip {
  target = targets.find(world, at) else return :open
  match target {
    :row(ladder, _) => :holding(target, world.ladders[ladder].at - at)
    :stray(place) => hold_new_ladder(edit world, place, place - at)
    :dial(index) => :holding(target, world.rig.speakers[index].at - at)
    :horn(_) => :holding(target, Vec2.zero())
    :plate(index) => :holding(target, gliding.arrived(world.rig.reflectors[index]).center() - at)
    :plate_end(index) => {
      edit reflector = world.rig.reflectors[index]
      reflector = reflector.ending_near(at)
      :holding(target, gliding.arrived(reflector).to - at)
    }
  }
}

fn hold_new_ladder(edit world: World, place: Vec2, lead: Vec2) -> Grip {
  ladder = world.add_ladder(place) else return :refused
  :holding(:row(ladder, Vec2.zero()), lead)
}

fn lay_reflector(edit world: World, at: Vec2) -> Grip {
  if not arranging.add_reflector(edit world.rig, at) { return :open }
  :holding(:plate_end(world.rig.reflectors.size - 1), Vec2.zero())
}

fn drag(edit world: World, target: Target, to: Vec2) {
  match target {
    :row(ladder, _) => world.steer(ladder, to)
    :dial(index) => world.rig.speakers[index].at = nearest_in_air(to)
    :horn(index) => arranging.aim(edit world.rig.speakers[index], to)
    :plate(index) => arranging.slide(edit world.rig.reflectors[index], to)
    :plate_end(index) => arranging.stretch(edit world.rig.reflectors[index], to)
    :stray(_) => {}
  }
}

// Returns false if the chamber is too full of floating beads.
fn pour(edit world: World, kind: Material, at: Vec2) -> Bool {
  before = world.beads.poured
  world.pour(kind, at)
  world.beads.poured > before
}

// Returns false for a stray bead, which can't be removed.
fn remove(edit world: World, target: Target) -> Bool {
  match target {
    :row(ladder, _) => world.remove_ladder(ladder)
    :dial(index) | :horn(index) => _ = world.rig.speakers.remove(index)
    :plate(index) | :plate_end(index) => _ = world.rig.reflectors.remove(index)
    :stray(_) => return false
  }

  true
}

pub fn Hand.move(edit self, edit world: World, at: Vec2) {
  claim world.beads.are_same_as(old world.beads)
  claim world.ladders.size == old world.ladders.size
  claim if @is_refused() { identical(world, old world) }
  claim @has_acted or identical(world, old world)

  @at = at
  match @grip {
    :holding(target, lead) => drag(edit world, target, at + lead)
    :laying => arranging.extend_line(edit world.rig, at)
    // A sweep takes only speakers, so that it can't drop a whole ladder by accident.
    :removing => if targets.speaker_near(world.rig, at) is some(target) {
      if remove(edit world, target) { @has_acted = true }
    }
    :open | :pouring(_) | :refused => {}
  }
}

pub fn Hand.release(edit self, edit world: World) {
  claim world.beads.are_same_as(old world.beads)
  claim if old @grip is :holding(:row(held, _), _) {
    ladders.has_only_joined(held, old world.ladders, world.ladders)
      and world.ladders.last() is some(joiner)
      and ladders.is_on_course(joiner, (old world.ladders)[held], old world.rig)
  } else {
    identical(world, old world)
  }

  claim @has_acted or identical(world, old world)

  if @grip is :holding(:row(ladder, _), _) { world.set_down_ladder(ladder) }
  if not @is_refused() { @grip = :open }
}

pub fn Hand.leave(edit self) { @at = none }

pub fn Hand.step(edit self, edit world: World) {
  claim if @tool != :pour { world.beads.are_same_as(old world.beads) }
  claim identical(world.ladders, old world.ladders)
  claim if @is_refused() { identical(world, old world) }
  claim @has_acted or world.looks_same_as(old world)

  if @grip is :pouring(steps) and @at is some(at) {
    if steps == 0 and pour(edit world, @jar, at) { @has_acted = true }
    @grip = :pouring((steps + 1) % steps_between_beads)
  }
}

pub fn Hand.is_holding(self) -> Bool { @grip is :holding(_, _) }

// Whether the last press asked for a ladder that there was no room for.
pub fn Hand.is_refused(self) -> Bool { @grip is :refused }

// What the hand holds, or else what a press would take.
pub fn Hand.target(self, world: World) -> Target? {
  if @grip is :holding(target, _) { return target }
  if @tool is :carry | :remove { targets.find(world, try @at) } else { none }
}
