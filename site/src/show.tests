import ./layouts { Layout }

fn perform(edit show: Show, edit world: World, until: Act) {
  while show.act() != until {
    show.step(edit world)
    world.step()
  }
}

fn floating(world: World, kind: Material) -> Int {
  world.beads.all.count(bead => bead.material == kind and not bead.is_fallen)
}

test "the first dance drops nothing, the hurried one drops glass, and the refill brings it back" {
  set_time_limit(4m)
  var world = World.stocked(:banks)
  var show = Show(world)
  perform(edit show, edit world, :garland)
  expect world.beads.fallen == 0
  perform(edit show, edit world, :hurry)
  before = floating(world, :glass)
  perform(edit show, edit world, :refill)
  expect floating(world, :glass) < before / 2 and floating(world, :foam) > 60
  perform(edit show, edit world, :swell)
  expect floating(world, :glass) >= 9
}

test "a whole show leaves beads afloat in every layout that has speakers" {
  set_time_limit(4m)
  var world = World.stocked(each(Layout.bowls, :ring, :echo))
  var show = Show(world)
  perform(edit show, edit world, :weave)
  expect world.beads.floating > 30
}

test "a show with no ladders pours nothing" {
  var world = World(:empty)
  world.remove_ladder(0)
  var show = Show(world)
  perform(edit show, edit world, :weave)
  expect world.beads.poured == 0
}
