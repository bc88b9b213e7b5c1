import ./layouts { Layout }

fn perform(edit show: Show, edit stage: World, until: Act) {
  while show.act() != until {
    show.step(edit stage)
    stage.step()
  }
}

fn floating(stage: World, kind: Material) -> Int {
  stage.beads.all.count(bead => bead.material == kind and not bead.is_fallen)
}

test "the first dance drops nothing, the hurried one drops glass, and the refill brings it back" {
  set_time_limit(4m)
  var stage = World.stocked(:banks)
  var show = Show(stage)
  perform(edit show, edit stage, :garland)
  expect stage.beads.fallen == 0
  perform(edit show, edit stage, :hurry)
  before = floating(stage, :glass)
  perform(edit show, edit stage, :refill)
  expect floating(stage, :glass) < before / 2 and floating(stage, :foam) > 60
  perform(edit show, edit stage, :swell)
  expect floating(stage, :glass) >= 9
}

test "a whole show leaves beads afloat in every layout that has speakers" {
  set_time_limit(4m)
  var stage = World.stocked(each(Layout.bowls, :ring, :echo))
  var show = Show(stage)
  perform(edit show, edit stage, :weave)
  expect stage.beads.floating > 30
}

test "a show with no ladders pours nothing" {
  var stage = World(:empty)
  stage.remove_ladder(0)
  var show = Show(stage)
  perform(edit show, edit stage, :weave)
  expect stage.beads.poured == 0
}
