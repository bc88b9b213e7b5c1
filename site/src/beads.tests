fn poured(count: Int) -> Beads {
  var beads = Beads()
  for _ in 0..count { beads.pour(:foam, Vec2.zero(), Vec2.zero()) }
  beads
}

fn Beads.counts(self) -> (Int, Int, Int) { (@floating, @fallen, @poured) }

fn Beads.set_fallen(edit self, index: Int, is_fallen: Bool) {
  @update(index, Bead { ..@all[index], is_fallen })
}

test "a bead that lands is counted once, and floats again if it's lifted" {
  var beads = poured(3)
  beads.set_fallen(1, true)
  beads.set_fallen(1, true)
  expect beads.counts() == (2, 1, 3)
  beads.set_fallen(1, false)
  expect beads.counts() == (3, 0, 3)
}

test "a full chamber takes another bead only by draining a fallen one" {
  var beads = poured(401)
  expect beads.counts() == (400, 0, 400)
  beads.set_fallen(7, true)
  beads.pour(:glass, Vec2.zero(), Vec2.zero())
  expect beads.counts() == (400, 1, 401)
  expect beads.all.size == 400 and beads.all[399].material == :glass
}

test "the bead that drains is the oldest fallen one, and the rest keep their order" {
  var beads = Beads()
  for k in 0..400 { beads.pour(:foam, shading.vec2(F32(k), 0), Vec2.zero()) }
  for index in [5, 2] { beads.set_fallen(index, true) }
  beads.pour(:wood, Vec2.zero(), Vec2.zero())
  expect beads.all[..6].map(bead => bead.at.x) == [0, 1, 3, 4, 5, 6]
}
