const center = vec2(40, 30)

// `force` is given the offset from the trap's center.
fn is_safe(material: Material, force: fn(Vec2) -> Vec2) -> Bool {
  reading = measure(center, at => force(at - center)) else return false
  SafeTrap.judge(reading, material) is not none
}

test "a bowl is safe for just the beads that it can bear" {
  // At the ring this pushes back with the weight of 4.5 foam beads.
  expect is_safe(:foam, offset => offset * -3)
  expect is_safe(:wood, offset => offset * -3)
  expect not is_safe(:glass, offset => offset * -3)
}

test "a force that only equals the bead's weight doesn't bear it" {
  expect not is_safe(:wood, offset => offset * -2)
}

test "silence, an updraft, a trough and a saddle aren't safe" {
  expect not is_safe(:foam, _ => Vec2.zero())
  expect not is_safe(:foam, _ => vec2(0, -50))
  expect not is_safe(:foam, offset => offset * vec2(0, -50))
  expect not is_safe(:foam, offset => offset * vec2(5, -50))
}

test "a strong trap with feeble sides is safe only for a light bead" {
  expect is_safe(:foam, offset => offset * vec2(-0.5, -50))
  expect not is_safe(:wood, offset => offset * vec2(-0.5, -50))
}

test "a leak on any one side is enough to make a trap unsafe" {
  (x, y) = sides[each(0..side_count)]
  expect x * x + y * y == 625
  leak = vec2(F32(x), F32(y)) * 0.06
  expect not is_safe(:foam, offset => if (offset - leak).length() < 0.1 {
    offset
  } else {
    offset * -50
  })
}

test "a force that isn't a number is never safe" {
  expect not is_safe(:foam, offset => offset * F32.nan())
  expect not is_safe(:foam, offset => offset * -F32.infinity())
}
