import shading { vec2 }
import ./gliding { loaded_plate }

test "a slow frame gets three steps, unless a plate that isn't hurried needs more" {
  (jump, steps) = each((0.0, 3), (0.9, 3), (1.5, 5), (5.5, 9), (8.0, 3), (30.0, 3))
  var player = loaded_plate(:foam)
  player.press(:carry, vec2(0, 20))
  player.move(vec2(0, 20 - F32(jump)))
  expect player.pace.steps_after(each(0.15, 60.0), player.world.rig) == steps
  expect player.pace.steps_after(1.0 / 60, player.world.rig) == 1
}
