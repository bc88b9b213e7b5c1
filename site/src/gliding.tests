import shading { vec2 }

test "a plate's stride depends on the frame only while the hand holds something" {
  is_hand_holding = each(false, true)
  var sent = Reflector { from: vec2(0, 0), to: vec2(20, 0) }
  send(edit sent, Ends { from: vec2(0, 1), to: vec2(20, 1) })
  var slow = copy sent
  step(edit sent, StepInFrame { steps_left: 1, is_hand_holding })
  step(edit slow, StepInFrame { steps_left: 3, is_hand_holding })
  expect (slow == sent) == not is_hand_holding
}
