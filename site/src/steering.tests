import shading { vec2 }
import ./layouts { Layout }
import ./motion { bead_radius }
import ./traps

fn holds_glass(rig: Rig, at: Vec2, within: F32 = 0.5) -> Bool {
  traps.find_safe(rig, [Ladder { at }], [], :glass).any(trap => (trap.at - at).length() < within)
}

test "a trap that bears glass can be put anywhere between the banks" {
  at = vec2(each(-70.0, -13.3, 0.0, 41.0), each(-25.0, -1.7, 0.0, 22.0))
  var rig = Layout.banks.rig()
  retime(edit rig, [Ladder { at }])
  expect holds_glass(rig, at)
  expect not holds_glass(rig, at + vec2(0, 3))
}

test "every layout with speakers makes all of its traps at once" {
  layout = each(Layout.banks, :bowls, :ring, :echo)
  var rig = layout.rig()
  retime(edit rig, layout.ladders())
  for ladder in layout.ladders() { expect holds_glass(rig, ladder.at, within: bead_radius) }
}

test "a small move changes no timing by more than two steps" {
  var before = Layout.banks.rig()
  retime(edit before, [Ladder { at: vec2(10, 0) }])
  var after = copy before
  retime(edit after, [Ladder { at: vec2(10.3, 0.2) }])
  expect after != before
  for index, speaker in after.speakers {
    change = (Int(speaker.step) - before.speakers[index].step).floor_mod(32)
    expect change <= 2 or change >= 30
  }
}

test "speakers keep their timings if there's no ladder that they can reach" {
  var rig = Rig { speakers: [Speaker { at: vec2(0, 0), facing: vec2(0, 1), step: 5 }] }
  retime(edit rig, [])
  retime(edit rig, [Ladder { at: vec2(0, -20) }])
  retime(edit rig, [Ladder { at: vec2(0, 0) }])
  expect rig.speakers[0].step == 5
}
