// Arrangements to start from.
import math { tau }
import shading { Vec2, direction, vec2 }
import ./ladders { Ladder }
import ./rig { Reflector, Rig, Speaker, speaker_spacing }

pub table Layout | label: Str {
  banks          | "Two banks"
  bowls          | "Bowls"
  ring           | "Ring"
  echo           | "Echo plate"
  empty          | "Empty bench"
}

pub fn Layout.rig(self) -> Rig {
  match self {
    :banks => Rig { speakers: bank(28, -44) + bank(28, 44) }
    :bowls => Rig { speakers: bowl(-1) + bowl(1) }
    :ring => Rig { speakers: ring() }
    :echo => Rig {
      speakers: bank(28, -44),
      reflectors: [Reflector { from: vec2(-56, 20), to: vec2(56, 20) }],
    }
    :empty => Rig {}
  }
}

pub fn Layout.ladders(self) -> List<Ladder> {
  places: List<Vec2> = match self {
    :banks => [vec2(-46, 0), vec2(0, 0), vec2(46, 0)]
    :echo => [vec2(-24, 11), vec2(24, 11)]
    :bowls | :ring | :empty => [vec2(0, 0)]
  }

  places.map(at => Ladder { at })
}

// A level line of speakers that face the middle.
fn bank(count: Size, y: F32) -> List<Speaker> {
  List.filled_by(count, k => {
    Speaker {
      at: vec2((F32(k) - F32(count - 1) / 2) * speaker_spacing, y),
      facing: vec2(0, -y.sign()),
    }
  })
}

// A shallow arc, above the middle if `side` is -1 and below it if that's 1.
fn bowl(side: F32) -> List<Speaker> {
  radius: F32 = 150
  List.filled_by(17, k => {
    outward = direction(tau / 4 + F32(k - 8) * speaker_spacing / radius) * side
    Speaker { at: outward * radius + vec2(0, (45 - radius) * side), facing: -outward }
  })
}

fn ring() -> List<Speaker> {
  List.filled_by(48, k => {
    outward = direction((F32(k) + 0.5) * tau / 48)
    Speaker { at: outward * 45, facing: -outward }
  })
}
