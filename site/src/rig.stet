// The parts that a tinkerer arranges. Lengths are in millimeters from the middle of the chamber,
// and y runs down.
import shading { Vec2, clamp }
import ./timing { Step }

pub const speaker_radius: F32 = 2.3
pub const speaker_spacing: F32 = 5.8

// Half of a reflector's thickness.
pub const plate_radius: F32 = 0.7

// `facing` is 1.0 long.
pub data Speaker { at: Vec2, facing: Vec2, step: Step = 0 }

// A flat plate, which echoes from both faces. Its ends are never at the same place. `goal` is
// where they're gliding to, which gliding.stet looks after.
pub data Reflector { from: Vec2, to: Vec2, goal: Ends? = none }
pub data Ends { from: Vec2, to: Vec2 }

pub data Rig { speakers: List<Speaker> = [], reflectors: List<Reflector> = [] }

pub fn Speaker.mouth(self) -> Vec2 { @at + @facing * 3.5 }

pub fn Reflector.center(self) -> Vec2 { (@from + @to) / 2 }
pub fn Reflector.length(self) -> F32 { (@to - @from).length() }
pub fn Reflector.along(self) -> Vec2 { (@to - @from) / @length() }

pub fn Reflector.nearest_point(self, at: Vec2) -> Vec2 {
  @from + @along() * clamp((at - @from).dot(@along()), 0, @length())
}

// The same plate, with `to` as the end that's nearer to a place.
pub fn Reflector.ending_near(self, at: Vec2) -> Reflector {
  if (@from - at).length() < (@to - at).length() {
    goal = @goal.map(ends => Ends { from: ends.to, to: ends.from })
    Reflector { from: @to, to: @from, goal }
  } else {
    self
  }
}

// Where a place appears to be in the plate, as in a mirror.
pub fn Reflector.mirrored(self, at: Vec2) -> Vec2 {
  across = (@to - @from).perpendicular()
  at - across * (2 * (at - @from).dot(across) / across.length_squared())
}
