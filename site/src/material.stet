// What beads are made of. They're all one size, so only their masses tell them apart in the sound.

// `mass` is in foam beads. `drag` is how quickly the air slows a bead, per second.
pub table Material | label: Str | mass: Int | drag: F32 {
  foam             | "Foam"     | 1         | 4.5
  wood             | "Wood"     | 3         | 3.5
  glass            | "Glass"    | 6         | 3.0
}
