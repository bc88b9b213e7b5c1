// What beads are made of. They're all one size, so only their masses tell them apart in the sound.

// `mass` is in foam beads. `drag` is how quickly the air slows a bead, per second.
pub table Material | mass: Int | drag: F32 {
  foam             | 1         | 4.5
  wood             | 3         | 3.5
  glass            | 6         | 3.0
}
