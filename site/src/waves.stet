// The picture fades from bands to waves as `share` goes from 0.0 to 1.0.
import shading

pub var are_shown = false
pub var share: F32 = 0

pub fn toggle() { @are_shown = not @are_shown }

pub fn step() {
  @share = shading.saturate(@share + (if @are_shown { 0.06 } else { -0.06 }))
}
