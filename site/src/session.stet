// The page's state. The world is kept here and not on the GPU, so it outlasts the loss of one.
import ./layouts { Layout }
import ./world { World }

pub var layout = Layout.banks
pub var world = World.stocked(:banks)

pub fn step() { @world.step() }

pub fn start_over(chosen: Layout) {
  @layout = chosen
  @world = World.stocked(chosen)
}
