// A bench is all that Undo, the shelf or a later visit brings back.
import ./errands { Attempt }
import ./layouts { Layout }
import ./world { World }

pub data Bench { layout: Layout, world: World, attempt: Attempt? = none }
