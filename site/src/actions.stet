// All that a shortcut, a button or a menu can do to the chamber's page, and which of it is a
// change.
import shading { Vec2, vec2 }
import ./bench { Bench }
import ./changes
import ./errands { Errand }
import ./hand { Tool }
import ./keys
import ./layouts { Layout }
import ./material { Material }
import ./pointer
import ./session
import ./shelving
import ./waves

pub type Action =
  | tool(Tool)
  | jar(Material)
  | nudge(x: Int, y: Int)
  | next_ladder
  | layout(Layout)
  | errand(Errand)
  | free_play
  | bench(Bench)
  | show
  | waves
  | undo
  | redo
  | shelf
  | help

pub fn perform(chosen: Action) {
  // Undo and Redo end the run themselves, unless they're ignored.
  if chosen is not :nudge(_, _) | :undo | :redo { changes.end_arrow_keys() }
  match chosen {
    :tool(tool) => session.choose_tool(tool)
    :jar(kind) => session.choose_jar(kind)
    :nudge(x, y) => nudge(vec2(F32(x), F32(y)))
    :next_ladder => {
      take_up_keys()
      session.key_next_ladder()
    }
    :layout(layout) => changes.make(() => session.start_over(layout))
    :errand(errand) => changes.make(() => session.start_errand(errand))
    :free_play => changes.make(session.leave_errand)
    :bench(shelved) => changes.make(() => session.bring_back(shelved))
    :show => if session.show is none {
      changes.make(session.start_show)
    } else {
      session.stop_show()
    }
    :waves => waves.toggle()
    :undo => if not pointer.is_down() { changes.undo() }
    :redo => if not pointer.is_down() { changes.redo() }
    :shelf => shelving.open()
    :help => keys.open_help()
  }
}

fn nudge(by: Vec2) {
  take_up_keys()
  if session.world.ladders.is_empty() { return }
  changes.make_by_arrow_key(() => session.nudge_keyed_ladder(by))
}

fn take_up_keys() {
  session.choose_tool(:carry)
  pointer.set_aside()
}
