// The keyboard's shortcuts, and the help that lists them.
import widgets/dialog
import widgets/shortcuts { Command }
import ./actions { Action }
import ./history { most_changes }
import ./shelf { most_benches }
import ./timing { steps_per_cycle }

pub const commands: List<Command<Action>> = [
  Command { id: :tool(:carry), label: "Carry", keys: "c" },
  Command { id: :jar(:foam), label: "Pour foam", keys: "1" },
  Command { id: :jar(:wood), label: "Pour wood", keys: "2" },
  Command { id: :jar(:glass), label: "Pour glass", keys: "3" },
  Command { id: :tool(:trap), label: "Trap", keys: "t" },
  Command { id: :tool(:speakers), label: "Speakers", keys: "s" },
  Command { id: :tool(:reflector), label: "Reflector", keys: "r" },
  Command { id: :tool(:remove), label: "Remove", keys: "x" },
  Command { id: :nudge(-1, 0), label: "Ladder left", keys: "left" },
  Command { id: :nudge(1, 0), label: "Ladder right", keys: "right" },
  Command { id: :nudge(0, -1), label: "Ladder up", keys: "up" },
  Command { id: :nudge(0, 1), label: "Ladder down", keys: "down" },
  Command { id: :next_ladder, label: "Next ladder", keys: "n" },
  Command { id: :show, label: "Show", keys: "p" },
  Command { id: :waves, label: "Waves", keys: "w" },
  Command { id: :undo, label: "Undo", keys: "mod+z" },
  Command { id: :redo, label: "Redo", keys: "mod+shift+z" },
  Command { id: :help, label: "Help", keys: "?" },
]

var listener = shortcuts.Listener()
var shows_help = false

pub fn open_help() { @shows_help = true }

pub fn press(event: KeyEvent) {
  chosen = @listener.press(event, commands) else return

  // These switch something on and off, so a held key would make it flicker.
  if event.repeat and chosen is :show | :waves { return }
  actions.perform(chosen)
}

pub view Help() {
  if @shows_help {
    <dialog.Dialog class="help" aria-label="How it works" on.close={@shows_help = false}>
      // The focus starts here, or a small screen would open scrolled down to Close.
      <h2 tabindex="-1" autofocus>"How it works"</h2>
      <p>
        "The speakers all play one note, too high to hear. Where their waves meet they make loud "
        "bands, which glow, and quiet lines between them, into which beads are pushed."
      </p>
      <p>
        "Each dial shows how late its speaker plays, in whole steps, {steps_per_cycle} to a cycle. "
        "Drag a row, and the timings are worked out to move its whole ladder of traps."
      </p>
      <p>
        "A green ring means that the sound pushes back from all sides, and can bear the heaviest "
        "bead there, as well as the kind that you last chose to pour."
      </p>
      <p>
        "Undo takes back a press with its drag, a run of arrow keys, or a new layout, errand, "
        "show or bench. It goes back {most_changes} changes in one visit, and Redo goes forward."
      </p>
      <p>
        "The shelf holds {most_benches} benches by name, without their errands. This browser keeps "
        "those and your ticks, and your next visit opens where your last change, Undo or Redo ended. "
        "Rename gives a shelved bench a new name, and leaves it in its place."
      </p>
      <shortcuts.Sheet commands={commands}/>
      <button class="primary" on.click={@shows_help = false}>"Close"</button>
    </dialog.Dialog>
  }
}
