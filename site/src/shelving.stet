// The dialog in which benches are saved, opened and deleted.
import icons { Icon }
import storage
import widgets/dialog
import ./bench { Bench }
import ./keeping
import ./session
import ./shelf { Entry, longest_name, most_benches }
import ./steering { rungs_each_way }

const lost_for_good = "Undo won't put the saved bench back on the shelf."

var is_open = false

pub fn open() {
  session.end_arrow_keys()
  @is_open = true
}

pub view Shelf() {
  if @is_open { <ShelfDialog/> }
  <dialog.ConfirmDialog/>
}

view ShelfDialog() {
  var entries = keeping.shelved()
  var typed = ""
  var notice = ""

  // Words that are said again are drawn afresh, so that a screen reader hears them again.
  var times_said = 0

  live other_tabs =
    storage.watch(keeping.shelf_prefix, on.outside_change: @entries = keeping.shelved())

  fn report(words: Str) {
    @notice = words
    @times_said += 1
    @entries = keeping.shelved()
  }

  action save() {
    skip if running

    name =
      shelf.name_from(@typed) else return report("A name needs 1 to {longest_name} characters.")

    // The chamber runs on while the question is asked, and another tab may change the shelf.
    wanted = session.bench()
    var outcome = keeping.shelve(name, wanted, may_replace: false)
    if outcome is :taken(other) {
      @notice = ""
      if not await dialog.confirm(
        "Replace “{other}”?",
        detail: lost_for_good,
        accept: "Replace",
        is_destructive: true,
      ) {
        return
      }

      outcome = keeping.shelve(name, wanted, may_replace: true)
    }

    match outcome {
      :saved => report("Saved “{name}”.")
      :full => report("The shelf is full. Delete a bench first.")
      :failed => report("Saving failed. The browser wouldn't keep that bench.")
      :taken(_) => panic("a bench that may be replaced was in the way")
    }
  }

  action delete(id: Text, name: Text) {
    skip if running

    if not await dialog.confirm(
      "Delete “{name}”?",
      detail: lost_for_good,
      accept: "Delete",
      is_destructive: true,
    ) {
      return
    }

    report(
      if keeping.unshelve(id) {
        "Deleted “{name}”."
      } else {
        "The browser wouldn't delete that bench."
      }
    )
  }

  fn open_bench(id: Str) {
    wanted = keeping.shelved_bench(id) else return report(keeping.unreadable_words)
    session.open_bench(wanted)
    @is_open = false
  }

  <dialog.Dialog class="shelf" aria-label="Shelf" on.close={@is_open = false}>
    <div class="row">
      <h2>"Shelf"</h2>
      <small class="muted">"{@entries.size} of {most_benches}"</small>
      <button class="ghost icon end" aria-label="Close" on.click={@is_open = false}>
        <Icon name={icons.x}/>
      </button>
    </div>
    <form on.submit={save()}>
      <label>"Name" <input autocomplete="off" value={edit @typed}/></label>
      <button class="primary">"Save"</button>
    </form>
    <p role="status"><span key={@times_said}>{@notice}</span></p>
    <div class="benches" role="group" aria-label="Saved benches" tabindex="-1">
      if @entries.is_empty() {
        <p class="empty">"Name this bench and save it, to open it again later."</p>
      }
      <ul class="list">
        for entry in @entries {
          <li>
            <Thumbnail text={entry.bench}/>
            <b>{entry.name}</b>
            <button aria-label="Open {entry.name}" on.click={open_bench(entry.id)}>"Open"</button>
            <button
              class="ghost"
              aria-label="Delete {entry.name}"
              on.click={delete(entry.id, entry.name)}
            >
              "Delete"
            </button>
          </li>
        }
      </ul>
    </div>
  </dialog.Dialog>
}

// The box is the chamber's, in millimeters.
view Thumbnail(text: Str) {
  live found = Bench.read(text)

  if @found is some(pictured) {
    (rig, foci) = (pictured.world.rig, pictured.world.foci)
    parts = [
      rig.speakers.size.with_noun("speaker", "speakers"),
      rig.reflectors.size.with_noun("reflector", "reflectors"),
      foci.size.with_noun("ladder", "ladders"),
    ]

    <svg class="thumbnail" viewBox="-90 -51 180 110" role="img" aria-label={parts.join(", ")}>
      for k, focus in foci key k {
        (top, bottom) = (focus.rung(-rungs_each_way), focus.rung(rungs_each_way))
        <line class="ladder" x1={top.x} y1={top.y} x2={bottom.x} y2={bottom.y}/>
      }
      for k, plate in rig.reflectors key k {
        <line class="plate" x1={plate.from.x} y1={plate.from.y} x2={plate.to.x} y2={plate.to.y}/>
      }
      for k, speaker in rig.speakers key k { <circle cx={speaker.at.x} cy={speaker.at.y} r="2.6"/> }
    </svg>
  } else {
    <small class="thumbnail muted">"Damaged"</small>
  }
}
