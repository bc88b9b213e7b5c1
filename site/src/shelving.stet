// The dialog in which benches are saved, opened, renamed and deleted.
import browser
import icons { Icon }
import storage
import widgets/dialog
import ./actions
import ./bench { Bench }
import ./keeping
import ./session
import ./shelf { Entry, longest_name, most_benches }
import ./ladders { rungs_each_way }

const lost_for_good = "Undo won't put the saved bench back on the shelf."
const bad_name_words = "A name needs 1 to {longest_name} characters."

var is_open = false

pub fn open() { @is_open = true }

pub view Shelf() {
  if @is_open { <ShelfDialog/> }
  <dialog.ConfirmDialog/>
}

view ShelfDialog() {
  var entries = keeping.shelved()
  var typed = ""
  var notice = ""

  // Words that are said again are drawn afresh, so that a screen reader hears them again.
  var times_said = 0

  // The id of the bench whose field is open.
  var renaming: Text? = none

  live other_tabs = storage.watch(keeping.shelf_prefix, on.outside_change: list_again())

  fn list_again() {
    @entries = keeping.shelved()
    if not @entries.any(entry => @renaming == entry.id) { @renaming = none }
  }

  fn report(words: Str) {
    @notice = words
    @times_said += 1
    list_again()
  }

  action save() {
    skip if running

    name = shelf.name_from(@typed) else return report(bad_name_words)

    // The chamber runs on while the question is asked, and another tab may change the shelf.
    wanted = session.bench()
    var outcome = keeping.shelve(name, wanted, agreed: none)
    while outcome is :taken(other) {
      @notice = ""
      if not await dialog.confirm(
        "Replace “{other.label.name}”?",
        detail: lost_for_good,
        accept: "Replace",
        is_destructive: true,
      ) {
        return
      }

      outcome = keeping.shelve(name, wanted, agreed: other)
    }

    match outcome {
      :saved => report("Saved “{name}”.")
      :full => report("The shelf is full. Delete a bench first.")
      :failed => report("Saving failed. The browser wouldn't keep that bench.")
      :taken(_) => panic("a bench was in the way, and nothing was asked")
    }
  }

  action delete(entry: Entry) {
    skip if running

    if not await dialog.confirm(
      "Delete “{entry.label.name}”?",
      detail: lost_for_good,
      accept: "Delete",
      is_destructive: true,
    ) {
      return
    }

    match keeping.unshelve(entry) {
      :deleted => report("Deleted “{entry.label.name}”.")
      :renamed =>
        report("“{entry.label.name}” has been renamed in another tab, so it wasn't deleted.")
      :swapped =>
        report("A different bench is now called “{entry.label.name}”, so nothing was deleted.")
      :failed => report("The browser wouldn't delete that bench.")
    }
  }

  fn open_field(id: Str) {
    @renaming = Text(id)
    @notice = ""
    go_to_field()
  }

  fn close_field(id: Str) {
    @renaming = none
    @notice = ""
    Window.focus("rename-{id}")
  }

  fn refuse_name(words: Str) {
    report(words)
    go_to_field()
  }

  fn rename(entry: Entry, wanted: Str) {
    claim never uses Storage.set except [keeping.rename]

    name = shelf.name_from(wanted) else return refuse_name(bad_name_words)
    if name == entry.label.name { return close_field(entry.id) }
    match keeping.rename(entry.id, name) {
      :renamed => {
        close_field(shelf.id_of(name))
        report("Renamed “{entry.label.name}” to “{name}”.")
      }
      :taken(other) => refuse_name("Another bench is already called “{other}”.")
      :gone => report("“{entry.label.name}” has been renamed or deleted in another tab.")
      :failed => refuse_name("Renaming failed. The browser wouldn't keep that name.")
    }
  }

  fn open_bench(id: Str) {
    wanted = keeping.shelved_bench(id) else return report(keeping.unreadable_words)
    actions.perform(:bench(wanted))
    @is_open = false
  }

  // Escape closes an open field first, wherever the focus is.
  fn back_out() {
    if @renaming is some(id) { close_field(id) } else { @is_open = false }
  }

  <dialog.Dialog class="shelf" aria-label="Shelf" on.close={back_out()}>
    <div class="row">
      <h2>"Shelf"</h2>
      <small class="muted">"{@entries.size} of {most_benches}"</small>
      <button class="ghost icon end" aria-label="Close" on.click={@is_open = false}>
        <Icon name={icons.x}/>
      </button>
    </div>
    <form on.submit={save()}>
      <label>"Name" <input autocomplete="off" value={edit @typed}/></label>
      <button class="primary">"Save"</button>
    </form>
    <p id="shelf-notice" role="status"><span key={@times_said}>{@notice}</span></p>
    <div class="benches" role="group" aria-label="Saved benches" tabindex="-1">
      if @entries.is_empty() {
        <p class="empty">"Name this bench and save it, to open it again later."</p>
      }
      <ul class="list">
        for entry in @entries {
          <Row
            entry={entry}
            on.open={open_bench(entry.id)}
            on.rename={open_field(entry.id)}
            on.delete={delete(entry)}
          >
            if @renaming == entry.id {
              <NameField
                name={entry.label.name}
                on.confirm={rename(entry, value)}
                on.cancel={close_field(entry.id)}
              />
            }
          </Row>
        }
      </ul>
    </div>
  </dialog.Dialog>
}

view Row(entry: Entry, children: view(), on.open, on.rename, on.delete) {
  live found = Bench.read(entry.bench)

  <li>
    <Thumbnail found={@found}/>
    <b>{entry.label.name}</b>
    <div class="actions">
      <button aria-label="Open {entry.label.name}" on.click={on.open()}>"Open"</button>
      if @found is not none {
        <button
          id="rename-{entry.id}"
          class="ghost"
          aria-label="Rename {entry.label.name}"
          on.click={on.rename()}
        >
          "Rename"
        </button>
      }
      <button class="ghost" aria-label="Delete {entry.label.name}" on.click={on.delete()}>
        "Delete"
      </button>
    </div>
    children()
  </li>
}

// The focus alone could leave most of the field, and its buttons, below the list's edge.
fn go_to_field() {
  Window.focus("new-name")
  Window.scroll_into_view("name-field")
}

view NameField(name: Str, on.confirm: Text, on.cancel) {
  var typed = Text(name)

  <form id="name-field" on.submit={on.confirm(@typed)}>
    <label>
      <span>"New name"<span class="sr-only">" for {name}"</span></span>
      <input
        id="new-name"
        autocomplete="off"
        aria-describedby="shelf-notice"
        value={edit @typed}
        on.mount={element.select()}
      />
    </label>
    <button class="primary">"Confirm"</button>
    <button type="button" on.click={on.cancel()}>"Cancel"</button>
  </form>
}

// The box is the chamber's, in millimeters.
view Thumbnail(found: Bench?) {
  if found is some(pictured) {
    (rig, ladders) = (pictured.world.rig, pictured.world.ladders)
    parts = [
      rig.speakers.size.with_noun("speaker", "speakers"),
      rig.reflectors.size.with_noun("reflector", "reflectors"),
      ladders.size.with_noun("ladder", "ladders"),
    ]

    <svg class="thumbnail" viewBox="-90 -51 180 110" role="img" aria-label={parts.join(", ")}>
      for k, ladder in ladders key k {
        (top, bottom) = (ladder.rung(-rungs_each_way), ladder.rung(rungs_each_way))
        <line class="ladder" x1={top.x} y1={top.y} x2={bottom.x} y2={bottom.y}/>
      }
      for k, plate in rig.reflectors key k {
        <line class="plate" x1={plate.from.x} y1={plate.from.y} x2={plate.to.x} y2={plate.to.y}/>
      }
      for k, speaker in rig.speakers key k { <circle cx={speaker.at.x} cy={speaker.at.y} r="2.6"/> }
    </svg>
  } else {
    <small class="thumbnail muted">"Damaged"</small>
  }
}
