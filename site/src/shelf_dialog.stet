// The dialog in which benches are saved, opened, renamed and deleted. shelving.stet does those
// things.
import browser
import icons { Icon }
import storage
import widgets/dialog
import ./bench { Bench }
import ./keeping
import ./ladders { rungs_each_way }
import ./shelf { Entry, most_benches }
import ./shelving

pub view Shelf() {
  if shelving.is_open { <ShelfDialog/> }
  <dialog.ConfirmDialog/>
}

view ShelfDialog() {
  var typed = ""
  live other_tabs = storage.watch(keeping.shelf_prefix, on.outside_change: shelving.list_again())

  <dialog.Dialog class="shelf" aria-label="Shelf" on.close={shelving.back_out()}>
    <div class="row">
      <h2>"Shelf"</h2>
      <small class="muted">"{shelving.entries.size} of {most_benches}"</small>
      <button class="ghost icon end" aria-label="Close" on.click={shelving.close()}>
        <Icon name={icons.x}/>
      </button>
    </div>
    <form on.submit={shelving.save(@typed)}>
      <label>"Name" <input autocomplete="off" value={edit @typed}/></label>
      <button class="primary">"Save"</button>
    </form>
    <p id="shelf-notice" role="status"><span key={shelving.times_said}>{shelving.notice}</span></p>
    <div class="benches" role="group" aria-label="Saved benches" tabindex="-1">
      if shelving.entries.is_empty() {
        <p class="empty">"Name this bench and save it, to open it again later."</p>
      }
      <ul class="list">
        for entry in shelving.entries { <Row entry={entry}/> }
      </ul>
    </div>
  </dialog.Dialog>
}

view Row(entry: Entry) {
  live found = Bench.read(entry.bench)
  name = entry.label.name

  <li>
    <Thumbnail found={@found}/>
    <b>{name}</b>
    <div class="actions">
      <button aria-label="Open {name}" on.click={shelving.open_bench(entry.id)}>"Open"</button>
      if @found is not none {
        <button
          id="rename-{entry.id}"
          class="ghost"
          aria-label="Rename {name}"
          on.click={shelving.open_field(entry.id)}
        >
          "Rename"
        </button>
      }
      <button class="ghost" aria-label="Delete {name}" on.click={shelving.delete(entry)}>
        "Delete"
      </button>
    </div>
    if shelving.renaming == entry.id { <NameField entry={entry}/> }
  </li>
}

view NameField(entry: Entry) {
  var typed = entry.label.name

  <form id="name-field" on.submit={shelving.rename(entry, @typed)}>
    <label>
      <span>"New name"<span class="sr-only">" for {entry.label.name}"</span></span>
      <input
        id="new-name"
        autocomplete="off"
        aria-describedby="shelf-notice"
        value={edit @typed}
        on.mount={element.select()}
      />
    </label>
    <button class="primary">"Confirm"</button>
    <button type="button" on.click={shelving.close_field(entry.id)}>"Cancel"</button>
  </form>
}

// The box is the chamber's, in millimeters.
view Thumbnail(found: Bench?) {
  if found is some(pictured) {
    (rig, ladders) = (pictured.world.rig, pictured.world.ladders)
    parts = [
      rig.speakers.size.with_noun("speaker", "speakers"),
      rig.reflectors.size.with_noun("reflector", "reflectors"),
      ladders.size.with_noun("ladder", "ladders"),
    ]

    <svg class="thumbnail" viewBox="-90 -51 180 110" role="img" aria-label={parts.join(", ")}>
      for k, ladder in ladders key k {
        (top, bottom) = (ladder.rung(-rungs_each_way), ladder.rung(rungs_each_way))
        <line class="ladder" x1={top.x} y1={top.y} x2={bottom.x} y2={bottom.y}/>
      }
      for k, plate in rig.reflectors key k {
        <line class="plate" x1={plate.from.x} y1={plate.from.y} x2={plate.to.x} y2={plate.to.y}/>
      }
      for k, speaker in rig.speakers key k { <circle cx={speaker.at.x} cy={speaker.at.y} r="2.6"/> }
    </svg>
  } else {
    <small class="thumbnail muted">"Damaged"</small>
  }
}
