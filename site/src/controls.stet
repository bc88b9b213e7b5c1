// The words and buttons around the chamber.
import icons { Icon }
import widgets/menus
import ./actions { Action, perform }
import ./changes
import ./errands { Errand }
import ./keeping
import ./layouts { Layout }
import ./session
import ./visit
import ./waves

// A menu's button gets the focus as it closes, and would take the page's keys for itself.
fn give_keys_back() { Window.focus("page") }

fn pick(chosen: Action) {
  perform(chosen)
  give_keys_back()
}

pub view Header() {
  <header>
    <h1>"Beads on Silent Sound"</h1>
    <Tally/>
    <div class="row">
      <button class="ghost" aria-pressed={session.show is not none} on.click={perform(:show)}>
        <Icon name={icons.sparkles}/>"Show"
      </button>
      <button class="ghost" aria-pressed={waves.are_shown} on.click={perform(:waves)}>
        <Icon name={icons.radio}/>"Waves"
      </button>
      <ErrandMenu/>
      <menus.Select aria-label="Layout">
        view label() { {session.layout.label} }
        for layout in Layout.all {
          <menus.Option selected={layout == session.layout} on.click={pick(:layout(layout))}>
            {layout.label}
          </menus.Option>
        }
      </menus.Select>
      <UndoButtons/>
      <button class="ghost" aria-haspopup="dialog" on.click={perform(:shelf)}>
        <Icon name={icons.library}/>"Shelf"
      </button>
      <button class="ghost icon" aria-label="How it works" on.click={perform(:help)}>
        <Icon name={icons.info}/>
      </button>
    </div>
  </header>
}

// A button that's disabled can't keep the focus, so it goes to the page.
view UndoButtons() {
  fn undo() {
    perform(:undo)
    if not changes.history.can_undo() { give_keys_back() }
  }

  fn redo() {
    perform(:redo)
    if not changes.history.can_redo() { give_keys_back() }
  }

  <button class="ghost" disabled={not changes.history.can_undo()} on.click={undo()}>
    <Icon name={icons.undo_2}/>"Undo"
  </button>
  <button class="ghost" disabled={not changes.history.can_redo()} on.click={redo()}>
    <Icon name={icons.redo_2}/>"Redo"
  </button>
}

view ErrandMenu() {
  <menus.Menu class="ghost">
    view label() { <Icon name={icons.goal}/>"Errands" }
    for errand in Errand.all {
      is_done = visit.errands_done.has(errand)
      <menus.MenuItem on.click={pick(:errand(errand))}>
        <Icon name={if is_done { icons.circle_check } else { icons.circle }}/>{errand.title}
        if is_done { <span class="sr-only">", done"</span> }
      </menus.MenuItem>
    }
  </menus.Menu>
}

view Tally() {
  <p class="tally">
    <b>{session.world.beads.floating}</b>" floating + "
    <b>{session.world.beads.fallen}</b>" fallen = "
    <b>{session.world.beads.poured}</b>" poured"
  </p>
}

// These lie over the top of the chamber, so they take no room from it, and let a pointer through.
pub view Troubles() {
  <div class="troubles" role="alert">
    if visit.opened_unreadable { <p>{keeping.unreadable_words}</p> }
    if not visit.is_bench_kept {
      <p>"The browser wouldn't keep this bench for your next visit."</p>
    }
    if not visit.are_ticks_kept { <p>"The browser wouldn't keep an errand's tick."</p> }
  </div>
}
