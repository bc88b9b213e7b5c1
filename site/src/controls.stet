// The words and buttons around the chamber.
import widgets/menus
import ./layouts { Layout }
import ./session

pub view Header() {
  <header>
    <h1>"Beads on Silent Sound"</h1>
    <div class="row">
      <menus.Select aria-label="Layout">
        view label() { {session.layout.label} }
        for layout in Layout.all {
          <menus.Option selected={layout == session.layout} on.click={session.start_over(layout)}>
            {layout.label}
          </menus.Option>
        }
      </menus.Select>
    </div>
  </header>
}
