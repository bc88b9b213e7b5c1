// The tools under the chamber, and a line that says how to use the chosen one.
import icons { Icon }
import ./hand { Tool }
import ./material { Material }
import ./session

table hint(tool: Tool) -> Str {
  :carry => "Drag a row to carry it. Heavy beads fall out if you hurry."
  :pour  => "Hold to pour. A green ring marks a trap that's safe for this kind of bead."
}

pub view Toolbar() {
  <footer>
    <div class="tools">
      <div class="segmented">
        <ToolButton tool={:carry} icon={icons.hand} label="Carry"/>
      </div>
      <div class="segmented">
        for kind in Material.all { <JarButton kind={kind}/> }
      </div>
    </div>
    <p class="hint muted">{hint(session.hand.tool)}</p>
  </footer>
}

view ToolButton(tool: Tool, icon: icons.Drawing, label: Str) {
  <button aria-pressed={session.hand.tool == tool} on.click={session.choose_tool(tool)}>
    <Icon name={icon}/>{label}
  </button>
}

view JarButton(kind: Material) {
  <button
    aria-pressed={session.hand.tool == :pour and session.world.jar == kind}
    on.click={session.choose_jar(kind)}
  >
    <span class="bead bead-{kind.name}"></span>"Pour {kind.name}"
  </button>
}
