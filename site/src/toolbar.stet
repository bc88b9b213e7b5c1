// The tools under the chamber, and a line that says how to use the chosen one.
import icons { Icon }
import ./actions { perform }
import ./arranging { most_reflectors, most_speakers }
import ./errands { Attempt }
import ./hand { Tool }
import ./ladders { most_ladders }
import ./material { Material }
import ./session

table hint(tool: Tool) -> Text {
  :carry     => "Drag a row to carry it. Heavy beads fall out if you hurry."
  :pour      => "Hold to pour. A green ring marks a trap that's safe for this kind of bead."
  :trap      => "Press to ask for a new ladder of traps. Up to {most_ladders} share the speakers."
  :speakers  => "Draw a line of speakers, up to {most_speakers} in all. Carry moves a dial, or aims a horn."
  :reflector => "Drag from end to end, for up to {most_reflectors} plates. Carry moves a plate, or one end."
  :remove    => "Press a ladder or a reflector, or sweep over speakers."
}

pub view Toolbar() {
  <footer>
    <div class="tools">
      <div class="segmented">
        <ToolButton tool={:carry} icon={icons.hand} label="Carry"/>
      </div>
      <div class="segmented">
        for kind in Material.all { <JarButton kind={kind}/> }
      </div>
      <div class="segmented">
        <ToolButton tool={:trap} icon={icons.circle_dot} label="Trap"/>
        <ToolButton tool={:speakers} icon={icons.volume_2} label="Speakers"/>
        <ToolButton tool={:reflector} icon={icons.slash} label="Reflector"/>
        <ToolButton tool={:remove} icon={icons.eraser} label="Remove"/>
      </div>
    </div>
    <Line/>
  </footer>
}

// The status is always there, so that a screen reader hears it fill. While it's filled, an unseen
// copy of the usual line keeps that line's room, so the chamber stays as it was.
view Line() {
  is_refused = session.hand.is_refused()

  <div class="line">
    <p class="hint muted">
      <b role="status">
        if is_refused { "All five ladders are in use. Remove one first." }
      </b>
      if not is_refused { <Guidance/> }
      <ErrandButtons/>
    </p>
    if is_refused { <p class="room"><Guidance/><ErrandButtons/></p> }
  </div>
}

view Guidance() {
  if session.show is some(running) {
    "{running.act().caption} "<b>"Drag a row to take over."</b>
  } else if session.attempt is some(attempt) {
    <Progress attempt={attempt}/>
  } else {
    {hint(session.hand.tool)}
  }
}

view Progress(attempt: Attempt) {
  errand = attempt.errand

  if attempt.is_done() {
    <b role="status">"Delivered!"</b>
  } else if attempt.is_lost(session.world) {
    <b role="status">"Too much of the {errand.cargo.name} has fallen."</b>
  } else {
    "{errands.advice(errand)} "<b>"{attempt.in_hoop} of {errand.wanted} in the hoop."</b>
  }
}

view ErrandButtons() {
  attempt = session.attempt else return

  if not attempt.is_done() {
    <button class="link" on.click={perform(:errand(attempt.errand))}>"Try again"</button>
  } else if attempt.errand.next() is some(next) {
    <button class="link" on.click={perform(:errand(next))}>"Next errand"</button>
  }
  <button class="link" on.click={perform(:free_play)}>"Free play"</button>
}

view ToolButton(tool: Tool, icon: icons.Drawing, label: Str) {
  <button aria-pressed={session.hand.tool == tool} on.click={perform(:tool(tool))}>
    <Icon name={icon}/>{label}
  </button>
}

// An errand has to be done with the beads that it starts with.
view JarButton(kind: Material) {
  <button
    aria-pressed={session.hand.tool == :pour and session.hand.jar == kind}
    disabled={session.attempt is not none}
    on.click={perform(:jar(kind))}
  >
    <span class="bead bead-{kind.name}"></span>"Pour {kind.name}"
  </button>
}
