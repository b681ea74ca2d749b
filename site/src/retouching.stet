// The controls that pick a vessel and retouch it.
import ./button { Button }
import ./changes
import ./hand
import ./pick
import ./rules/picking { busiest, neighbor }
import ./rules/retouch { Retouch }
import ./rules/ringmaster
import ./show

live can_pick = pick.is_retouching and show.vessel_count > 0

fn step_by(step: Int) { pick.choose(neighbor(pick.vessel, step, show.vessel_count)) }

fn pick_busiest() {
  pick.choose(busiest(show.circus.poster.circuit.vessel_flows()))
}

pub view Retouching() {
  <h2>
    <label>
      <input
        type="checkbox"
        role="switch"
        checked={pick.is_retouching}
        on.change={pick.set_retouching(checked)}
      />
      "Retouch"
    </label>
  </h2>
  <div class="buttons" role="group" aria-label="Pick a vessel">
    <Button is_enabled={@can_pick} on.press={step_by(-1)}>"Previous"</Button>
    <Button is_enabled={@can_pick} on.press={pick_busiest()}>"Busiest"</Button>
    <Button is_enabled={@can_pick} on.press={step_by(1)}>"Next"</Button>
  </div>
  <Picked/>
  <div class="buttons" role="group" aria-label="Change the picked vessel">
    <Tool label="Squeeze" how={:squeeze}/>
    <Tool label="Widen" how={:widen}/>
    <Tool label="Re-ink" how={:reink(hand.pigment)}/>
    <Tool label="Remove" how={:remove}/>
  </div>
}

view Tool(label: Str, how: Retouch) {
  <Button is_enabled={changes.can_retouch(how)} on.press={changes.retouch_picked(how)}>
    {label}
  </Button>
}

view Picked() {
  <p class="picked" aria-live="polite" aria-atomic="true">
    if pick.vessel is some(vessel) {
      <strong>"Vessel {vessel + 1} of {show.vessel_count}:"</strong>
      " {ringmaster.describe(show.circus.poster, vessel)}"
    } else if show.vessel_count == 0 {
      "There's no vessel to pick yet."
    } else if pick.is_retouching {
      "No vessel is picked. Click one on the poster."
    } else {
      "Switch on to pick a vessel and correct it."
    }
  </p>
}
