// The controls beside the poster.
import icons { Icon }
import widgets/dialog
import ./button { Button }
import ./changes
import ./clock
import ./hand
import ./hurrying
import ./paint/print { print_png }
import ./paint/vessels { rgb_of }
import ./remark
import ./rules/acts { Act }
import ./rules/ringmaster
import ./rules/stroke { Pigment }
import ./saves
import ./show

pub view Inks() {
  <div class="inks" role="group" aria-label="Ink">
    for pigment in Pigment.all {
      (r, g, b) = rgb_of(pigment)
      <button
        class="plain"
        aria-label={pigment.label}
        aria-pressed={hand.pigment == pigment}
        style.background-color="rgb({r} {g} {b})"
        on.click={hand.dip(pigment)}
      ></button>
    }
  </div>
}

pub view Acts() {
  <div class="buttons" role="group" aria-label="Ready-made acts">
    for act in Act.all {
      <Button is_enabled={not show.whole_acts.has(act)} on.press={changes.bring_on(act)}>
        {act.label}
      </Button>
    }
  </div>
}

pub view Ringmaster() {
  live greeting = ringmaster.greeting(changes.is_poster_lost, saves.is_billing_lost)

  <p class="ringmaster" role="status">{remark.latest else @greeting}</p>
}

fn ask_to_clear() {
  detail = "Undo can bring it back, until you reload, leave, or draw in another tab."
  if await dialog.confirm(
    "Clear the poster?",
    detail: detail,
    accept: "Clear it",
    is_destructive: true,
  ) {
    changes.clear()
  }
}

pub view Tools() {
  <div class="buttons tools">
    <Button is_enabled={show.circus.poster.can_undo()} on.press={changes.undo()}>
      <Icon name={icons.undo_2}/>"Undo"
    </Button>
    <Button is_enabled={show.circus.poster.can_redo()} on.press={changes.redo()}>
      <Icon name={icons.redo_2}/>"Redo"
    </Button>
    <Button is_enabled={show.vessel_count > 0} on.press={await ask_to_clear()}>
      <Icon name={icons.eraser}/>"Clear"
    </Button>
    <Button is_enabled={not show.is_settled} on.press={hurrying.start()}>
      <Icon name={icons.fast_forward}/>"Hurry"
    </Button>
    <button class.primary={clock.is_paused} on.click={clock.toggle_pause()}>
      <Icon name={if clock.is_paused { icons.play } else { icons.pause }}/>
      if clock.is_paused { "Play" } else { "Pause" }
    </button>
  </div>
}

fn save_poster() {
  if await print_png(copy show.circus, copy saves.billing) is some(file) {
    Files.download(file)
    remark.say(ringmaster.printed)
  } else {
    remark.say(ringmaster.press_jammed)
  }
}

pub view Printer() {
  <div class="printer">
    <input
      aria-label="Words on the banner"
      placeholder="Words on the banner"
      maxlength="60"
      value={saves.billing}
      on.input={saves.set_billing(value)}
    />
    <button class="primary" on.click={await save_poster()}>
      <Icon name={icons.download}/>"Save poster"
    </button>
  </div>
}
