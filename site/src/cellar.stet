// The kept wanders, to go back to or throw away.
import icons { Icon }
import storage
import worker
import widgets/dialog
import widgets/toasts
import ./echoes
import ./keeper
import ./keeping/shelf { Niche, latest_first, most_wanders }
import ./keeping/store
import ./session
import ./wheel/wheel { WheelNumber }

pub var is_open = false

pub action open() {
  skip if running

  await keeper.save_with_new_picture()
  @is_open = true
}

fn close() {
  @is_open = false

  // The canvas that had the focus has gone if its wander was thrown away.
  if session.latest.hint != :welcome { Window.focus("stage") }
}

fn choose(wheel: WheelNumber) {
  close()
  if wheel != session.wheel_number or keeper.standing.has_stopped { session.go_to(wheel) }
}

pub view Cellar() {
  var stored = store.niches()
  var first_wheel = @stored.first()?.wheel
  live other_tabs = storage.watch(store.prefix, on.outside_change: @stored = store.niches())

  // Whether each save's walk is allowed. The keeper knows that already for the wheel on the stage.
  var verdicts = Map<(WheelNumber, Int), Bool>()
  live unjudged = @stored.first_where(
    niche => niche.save is not none
      and niche.wheel != session.wheel_number
      and not @verdicts.has((niche.wheel, niche.stamp()))
  )
  live niches = latest_first(@stored.map(niche => {
    is_spoiled = @verdicts.get((niche.wheel, niche.stamp())) == false
      or (niche.wheel == session.wheel_number and keeper.standing == :spoiled)
    if is_spoiled { Niche { ..niche, save: none } } else { niche }
  }))

  task judge {
    restart on @unjudged

    niche = @unjudged else return
    is_sound = await worker.run(() => niche.is_sound()) else niche.is_sound()
    @verdicts[(niche.wheel, niche.stamp())] = is_sound
  }

  task follow_own_saves {
    restart on keeper.write_count

    @stored = store.niches()
  }

  action throw_away(wheel: WheelNumber) {
    skip if running

    if not await dialog.confirm(
      "Throw away wheel {wheel}'s wander?",
      detail: "Its blue will be gone for good.",
      accept: "Throw it away",
      decline: "Keep it",
      is_destructive: true,
    ) {
      return
    }

    if not store.remove(wheel) {
      toasts.show("This browser wouldn't throw it away.", kind: :error)
    } else if wheel == session.wheel_number and keeper.standing != :spoiled {
      session.change_wheel(wheel)
    } else {
      keeper.take_freed_place()
    }

    @stored = store.niches()
  }

  <dialog.Dialog
    class="cellar"
    aria-label="The cellar"
    tabindex="-1"
    on.close={close()}
    on.pointerdown={echoes.note_press(event)}
  >
    <header>
      <h2>"The cellar"</h2>
      <p>"{@niches.size} of {most_wanders} places taken"</p>
      <button class="ghost" on.click={close()}>"Close"</button>
    </header>
    if @niches.is_empty() {
      <p class="bare">
        "Nothing is ripening here yet. From your first step in a wheel, your wander is kept in this cellar, on this device, so that you can come back to it."
      </p>
    }
    <ul>
      for niche in @niches {
        <li class.here={niche.wheel == session.wheel_number}>
          <button
            class="plain"
            autofocus={niche.wheel == @first_wheel}
            on.click={choose(niche.wheel)}
          >
            <Shown niche={niche}/>
          </button>
          <button
            class="ghost icon"
            aria-label="Throw away wheel {niche.wheel}"
            on.click={throw_away(niche.wheel)}
          >
            <Icon name={icons.trash_2}/>
          </button>
        </li>
      }
    </ul>
  </dialog.Dialog>
}

view Shown(niche: Niche) {
  <span class="arch">
    if niche.save is some(save) {
      if Url.picture(save.picture) is some(url) { <img src={url} alt=""/> }
      if save.is_finished() {
        <Icon name={icons.sparkle} class="gold-mark" role="img" aria-label="Finished"/>
      }
    } else {
      <Icon name={icons.circle_dashed}/>
    }
  </span>
  <strong>"Wheel {niche.wheel}"</strong>
  <small>
    if niche.save is some(save) {
      "{save.open_count} of {save.chamber_count} open"
    } else {
      "Spoiled"
    }
  </small>
}
