// The top of the page, and the dialogs that its buttons open.
import icons { Icon }
import ./dialogs/help { Help }
import ./dialogs/timesheet { Timesheet }
import ./hush
import ./sounds
import ./warnings

pub view Toolbar() {
  var shows_desks = false
  var shows_help = false

  <header>
    <h1>"The Bored Stapler"</h1>
    <label data-tip="Put the speech bubble away until it's needed" data-tip-keys="B">
      <input type="checkbox" role="switch" checked={hush.is_on} on.change={hush.set(checked)}/>
      "Hush"
    </label>
    <label data-tip="Say so as soon as the desk can't be finished">
      <input
        type="checkbox"
        role="switch"
        checked={warnings.is_on}
        on.change={warnings.set(checked)}
      />
      "Warn me"
    </label>
    <button class="ghost desks" on.click={@shows_desks = true}>
      <Icon name={icons.calendar_days}/>"Desks"
    </button>
    <button
      class="ghost icon"
      aria-label="How to play"
      data-tip="How to play"
      on.click={@shows_help = true}
    >
      <Icon name={icons.circle_question_mark}/>
    </button>
    <button
      class="ghost icon"
      aria-label="Mute"
      aria-pressed={sounds.is_muted}
      data-tip="Mute"
      on.click={sounds.toggle()}
    >
      <Icon name={if sounds.is_muted { icons.volume_x } else { icons.volume_2 }}/>
    </button>
  </header>
  if @shows_help { <Help on.close={@shows_help = false}/> }
  if @shows_desks { <Timesheet on.close={@shows_desks = false}/> }
}
