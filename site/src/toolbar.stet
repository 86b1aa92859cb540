// The top of the page, and the dialogs that its buttons open.
import icons { Icon }
import ./dialogs/timesheet { Timesheet }

pub view Toolbar() {
  var shows_desks = false

  <header>
    <h1>"The Bored Stapler"</h1>
    <button class="ghost" on.click={@shows_desks = true}>
      <Icon name={icons.calendar_days}/>"Desks"
    </button>
  </header>
  if @shows_desks { <Timesheet on.close={@shows_desks = false}/> }
}
