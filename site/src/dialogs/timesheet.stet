// The list of desks, with the stars that each has earned.
import icons { Icon }
import widgets/dialog { Dialog }
import ../game
import ../picture/thumbnail { Thumbnail }
import ../progress
import ../rules/catalog { last_desk, stars_on }
import ../rules/week { week }
import ../stars { StarRow }
import ../words { days, desks_per_day }

pub view Timesheet(on.close) {
  live total = List.filled_by(week.size, i => stars_on(progress.record, i + 1)).sum()
  live overtime = min(progress.record.first_unfinished(from: week.size + 1), last_desk)

  <Dialog class="timesheet" aria-label="Desks" on.close={on.close()}>
    <header>
      <h2>"Your week"</h2>
      <p class="total">"{@total} of {3 * week.size} stars"</p>
      <button class="ghost icon" aria-label="Close" on.click={on.close()}>
        <Icon name={icons.x}/>
      </button>
    </header>
    <div class="days">
      for i, day in days key i {
        <section>
          <h3>{day}</h3>
          for slot in 1..=desks_per_day {
            <Card number={i * desks_per_day + slot} on.pick={on.close()}/>
          }
        </section>
      }
    </div>
    <p class="overtime">
      "After Friday there are {last_desk - week.size} more desks, dealt from a shuffled in-tray."
      <a class="button" href="?desk={@overtime}" on.click={on.close()}>
        <Icon name={icons.moon}/>"Work overtime"
      </a>
    </p>
  </Dialog>
}

view Card(number: Int, on.pick) {
  live level = week[number - 1]

  <a
    class="desk"
    href="?desk={number}"
    aria-current={if number == game.number { "page" }}
    on.click={on.pick()}
  >
    <Thumbnail desk={@level.start}/>
    <span class="title">"{number}. {@level.title}"</span>
    <StarRow earned={stars_on(progress.record, number)}/>
  </a>
}
