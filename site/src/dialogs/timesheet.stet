// The list of desks, with the stars that each has earned.
import icons { Icon }
import extra/data_table/pagination { Pagination }
import widgets/dialog { Dialog }
import ../game
import ../picture/thumbnail { Thumbnail }
import ../progress
import ../rules/catalog { last_desk, stars_on }
import ../rules/overtime { first_overtime }
import ../rules/week { week }
import ../stars { StarRow }
import ../words { days, desks_per_day }

// Each page of overtime ends at a multiple of this, so the first is shorter by the week.
const desks_per_page = 100

pub view Timesheet(on.close) {
  <Dialog class="timesheet" aria-label="Desks" on.close={on.close()}>
    <header>
      <h2>"Your week"</h2>
      <Total first={1} last={week.size}/>
      <button class="ghost icon" aria-label="Close" on.click={on.close()}>
        <Icon name={icons.x}/>
      </button>
    </header>
    <div class="days">
      for i, day in days key i {
        <section>
          <h3>{day}</h3>
          for slot in 1..=desks_per_day {
            number = i * desks_per_day + slot
            <Card number={number} on.pick={on.close()}>
              <Thumbnail desk={week[number - 1].start}/>
              <span class="title">"{number}. {week[number - 1].title}"</span>
            </Card>
          }
        </section>
      }
    </div>
    <Overtime on.pick={on.close()}/>
  </Dialog>
}

view Overtime(on.pick) {
  var page = game.number.ceil_div(desks_per_page)
  live first = max((@page - 1) * desks_per_page + 1, first_overtime)
  live last = min(@page * desks_per_page, last_desk)
  live unfinished = min(progress.record.first_unfinished(from: first_overtime), last_desk)

  <header>
    <h2>"Overtime"</h2>
    <Total first={first_overtime} last={last_desk}/>
  </header>
  <p class="overtime">
    "After Friday there are {last_desk - week.size} more desks, dealt from a shuffled in-tray."
    <a class="button" href="?desk={@unfinished}" on.click={on.pick()}>
      <Icon name={icons.moon}/>"Work overtime"
    </a>
  </p>
  <Pagination
    class="pages"
    label="Pages of overtime"
    page={@page}
    page_count={last_desk.ceil_div(desks_per_page)}
    on.change={@page = value}
  />
  <div class="numbers">
    for number in @first..=@last {
      <Card number={number} on.pick={on.pick()}><span>{number}</span></Card>
    }
  </div>
}

view Total(first: Int, last: Int) {
  live earned = List.filled_by(last - first + 1, i => stars_on(progress.record, first + i))

  <p class="total">"{@earned.sum()} of {3 * @earned.size} stars"</p>
}

view Card(number: Int, children: view(), on.pick) {
  <a
    class="desk"
    href="?desk={number}"
    aria-current={if number == game.number { "page" }}
    on.click={on.pick()}
  >
    children()
    <StarRow earned={stars_on(progress.record, number)}/>
  </a>
}
