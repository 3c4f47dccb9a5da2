// The parts of a report on a boat's day.
import icons { Icon }
import time
import extra/data_table
import ../../share/gear { Boat }
import ../../share/valuing { Tally }
import ../../share/words
import ../../src/rebuild { Line }
import ../../src/report { Report, ShownDifference }
import ../../src/wording { Wording }
import ./parts { EntryText, GearName, KindBar, Share }

pub view BoatName(boat: Boat) {
  "{boat.name} "
  if not boat.mark.is_blank() { <span class="mark">{boat.mark}</span> }
}

pub view PrintButton() {
  <button class="ghost wide-only" on.click={Window.print()}>
    <Icon name={icons.printer}/>"Print"
  </button>
}

// `children` are any further totals.
pub view Totals(report: Report, children: view()) {
  live cutoff: Text = if report.time_of_day is some(clock) {
    "{words.clock(clock)} on {words.day(report.day)}"
  } else {
    words.day(report.day)
  }

  <div class="totals">
    <div class="card declared">
      <h2><Icon name={icons.lock}/>"Declared before the loss"</h2>
      <p class="amount">{words.kroner(report.declared_total)}</p>
      <p class="muted">
        "From entries made before {@cutoff}. Nothing entered since can change it."
      </p>
    </div>
    <div class="card with-late">
      <h2><Icon name={icons.clock}/>"With the late entries"</h2>
      <p class="amount">{words.kroner(report.total_with_late)}</p>
      <p class="muted">
        if report.differences.is_empty() {
          "No late entry changes what was aboard."
        } else {
          "{words.change(report.total_with_late - report.declared_total)}, if all of them are right."
        }
      </p>
    </div>
    children()
  </div>
}

pub view TimeWarning(report: Report) {
  if report.written_off_before is some(made) {
    <p class="alert warning too-late">
      "The time of the loss may be too late. Gear was written off as lost from this boat that day in an entry made before it, on {made.text()}."
    </p>
  }
}

// `boat` is as the register has it today.
pub view Declared(report: Report, boat: Boat) {
  <section class="manifest">
    <h2>"Aboard that day, as declared"</h2>
    match report.declared_boat {
      none => <p class="alert warning">"The boat itself was entered after the loss."</p>
      some(declared) => if declared != boat {
        <p class="alert warning">
          <span>"At the time, this boat was entered as " <BoatName boat={declared}/></span>
        </p>
      }
    }
    if report.declared.is_empty() {
      <p class="empty">"No gear had been declared aboard."</p>
    } else {
      <KindBar shares={report.declared.map(line => Share { kind: line.kind, value: line.value })}/>
      <Lines lines={report.declared}/>
      <p class="sum"><span>"Total declared"</span><b>{words.kroner(report.declared_total)}</b></p>
    }
    <p class="muted">"The yearly reduction at the time: {report.rates.summary()}."</p>
  </section>
  if not report.lost.is_empty() {
    <section class="written-off">
      <h2>"Written off as lost that day"</h2>
      <p class="muted">"Gear that was lost that day still counts as having been aboard."</p>
      <StampedEntries lines={report.lost} day={report.day}/>
    </section>
  }
}

view Lines(lines: List<Line>) {
  live columns = [
    data_table.column("name", "Gear", cell_class: "wrap"),
    data_table.column("count", "Aboard"),
    data_table.column("price", "Price each"),
    data_table.column("bought_on", "Bought"),
    data_table.column("years", "Age"),
    data_table.column("percent", "Left"),
    data_table.column("value", "Value"),
  ]

  // The page is as long as it can be, so that a printed report has every line.
  var query = data_table.Query { page_size: data_table.max_server_page_size }
  live table =
    data_table.table(lines, line => "{line.gear}", @columns, @query, on.query: @query = value)

  <data_table.Table table={@table} label="Declared gear">
    view cell(line, field) {
      match field {
        "name" => <GearName kind={line.kind} serial={line.serial}>{line.name}</GearName>
        "count" => "{words.number(line.count)}"
        "price" => "{words.kroner(line.price)}"
        "bought_on" => "{words.day(line.bought_on)}"
        "years" => "{line.years.with_noun("year", "years")}"
        "percent" => "{line.percent}%"
        else => "{words.kroner(line.value)}"
      }
    }
  </data_table.Table>
  if @table.page_count > 1 { <data_table.Footer table={@table}/> }
}

// `children` are the cards for the gear that the late entries change.
pub view LateEntries(report: Report, children: view()) {
  <section class="late">
    <h2>"Entered after the loss"</h2>
    if report.late.is_empty() {
      <p class="muted">"Nothing has been entered since."</p>
    } else {
      <p class="muted">
        "Paperwork is often late for good reasons. None of this is in the declared total."
      </p>
      if report.time_of_day is none and report.late.any(line => line.made.date == report.day) {
        <p class="alert">
          "Entries from the day itself count as late, since no time was given for the loss."
        </p>
      }
      children()
      <details class="all-late">
        <summary>"Everything entered since ({report.late.size})"</summary>
        <StampedEntries lines={report.late} day={report.day}/>
      </details>
    }
  </section>
}

pub view DifferenceCard(difference: ShownDifference, day: time.Date, children: view()) {
  live change = (difference.with_late?.value else 0) - (difference.declared?.value else 0)

  <article class="card difference">
    <header>
      <h3><GearName kind={difference.kind} serial="">{difference.name}</GearName></h3>
      <b class="change">{words.change(@change)}</b>
    </header>
    <dl>
      <div><dt>"Declared"</dt><dd>{sum_of(difference.declared)}</dd></div>
      <div><dt>"With the late entries"</dt><dd>{sum_of(difference.with_late)}</dd></div>
    </dl>
    if difference.moved_that_day {
      <p class="day-trip">
        "This gear moved that day. Moves have no time, so the count is for the day's end."
      </p>
    }
    <StampedEntries lines={difference.entries} day={day}/>
    children()
  </article>
}

// Shows how a line's value is worked out.
pub fn sum_of(aboard: Line?) -> Text {
  line = aboard else return "None aboard"
  working(Tally { count: line.count, price: line.price, percent: line.percent, value: line.value })
}

pub fn working(tally: Tally) -> Text {
  "{words.number(tally.count)} × {words.kroner(tally.price)} × {tally.percent}% = {words.kroner(tally.value)}"
}

view StampedEntries(lines: List<Wording>, day: time.Date) {
  <ul class="list stamped">
    for line in lines {
      <li>
        <EntryText line={line}>
          if line.day is some(told) { <small>"Happened {words.day(told)}"</small> }
        </EntryText>
        <div class="dates">
          <span class="stamp">"Entered {line.made.text()}"</span>
          <small>{lateness(time.days_between(day, line.made.date))}</small>
        </div>
      </li>
    }
  </ul>
}

fn lateness(days: Int) -> Text {
  if days > 0 { "{days.with_noun("day", "days")} after the loss" } else { "On the day of the loss" }
}
