// The assessor picks a boat from the fleet, and then a day. A skipper can do that for their own.
import icons { Icon }
import router
import time
import extra/data_table
import ../../share/gear { Day }
import ../../share/words
import ../../src/fleet { FleetBoat }
import ./layout { Field, Shell }
import ./record_form { RecordLoss }
import ./report_parts {
  BoatName, Declared, DifferenceCard, LateEntries, PrintButton, TimeWarning, Totals,
}

view FleetScreen() at "/fleet" in Shell {
  live boats = await Server.fleet.boats()
  live columns = [
    data_table.column("name", "Boat", cell_class: "wrap", also_shows: ["former_names"]),
    data_table.column("mark", "Mark"),
    data_table.column("skipper", "Skipper", cell_class: "wrap", also_shows: ["email"]),
    data_table.column("last_entry", "Skipper's last entry"),
  ]
  live table = data_table.table(
    @boats,
    boat => "{boat.skipper_id}/{boat.number}",
    @columns,
    default_sort: "name",
  )

  <title>"Fleet"</title>
  <header>
    <hgroup>
      <h1>"Fleet"</h1><p>"Pick a boat, to see what it carried on the day of a loss."</p>
    </hgroup>
    <data_table.Search table={@table}/>
  </header>
  <data_table.Table table={@table} label="Boats" empty="No skipper has entered a boat yet.">
    view cell(boat, field) {
      match field {
        "name" => <BoatLink boat={boat}/>
        "mark" => if not boat.mark.is_blank() { <span class="mark">{boat.mark}</span> }
        "skipper" => <Skipper boat={boat}/>
        else => "{words.day(boat.last_entry)}"
      }
    }
  </data_table.Table>
  <data_table.Footer table={@table}/>
}

view BoatLink(boat: FleetBoat) {
  <a class="row-link" href="/boats/{boat.skipper_id}/{boat.number}">{boat.name}</a>
  if not boat.former_names.is_empty() { <span class="muted">" (once {boat.former_names}) "</span> }
  if boat.is_withdrawn { <span class="badge">"Withdrawn"</span> }
}

view Skipper(boat: FleetBoat) {
  <span>"{boat.skipper} "</span>
  if boat.is_disabled { <span class="badge danger">"Disabled"</span>" " }
  <small class="muted email">{boat.email}</small>
}

view BoatScreen(
  skipper_id: Text,
  number: Int,
  day: Day? = none,
  clock: time.TimeOfDay? = none,
) at "/boats/{skipper_id}/{number}" in Shell {
  live shown = await Server.fleet.boat_day(skipper_id, number, day, clock)
  var is_recording = false

  // Asking first keeps a refusal in the form, where it would otherwise take the whole screen.
  fn pick(on_day: Day, at_time: time.TimeOfDay?) {
    _ = await Server.fleet.boat_day(skipper_id, number, on_day, at_time)
    if at_time is some(picked) {
      router.push("/boats/{skipper_id}/{number}?day={on_day}&clock={picked}")
    } else {
      router.push("/boats/{skipper_id}/{number}?day={on_day}")
    }
  }

  <title>{@shown.boat.name}</title>
  <header>
    <hgroup>
      <h1><BoatName boat={@shown.boat}/></h1>
      <p>"Skipper {@shown.skipper} · " <a href="/logbook/{skipper_id}">"Read the logbook"</a></p>
    </hgroup>
    if @shown.report is not none {
      <div class="row">
        <PrintButton/>
        if @shown.recorded_as is some(loss) {
          <a class="button primary" href="/losses/{skipper_id}/{loss}">"Go to the recorded loss"</a>
        } else if @shown.may_record {
          <button class="primary" on.click={@is_recording = true}>"Record as a loss"</button>
        }
      </div>
    }
  </header>
  <form
    class="day-picker"
    key="{day.map(it => words.day(it)) else ""} {clock.map(it => words.clock(it)) else ""}"
    on.submit={await pick(form)}
  >
    <Field
      label="Day of the loss"
      name="on_day"
      type="date"
      value={day.map(it => "{it}") else ""}
      required
    />
    <Field
      label="Time, if known"
      name="at_time"
      type="time"
      value={clock.map(it => words.clock(it)) else ""}
    />
    <button class.primary={day is none}>"Rebuild that day"</button>
  </form>
  if @shown.report is some(report) {
    <Totals report={report}/>
    <TimeWarning report={report}/>
    <Declared report={report} boat={@shown.boat}/>
    <LateEntries report={report}>
      for difference in report.differences {
        <DifferenceCard difference={difference} day={report.day}/>
      }
    </LateEntries>
    if @is_recording and day is some(picked) {
      <RecordLoss
        skipper_id={skipper_id}
        boat={number}
        day={picked}
        report={report}
        on.close={@is_recording = false}
      />
    }
  } else {
    <div class="empty">
      <Icon name={icons.calendar_search}/>
      <h2>"Which day?"</h2>
      <p>
        "You'll see what had been declared aboard, what it was worth then, and what has been entered since. Times are Norwegian."
      </p>
    </div>
  }
}
