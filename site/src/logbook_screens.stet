// A skipper's own logbook, and someone else's as an assessor reads it.
import extra/data_table { DataTable }
import ../../share/words
import ../../src/inventory
import ../../src/logbook { Logbook }
import ./correction_form { CorrectEntry, Mistake }
import ./layout { Shell }
import ./parts { EntryText }

// With `about`, it shows only the entries on that boat or gear.
view MyLogbook(about: Int? = none) at "/logbook" in Shell {
  live book = await Server.logbook.mine()
  live stock = await Server.inventory.mine()
  var mistake: Mistake? = none

  <title>"Logbook"</title>
  <header>
    <hgroup>
      <h1>"Logbook"</h1>
      <p>"Nothing here is ever rubbed out. To mend an entry, add a correction."</p>
    </hgroup>
    if about is not none { <a class="button" href="/logbook">"Show every entry"</a> }
  </header>
  <Entries book={@book} about={about} on.correct={@mistake = value}/>
  if @mistake is some(mistake) {
    <CorrectEntry mistake={mistake} stock={@stock} on.close={@mistake = none}/>
  }
}

view TheirLogbook(skipper_id: Text) at "/logbook/{skipper_id}" in Shell {
  live book = await Server.logbook.of_skipper(skipper_id)

  <title>"{@book.skipper}'s logbook"</title>
  <h1>"{@book.skipper}'s logbook"</h1>
  <Entries book={@book} about={none} on.correct={}/>
}

view Entries(book: Logbook, about: Int?, on.correct: Mistake) {
  live lines = book.lines.filter(line => about is none or line.about == about)
  live columns = [
    data_table.column("title", "Entry", sortable: false, cell_class: "wrap", also_shows: [
      "details", "note",
    ]),
    data_table.column("day", "Happened"),
    data_table.column("number", "Entered"),
    data_table.actions_column("Corrections", width: 96),
  ]
  live table = data_table.table(@lines, line => "{line.number}", @columns, default_sort: "-number")

  <DataTable table={@table} label="Entries" empty="There are no entries yet." class="logbook">
    view cell(line, field) {
      match field {
        "title" => <EntryText line={line}/>
        "day" => if line.day is some(day) { "{words.day(day)}" }
        "number" => <span class="stamp">{line.made.text()}</span>
        else => if book.correctable.get(line.number) is some(fact) {
          <button
            class="small"
            aria-label="Correct entry {line.number}"
            on.click={on.correct(Mistake { line, fact })}
          >
            "Correct"
          </button>
        }
      }
    }
  </DataTable>
}
