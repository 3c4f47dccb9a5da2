// A skipper's own logbook, and someone else's as an assessor reads it.
import extra/data_table { DataTable }
import ../../share/words
import ../../src/logbook { Logbook }
import ../../src/wording { Wording }
import ./layout { Shell }
import ./parts { EntryText }

// With `about`, it shows only the entries on that boat or gear.
view MyLogbook(about: Int? = none) at "/logbook" in Shell {
  live book = await Server.logbook.mine()

  <title>"Logbook"</title>
  <header>
    <hgroup>
      <h1>"Logbook"</h1>
      <p>"Nothing here is ever rubbed out. To mend an entry, add a correction."</p>
    </hgroup>
    if about is not none { <a class="button" href="/logbook">"Show every entry"</a> }
  </header>
  <Entries lines={@book.lines.filter(line => about is none or line.about == about)}/>
}

view TheirLogbook(skipper_id: Text) at "/fleet/{skipper_id}" in Shell {
  live book = await Server.logbook.of_skipper(skipper_id)

  <title>"{@book.skipper}'s logbook"</title>
  <h1>"{@book.skipper}'s logbook"</h1>
  <Entries lines={@book.lines}/>
}

view Entries(lines: List<Wording>) {
  live columns = [
    data_table.column("title", "Entry", sortable: false, cell_class: "wrap", also_shows: [
      "details", "note",
    ]),
    data_table.column("day", "Happened"),
    data_table.column("number", "Entered"),
  ]
  live table = data_table.table(lines, line => "{line.number}", @columns, default_sort: "-number")

  <DataTable table={@table} label="Entries" empty="There are no entries yet." class="logbook">
    view cell(line, field) {
      match field {
        "title" => <EntryText line={line}/>
        "day" => if line.day is some(day) { "{words.day(day)}" }
        else => <span class="stamp">{line.made.text()}</span>
      }
    }
  </DataTable>
}
