// The recorded losses. A skipper's list has only their own.
import icons { Icon }
import extra/data_table { DataTable }
import ../../share/words
import ../../src/account
import ../../src/figures { Standing }
import ../../src/listed_loss { ListedLoss }
import ../../src/losses
import ./layout { Shell }

view LossesScreen() at "/losses" in Shell {
  live recorded = await Server.losses.list()
  live is_staff = await Server.account.is_staff()

  <title>"Losses"</title>
  <header>
    <h1>"Losses"</h1>
    if @is_staff { <a class="button primary" href="/fleet">"Pick a boat"</a> }
  </header>
  if @recorded.is_empty() {
    <div class="empty">
      <Icon name={icons.life_buoy}/>
      <h2>"No losses are recorded"</h2>
      <p>
        if @is_staff {
          "To record one, pick the boat and rebuild its day."
        } else {
          "If you have a loss, tell the mutual's assessor. You'll then both see the same report here."
        }
      </p>
    </div>
  } else {
    <LossTable recorded={@recorded}/>
  }
}

view LossTable(recorded: List<ListedLoss>) {
  live columns = [
    data_table.column("boat", "Boat", cell_class: "wrap", also_shows: ["description"]),
    data_table.column("day", "Day"),
    data_table.column("skipper", "Skipper", cell_class: "wrap"),
    data_table.column("standing.status", "Status", filter: true),
    data_table.column("declared_total", "Declared"),
    data_table.column("standing.agreed_total", "Agreed"),
    data_table.column("balance.due", "Due"),
    data_table.column("balance.paid", "Paid"),
    data_table.column("balance.left", "Left"),
  ]
  var query = data_table.Query {}
  live only_owed = @query.filter_value("owed") == "yes"
  live table = data_table.table(
    recorded.filter(loss => not @only_owed or (loss.balance.left is some(left) and left != 0)),
    loss => "{loss.id.skipper_id}/{loss.id.number}",
    @columns,
    @query,
    default_sort: "-day",
    own_filters: ["owed"],
    on.query: @query = value,
  )

  <DataTable table={@table} label="Losses" class="losses">
    view filters() {
      <label>
        <input
          type="checkbox"
          checked={@only_owed}
          on.change={@table.show(
            @query.with_filter_value("owed", if checked { "yes" } else { "" })
          )}
        />
        "Money is owed"
      </label>
    }
    view cell(loss, field) {
      match field {
        "boat" => {
          <a class="row-link" href="/losses/{loss.id.skipper_id}/{loss.id.number}">{loss.boat}</a>
          <small class="muted summary">{loss.description}</small>
        }
        "day" => "{words.day(loss.day)}"
        "skipper" => "{loss.skipper}"
        "standing.status" => <StatusBadge
          standing={loss.standing}
          write_offs_changed={loss.is_outdated}
          would_settle_more={loss.would_settle_more}
        />
        "declared_total" => "{words.kroner(loss.declared_total)}"
        "balance.due" => "{loss.balance.due.map(due => words.kroner(due)) else "–"}"
        "balance.paid" => "{words.kroner(loss.balance.paid)}"
        "balance.left" => match loss.balance.left {
          none => "–"
          some(left) => {
            "{words.kroner(left.abs())}"
            if left < 0 { <small class="why">"to be paid back"</small> }
          }
        }
        else => if loss.standing.status is :closed {
          "{words.kroner(loss.standing.agreed_total)}"
        } else {
          "–"
        }
      }
    }
  </DataTable>
}

pub view StatusBadge(standing: Standing, write_offs_changed: Bool, would_settle_more: Bool) {
  <span class="badges">
    <span
      class="badge"
      class.warning={standing.status is :open}
      class.success={standing.status is :closed}
    >
      {standing.status.label}
      if standing.status is :open and standing.undecided > 0 { ", {standing.undecided} to discuss" }
    </span>
    if write_offs_changed { <span class="badge danger">"Write-offs changed"</span> }
    if would_settle_more { <span class="badge danger">"Would settle more"</span> }
  </span>
}
