// What was lost, and what's due for it.
import calls { Seen }
import extra/data_table
import ../../share/lost_lot { Holder, LostLot }
import ../../share/words
import ../../src/cases { LossId }
import ../../src/shown_loss { ShownLoss }
import ../../src/nearby { NearbyLot }
import ../../src/settlement { Settlement }
import ../../src/settling
import ../../src/shortfalls { Shortfall }
import ./layout { Field, NumberField }
import ./parts { FormButtons, FormDialog }
import ./report_parts { working }

pub view SettlementSection(id: LossId, loss: ShownLoss) {
  live is_fixed = loss.standing.status is :closed

  <section class="settlement">
    <h2>"Settlement"</h2>
    if loss.is_outdated {
      <p class="alert warning">
        "What's written off as lost from this boat that day has changed since the loss was closed. These figures stand until it's reopened and closed again."
      </p>
    }
    if not loss.shortfalls.is_empty() {
      <Shortfalls skipper_id={id.skipper_id} lots={loss.shortfalls}/>
    }
    if loss.settlement is some(settlement) {
      if settlement.lines.is_empty() {
        <p class="empty">
          "Nothing is written off as lost from this boat that day. Lost gear must be written off first, by the skipper."
        </p>
      } else {
        <LostLots
          id={id}
          lines={settlement.lines.values()}
          is_fixed={@is_fixed}
          may_set_ceiling={loss.may_decide and not @is_fixed}
        />
      }
      if not loss.nearby.is_empty() { <Nearby lots={loss.nearby}/> }
      <AmountDue settlement={settlement} is_fixed={@is_fixed}/>
    } else {
      <p class="empty">
        "This loss has no settlement, since it was closed before the app had them. It gets one if it's reopened and closed again."
      </p>
    }
  </section>
}

view Shortfalls(skipper_id: Text, lots: List<Shortfall>) {
  <div class="alert warning shortfalls">
    <div>
      <b>"This loss would settle more if it were reopened."</b>
      " Its figures stand until then, and it still takes payments."
      <ul>
        for lot in lots {
          <li>
            "{lot.name}: {words.number(lot.would_settle)}, and not {words.number(lot.settled)}."
            if lot.is_more_written_off { " More is written off now." }
            for holder in lot.released {
              " " <HolderLink skipper_id={skipper_id} holder={holder}/>
              if holder.count == 0 {
                " no longer holds any back."
              } else {
                " now holds only {words.number(holder.count)} back."
              }
            }
          </li>
        }
      </ul>
    </div>
  </div>
}

view HolderLink(skipper_id: Text, holder: Holder) {
  <a href="/losses/{skipper_id}/{holder.number}">"The loss of {words.day(holder.day)}"</a>
}

view LostLots(id: LossId, lines: List<LostLot>, is_fixed: Bool, may_set_ceiling: Bool) {
  live columns = [
    data_table.column("name", "Gear", cell_class: "wrap"),
    data_table.column("written_off", "Written off"),
    data_table.column("settled.count", "Settled"),
    data_table.column("settled.value", "Value"),
    data_table.actions_column("Ceiling", width: 130),
  ].filter(column => may_set_ceiling or not column.is_actions)

  // The page is as long as it can be, so that a printed loss has every line.
  var query = data_table.Query { page_size: data_table.max_server_page_size }
  live table =
    data_table.table(lines, line => "{line.gear}", @columns, @query, on.query: @query = value)

  <data_table.Table table={@table} label="Lost gear">
    view cell(line, field) {
      match field {
        "name" => {
          <span>{line.name}</span>
          <WhyFewer skipper_id={id.skipper_id} line={line} is_fixed={is_fixed}/>
        }
        "written_off" => "{words.number(line.written_off)}"
        "settled.count" => "{words.number(line.settled.count)}"
        "settled.value" => "{if line.settled.count > 0 { working(line.settled) } else { words.kroner(0) }}"
        else => <CeilingButton id={id} line={line}/>
      }
    }
  </data_table.Table>
  if @table.page_count > 1 { <data_table.Footer table={@table}/> }
}

// Why fewer are settled than were written off.
view WhyFewer(skipper_id: Text, line: LostLot, is_fixed: Bool) {
  if line.aboard < line.written_off {
    <small class="why">"The agreed total has {words.number(line.aboard)} aboard."</small>
  }
  for holder in line.held_back_by() {
    <small class="why">
      <HolderLink skipper_id={skipper_id} holder={holder}/>
      " {if is_fixed { "then held" } else { "holds" }} {line.words_for(holder)}."
    </small>
  }
  if line.ceiling is some(ceiling) {
    <small class="why">
      "The assessor's ceiling is {words.number(ceiling.count)}: " <q>{ceiling.reason}</q>
    </small>
  }
}

view Nearby(lots: List<NearbyLot>) {
  <div class="alert warning nearby">
    <div>
      <b>
        "This gear is written off as lost from this boat on a nearby day, and isn't settled here."
      </b>
      " If it went in this loss, the skipper can correct its day in the logbook."
      <ul>
        for lot in lots {
          for i, move in lot.write_offs key i {
            <li>"{words.number(move.count)} × {lot.name}, on {words.day(move.day)}"</li>
          }
        }
      </ul>
    </div>
  </div>
}

view CeilingButton(id: LossId, line: LostLot) {
  live decision = calls.deciding_on(line)
  var is_asking = false

  <button class="small" aria-label="Set a ceiling: {line.name}" on.click={@is_asking = true}>
    "Set a ceiling"
  </button>
  if @is_asking {
    <CeilingForm id={id} seen={@decision.seen} line={line} on.close={@is_asking = false}/>
  }
}

view CeilingForm(id: LossId, seen: Seen<LostLot>, line: LostLot, on.close) {
  <FormDialog title="Set a ceiling for {line.name}" on.close={on.close()}>
    <form
      on.submit={
        await Server.settling.set_ceiling(id, seen, form)
        on.close()
      }
    >
      <p>"No more than this is settled, even if the skipper writes off more."</p>
      <NumberField
        label="The most to settle"
        name="count"
        hint="From 0 to {words.number(line.written_off)}."
        required
        autofocus
      />
      <Field label="Why" name="reason" hint="The skipper will see this." required/>
      <FormButtons on.cancel={on.close()}>"Set the ceiling"</FormButtons>
    </form>
  </FormDialog>
}

view AmountDue(settlement: Settlement, is_fixed: Bool) {
  <dl class="stats">
    <div><dt>"Settled"</dt><dd>{words.kroner(settlement.total)}</dd></div>
    <div><dt>"Deductible"</dt><dd>{words.kroner(settlement.deductible)}</dd></div>
    <div>
      <dt>
        if is_fixed { "Due" } else { "Due so far" }
      </dt>
      <dd>{words.kroner(settlement.due)}</dd>
    </div>
  </dl>
}
