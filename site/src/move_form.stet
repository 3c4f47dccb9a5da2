// The form that moves gear, or writes it off. A whole load is moved at once.
import form_state
import widgets/toasts
import ../../share/gear { Count, Day, Note, Place }
import ../../share/words
import ../../src/entering { Load, Portion }
import ../../src/inventory { Inventory, Item, Store }
import ./gear_forms { StoreOptions }
import ./layout { Field }
import ./parts { FormButtons, FormDialog, GearName }

// One row of the form. Its count is blank or 0 if none of that gear was moved.
data Row { gear: Int, count: Int? }

fn portion_of(row: Row) -> Portion? {
  Portion { gear: row.gear, count: try Count.of(try row.count) }
}

fn count_at(item: Item, place: Place) -> Int {
  item.holdings.first_where(holding => holding.place == place)?.count else 0
}

// A skipper with one boat nearly always moves gear between that and the boathouse.
fn usual_destination(stores: [Store], from: Place) -> Place {
  if from is not :boathouse { return :boathouse }
  stores.first_where(store => store.place != from)?.place else :sold
}

pub view MoveGear(stock: Inventory, from: Store, on.close) {
  live items = stock.items.filter(item => count_at(item, from.place) > 0)

  fn save(to: Place, day: Day, rows: List<Row>, note: Note) {
    portions = rows.filter_map(row => portion_of(row))
    await Server.entering.move_gear(Load { from: from.place, to, day, portions, note })
    toasts.show("The move is in your logbook.", kind: :success)
    await on.close()
  }

  <FormDialog title="Move gear from {from.name}" on.close={on.close()}>
    // allow(unchecked-edit): This adds entries, and only suggests a place and a day.
    <form id="move" on.submit={await save(form)}>
      <div class="fields">
        <label>
          "To"
          <select name="to" value="{usual_destination(stock.stores, from.place)}">
            <Destinations stores={stock.stores.filter(store => store.place != from.place)}/>
          </select>
        </label>
        <Field label="Day it happened" name="day" type="date" value="{stock.today}" required/>
      </div>
      <ul class="list load">
        for item in @items {
          <LoadRow item={item} available={count_at(item, from.place)}/>
        }
      </ul>
      <Field label="Note, if any" name="note"/>
      <p class="muted">
        "Whichever day you give, the entry is stamped with the time that you make it."
      </p>
      <FormButtons on.cancel={on.close()}>"Record the move"</FormButtons>
    </form>
  </FormDialog>
}

view LoadRow(item: Item, available: Int) {
  <li>
    <GearName kind={item.kind} serial={item.serial}>{item.name}</GearName>
    <div class="how-many">
      <input type="hidden" name="rows[{item.number}].gear" value="{item.number}"/>
      <input
        type="number"
        name="rows[{item.number}].count"
        aria-label="How many {item.name}"
        min="0"
        max="{available}"
        placeholder="0"
      />
      <button
        type="button"
        aria-label="All {item.name}"
        on.click={await form_state.enter("move", "rows[{item.number}].count", "{available}")}
      >
        "All {words.number(available)}"
      </button>
    </div>
  </li>
}

pub view Destinations(stores: List<Store>) {
  <StoreOptions stores={stores}/>
  <optgroup label="Write it off">
    <option value="lost">"Lost"</option>
    <option value="sold">"Sold"</option>
    <option value="scrapped">"Scrapped"</option>
  </optgroup>
}
