// A skipper's own boats and gear, as they are today.
import icons { Icon }
import extra/data_table { DataTable, FilterOption }
import ../../share/gear { Kind, Place }
import ../../share/words
import ../../src/inventory { Holding, Item, Store }
import ./gear_forms { AddBoat, ListGear }
import ./layout { Shell }
import ./move_form { MoveGear }
import ./parts { GearName, KindBar, Share }

type OpenForm = boat | gear | move(Store)

view GearScreen() at "/gear" in Shell {
  live stock = await Server.inventory.mine()
  live kept = @stock.items.filter(item => item.count > 0)
  live has_boat = @stock.stores.any(store => store.place is :aboard(_))
  var open_form: OpenForm? = none

  <title>"My gear"</title>
  <header>
    <hgroup>
      <h1>"My gear"</h1>
      <p>"Worth {words.kroner(@kept.sum(item => item.value))} today, {words.day(@stock.today)}"</p>
    </hgroup>
    <div class="row">
      <button class.primary={not @has_boat} on.click={@open_form = :boat}>"Add a boat"</button>
      <button class.primary={@has_boat} on.click={@open_form = :gear}>
        <Icon name={icons.plus}/>
        "List gear"
      </button>
    </div>
  </header>
  if @has_boat or not @kept.is_empty() {
    <div class="stores">
      for store in @stock.stores key "{store.place}" {
        <StoreCard
          skipper_id={@stock.skipper_id}
          store={store}
          items={@kept}
          on.move={@open_form = :move(store)}
        />
      }
    </div>
  }
  if @kept.is_empty() { <FirstSteps has_boat={@has_boat}/> } else { <GearTable items={@kept}/> }
  match @open_form {
    some(:boat) => <AddBoat on.close={@open_form = none}/>
    some(:gear) => <ListGear stock={@stock} on.close={@open_form = none}/>
    some(:move(from)) => <MoveGear stock={@stock} from={from} on.close={@open_form = none}/>
    none => {}
  }
}

view FirstSteps(has_boat: Bool) {
  <div class="empty">
    <Icon name={icons.ship}/>
    <h2>
      if has_boat { "Now list your gear" } else { "Start with your boat" }
    </h2>
    <p>
      "List your nets, pots and electronics, and record each move before you sail. After a loss, what you had entered beforehand counts as declared."
    </p>
  </div>
}

fn share_at(place: Place, item: Item) -> Share? {
  holding = try item.holdings.first_where(it => it.place == place)
  Share { kind: item.kind, value: holding.value }
}

view StoreCard(skipper_id: Str, store: Store, items: List<Item>, on.move) {
  live shares = items.filter_map(item => share_at(store.place, item))

  <article class="card store">
    <header>
      <Icon name={if store.place is :boathouse { icons.warehouse } else { icons.ship }}/>
      <h2>{store.name}</h2>
      if not store.mark.is_blank() { <span class="mark">{store.mark}</span> }
    </header>
    <p class="amount">{words.kroner(@shares.sum(share => share.value))}</p>
    <KindBar shares={@shares}/>
    <footer>
      if store.place is :aboard(boat) {
        <a
          class="button ghost"
          href="/boats/{skipper_id}/{boat}"
          aria-label="Look back at {store.name}"
        >
          "Look back"
        </a>
      }
      <button
        aria-label="Move gear from {store.name}"
        disabled={@shares.is_empty()}
        on.click={on.move()}
      >
        <Icon name={icons.arrow_left_right}/>
        "Move gear"
      </button>
    </footer>
  </article>
}

view GearTable(items: List<Item>) {
  live kinds = Kind.all.map(kind => FilterOption { value: kind.name, label: kind.label })
  live columns = [
    data_table.column("name", "Gear", cell_class: "wrap", also_shows: ["serial"]),
    data_table.column("kind", "Kind", options: @kinds, cell_class: "wide-only"),
    data_table.column("where", "Where", cell_class: "wrap", has_data: false),
    data_table.column("bought_on", "Bought"),
    data_table.column("price", "Price each"),
    data_table.column("value", "Worth today"),
  ]
  live table = data_table.table(items, item => "{item.number}", @columns, default_sort: "kind")

  <DataTable table={@table} label="Gear">
    view cell(item, field) {
      match field {
        "name" => <GearName kind={item.kind} serial={item.serial}>
          <a href="/logbook?about={item.number}">{item.name}</a>
        </GearName>
        "where" => <Holdings holdings={item.holdings}/>
        "bought_on" => "{words.day(item.bought_on)}"
        "price" => "{words.kroner(item.price)}"
        "value" => "{words.kroner(item.value)}"
        else => "{item.kind.label}"
      }
    }
  </DataTable>
}

view Holdings(holdings: List<Holding>) {
  <span class="holdings">
    for holding in holdings key "{holding.place}" {
      <span class="badge" class.primary={holding.place is :aboard(_)}>
        "{holding.place_name} " <b>{words.number(holding.count)}</b>
      </span>
    }
  </span>
}
