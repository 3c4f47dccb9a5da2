// The forms that add a boat and list gear. A correction uses the same fields.
import time
import widgets/toasts
import ../../share/gear { Boat, Gear, Kind, Place }
import ../../src/entering
import ../../src/inventory { Inventory, Store }
import ./layout { Field, NumberField }
import ./parts { FormButtons, FormDialog }

pub view AddBoat(on.close) {
  <FormDialog title="Add a boat" on.close={on.close()}>
    <form
      on.submit={
        _ = await Server.entering.add_boat(form)
        on.close()
      }
    >
      <BoatFields boat={none}/>
      <FormButtons on.cancel={on.close()}>"Add boat"</FormButtons>
    </form>
  </FormDialog>
}

pub view ListGear(stock: Inventory, on.close) {
  <FormDialog title="List gear" on.close={on.close()}>
    // allow(unchecked-edit): This adds an entry, and only suggests today's date.
    <form
      on.submit={
        _ = await Server.entering.list_gear(form)
        toasts.show("The gear is listed, and stamped with today's date.", kind: :success)
        on.close()
      }
    >
      <GearFields listed={none} stores={stock.stores} today={stock.today}/>
      <FormButtons on.cancel={on.close()}>"Add to my gear"</FormButtons>
    </form>
  </FormDialog>
}

pub view BoatFields(boat: Boat?) {
  <Field label="Boat's name" name="name" value={boat?.name else ""} required autofocus/>
  <Field label="Registration mark" name="mark" value={boat?.mark else ""} placeholder="N-45-V"/>
}

pub view GearFields(listed: Gear?, stores: List<Store>, today: time.Date) {
  <Field
    label="What it is"
    name="name"
    value={listed?.name else ""}
    placeholder="Cod nets, 186 mm"
    required
    autofocus
  />
  <div class="fields">
    <label>
      "Kind"
      <select name="kind" value={(listed?.kind else :nets).name}>
        for kind in Kind.all { <option value={kind.name}>{kind.label}</option> }
      </select>
    </label>
    <Field label="Serial or marking, if any" name="serial" value={listed?.serial else ""}/>
  </div>
  <div class="fields">
    <NumberField label="How many" name="count" start={listed?.count else 1} required/>
    <NumberField label="Price each, kr" name="price" start={listed?.price} required/>
    <Field
      label="Bought on"
      name="bought_on"
      type="date"
      value={listed.map(it => "{it.bought_on}") else ""}
      required
    />
  </div>
  <div class="fields">
    <label>
      if listed is none { "Where it is" } else { "Where it was when listed" }
      <select name="place" value="{listed?.place else Place.boathouse}">
        <StoreOptions stores={stores}/>
      </select>
    </label>
    <Field
      label="There since"
      name="since"
      type="date"
      value="{listed?.since else today}"
      required
    />
  </div>
}

pub view StoreOptions(stores: List<Store>) {
  for store in stores key "{store.place}" { <option value="{store.place}">{store.name}</option> }
}
