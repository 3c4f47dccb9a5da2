// The form that corrects or withdraws an entry, by adding another.
import widgets/tabs
import widgets/toasts
import ../../share/gear { Move }
import ../../src/entering
import ../../src/inventory { Inventory }
import ../../src/register { Fact }
import ../../src/wording { Wording }
import ./gear_forms { BoatFields, GearFields, StoreOptions }
import ./layout { Field, NumberField }
import ./move_form { Destinations }
import ./parts { EntryText, FormButtons, FormDialog }

// An entry as it was when the form was opened.
pub data Mistake { line: Wording, fact: Fact }

table Remedy | label: Str {
  correct    | "Correct it"
  withdraw   | "Withdraw it"
}

pub view CorrectEntry(mistake: Mistake, stock: Inventory, on.close) {
  live number = mistake.line.number
  var remedy = Remedy.correct

  <FormDialog title="Correct entry {@number}" on.close={on.close()}>
    <EntryText line={mistake.line}/>
    <tabs.Tabs
      id="remedy"
      aria-label="Remedy"
      items={Remedy.all}
      selected={@remedy}
      on.select={@remedy = value}
    >
      view label(choice) { "{choice.label}" }
    </tabs.Tabs>
    <tabs.Panel id="remedy">
      // allow(unchecked-edit): The server refuses to correct an entry that has been corrected since.
      <form
        on.submit={
          match (@remedy, mistake.fact) {
            (:correct, :boat(_)) => await Server.entering.correct_boat(@number, form)
            (:correct, :gear(_)) => await Server.entering.correct_gear(@number, form)
            (:correct, :move(_)) => await Server.entering.correct_move(@number, form)
            (:withdraw, _) => await Server.entering.withdraw(@number, form)
            (:correct, :withdrawn) => panic("a withdrawal isn't offered for correction")
          }

          toasts.show("The correction is in your logbook.", kind: :success)
          on.close()
        }
      >
        if @remedy is :correct {
          <FactFields fact={mistake.fact} stock={stock}/>
        } else {
          <p>
            "Withdraw an entry that should never have been made. If gear was lost, sold or scrapped, record that as a move instead."
          </p>
        }
        <Field
          label="Why"
          name="reason"
          hint="The old entry stays, and this one gets today's stamp."
          required
        />
        <FormButtons on.cancel={on.close()}>
          if @remedy is :correct { "Add the correction" } else { "Withdraw the entry" }
        </FormButtons>
      </form>
    </tabs.Panel>
  </FormDialog>
}

view FactFields(fact: Fact, stock: Inventory) {
  match fact {
    :boat(boat) => <BoatFields boat={boat}/>
    :gear(listed) => <GearFields listed={listed} stores={stock.stores} today={stock.today}/>
    :move(move) => <MoveFields move={move} stock={stock}/>
    :withdrawn => {}
  }
}

view MoveFields(move: Move, stock: Inventory) {
  <input type="hidden" name="gear" value="{move.gear}"/>
  <div class="fields">
    <label>
      "From"
      <select name="from" value="{move.from}"><StoreOptions stores={stock.stores}/></select>
    </label>
    <label>
      "To"
      <select name="to" value="{move.to}"><Destinations stores={stock.stores}/></select>
    </label>
  </div>
  <div class="fields">
    <NumberField label="How many" name="count" start={move.count} required/>
    <Field label="Day it happened" name="day" type="date" value="{move.day}" required/>
  </div>
}
