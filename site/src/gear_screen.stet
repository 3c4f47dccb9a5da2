// A skipper's own boats and gear.
import ../../src/entering
import ../../src/inventory
import ./layout { Field, Shell }

view GearScreen() at "/" in Shell {
  live stock = await Server.inventory.mine()

  <title>"My gear"</title>
  <h1>"My gear"</h1>
  <ul class="list">
    for i, boat in @stock.boats key i { <li>"{boat.name} {boat.mark}"</li> }
  </ul>
  <form
    on.submit={
      _ = await Server.entering.add_boat(form)
      form.reset()
    }
  >
    <Field label="Boat's name" name="name" required/>
    <Field label="Registration mark" name="mark"/>
    <button class="primary">"Add boat"</button>
  </form>
}
