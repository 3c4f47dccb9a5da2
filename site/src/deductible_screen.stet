// The deductible, and the form with which an admin sets it.
import calls
import widgets/toasts
import ../../share/words
import ../../src/deductible
import ./layout { NumberField, Shell }

view DeductibleScreen() at "/deductible" in Shell {
  live shown = await Server.deductible.history()

  <title>"Deductible"</title>
  <header>
    <hgroup>
      <h1>"Deductible"</h1>
      <p>"This is taken off what's settled for each loss."</p>
    </hgroup>
  </header>
  <p class="amount">{words.kroner(@shown.amount)}</p>
  if @shown.may_set { <DeductibleForm amount={@shown.amount}/> }
  <section>
    <h2>"When it was set"</h2>
    <ul class="list settings">
      for i, setting in @shown.settings key i {
        <li>
          <div>
            {words.kroner(setting.amount)}
            <small>"Set {setting.made.text()} by {setting.author}"</small>
          </div>
        </li>
      }
      <li><div>{words.kroner(0)}<small>"From the start"</small></div></li>
    </ul>
  </section>
}

view DeductibleForm(amount: Int) {
  live decision = calls.deciding_on(amount)

  <section>
    <h2>"Set the deductible"</h2>
    <p class="muted">"It applies from the moment you save. An earlier loss keeps its own."</p>
    <form
      class="short-form"
      on.submit={
        await Server.deductible.set(@decision.seen, form)
        toasts.show("The deductible is set.", kind: :success)
      }
    >
      <NumberField label="Deductible, kr" name="amount" start={amount} required/>
      <footer><button class="primary">"Save"</button></footer>
    </form>
  </section>
}
