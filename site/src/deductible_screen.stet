// The deductible, and the form with which an admin sets it.
import calls
import widgets/toasts
import ../../share/words
import ../../src/deductible { Current }
import ./layout { Field, Shell }
import ./parts { SettingRow }

view DeductibleScreen() at "/deductible" in Shell {
  live shown = await Server.deductible.history()

  <title>"Deductible"</title>
  <header>
    <hgroup>
      <h1>"Deductible"</h1>
      <p>"This is taken off what's settled for each loss."</p>
    </hgroup>
  </header>
  <p class="amount">{words.kroner(@shown.standing.amount)}</p>
  if @shown.may_set { <DeductibleForm current={@shown.standing}/> }
  <section>
    <h2>"When it was set"</h2>
    <ul class="list settings">
      for i, setting in @shown.settings key i {
        <SettingRow timing={setting.timing} made={setting.made} author={setting.author}>
          {words.kroner(setting.amount)}
        </SettingRow>
      }
      <li><div>{words.kroner(0)}<small>"From the start"</small></div></li>
    </ul>
  </section>
}

view DeductibleForm(current: Current) {
  live decision = calls.deciding_on(current)

  // Until something is typed, the field follows the amount that applies.
  var typed: Text? = none
  live amount = @typed else "{current.amount}"

  <section>
    <h2>"Set the deductible"</h2>
    <p class="muted">
      "It applies from the start of the day you give, or with no day, from the moment you save. An earlier loss keeps its own. To call off a change, give its day with the amount that should stay."
    </p>
    <form
      class="short-form"
      on.submit={
        await Server.deductible.set(@decision.seen, form)
        @typed = none
        form.reset()
        toasts.show("The deductible is set.", kind: :success)
      }
    >
      <div class="fields">
        <Field
          label="Deductible, kr"
          name="amount"
          inputmode="numeric"
          value={@amount}
          form-value={words.ungrouped(@amount)}
          on.input={@typed = value}
          required
        />
        <Field label="Applies from" hint="Optional" name="applies_from" type="date"/>
      </div>
      <footer><button class="primary">"Save"</button></footer>
    </form>
  </section>
}
