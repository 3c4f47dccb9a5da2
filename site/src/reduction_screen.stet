// The mutual's yearly reduction, and the form with which an admin sets it.
import calls
import editing { Draft }
import widgets/toasts
import ../../share/gear { Kind }
import ../../share/valuing { Rates }
import ../../src/reduction
import ./layout { Field, Shell }
import ./parts { KindIcon, SettingRow }

view ReductionScreen() at "/reduction" in Shell {
  live shown = await Server.reduction.history()

  <title>"Yearly reduction"</title>
  <header>
    <hgroup>
      <h1>"Yearly reduction"</h1>
      <p>
        "For each full year of its age, gear loses a share of what was paid for it, until {@shown.rates.floor}% is left."
      </p>
    </hgroup>
  </header>
  if @shown.are_starting_rates {
    <p class="alert warning">
      "These are starting figures. "
      if @shown.settings.is_empty() {
        "The mutual hasn't set its own yet."
      } else {
        "The mutual's own are still to come."
      }
    </p>
  }
  <div class="curves">
    for kind in Kind.all { <Curve kind={kind} rates={@shown.rates}/> }
  </div>
  if @shown.may_set {
    <RatesForm rates={@shown.rates} with_a_day={@shown.with_a_day}/>
  }
  if not @shown.settings.is_empty() {
    <section>
      <h2>"When it was set"</h2>
      <ul class="list settings">
        for i, setting in @shown.settings key i {
          <SettingRow timing={setting.timing} made={setting.made} author={setting.author}>
            {setting.rates.summary()}
          </SettingRow>
        }
      </ul>
    </section>
  }
}

// A bar for each year of age, as tall as the share of the price that's left.
view Curve(kind: Kind, rates: Rates) {
  <figure class="card curve {kind.name}">
    <figcaption>
      <KindIcon kind={kind}/>
      <strong>{kind.label}</strong>
      <span class="end">"{rates.yearly(kind)}% a year"</span>
    </figcaption>
    <ol>
      for years in 0..=10 {
        percent = rates.percent_left(kind, years)
        <li>
          <span class="left">"{percent}"</span>
          <span class="bar" style.height="{percent}px"></span>
          <small>"{years}"</small>
        </li>
      }
    </ol>
    <small class="muted">"Percent of the price that's left, by years of age"</small>
  </figure>
}

view RatesForm(rates: Rates, with_a_day: Int) {
  var draft = Draft.of(rates)
  live decision = calls.deciding_on(with_a_day)

  <section>
    <h2>"Set the reduction"</h2>
    <p class="muted">
      "New figures apply from the start of the day you give, or with no day, from the moment you save. An earlier loss keeps its own. To call off a change, give its day with the figures that should stay."
    </p>
    <form
      edits={edit @draft}
      key={1}
      on.submit={
        await Server.reduction.set(@decision.seen, form)
        form.reset()
        toasts.show("The yearly reduction is set.", kind: :success)
      }
    >
      <div class="fields">
        <Field label="Nets, % a year" inputmode="numeric" value={edit @draft.nets}/>
        <Field label="Pots, % a year" inputmode="numeric" value={edit @draft.pots}/>
        <Field label="Electronics, % a year" inputmode="numeric" value={edit @draft.electronics}/>
        <Field label="Other gear, % a year" inputmode="numeric" value={edit @draft.other}/>
        <Field label="Never below, %" inputmode="numeric" value={edit @draft.floor}/>
        <Field label="Applies from" hint="Optional" name="applies_from" type="date"/>
      </div>
      <footer><button class="primary">"Save"</button></footer>
    </form>
  </section>
}
