// The mutual's yearly reduction, and the form with which an admin sets it.
import editing { Draft }
import widgets/toasts
import ../../share/gear { Kind }
import ../../share/valuing { Rates }
import ../../src/reduction { Setting }
import ./layout { Field, Shell }
import ./parts { KindIcon }

view ReductionScreen() at "/reduction" in Shell {
  live shown = await Server.reduction.history()

  <title>"Yearly reduction"</title>
  <header>
    <hgroup>
      <h1>"Yearly reduction"</h1>
      <p>
        "For each full year of its age, gear loses a share of what was paid for it, until {@shown.rates.floor}% is left."
      </p>
    </hgroup>
  </header>
  if @shown.settings.is_empty() {
    <p class="alert warning">"These are starting figures. The mutual hasn't set its own yet."</p>
  }
  <div class="curves">
    for kind in Kind.all { <Curve kind={kind} rates={@shown.rates}/> }
  </div>
  if @shown.may_set { <RatesForm rates={@shown.rates}/> }
  if not @shown.settings.is_empty() {
    <section>
      <h2>"When it was set"</h2>
      <ul class="list settings">
        for i, setting in @shown.settings key i { <SettingRow setting={setting}/> }
      </ul>
    </section>
  }
}

// A bar for each year of age, as tall as the share of the price that's left.
view Curve(kind: Kind, rates: Rates) {
  <figure class="card curve {kind.name}">
    <figcaption>
      <KindIcon kind={kind}/>
      <strong>{kind.label}</strong>
      <span class="end">"{rates.yearly(kind)}% a year"</span>
    </figcaption>
    <ol>
      for years in 0..=10 {
        percent = rates.percent_left(kind, years)
        <li>
          <span class="left">"{percent}"</span>
          <span class="bar" style.height="{percent}px"></span>
          <small>"{years}"</small>
        </li>
      }
    </ol>
    <small class="muted">"Percent of the price that's left, by years of age"</small>
  </figure>
}

view RatesForm(rates: Rates) {
  var draft = Draft.of(rates)

  <section>
    <h2>"Set the reduction"</h2>
    <p class="muted">
      "New figures apply from the moment you save. An earlier loss keeps its own."
    </p>
    <form
      edits={edit @draft}
      key={1}
      on.submit={
        await Server.reduction.set(form)
        toasts.show("The yearly reduction is set.", kind: :success)
      }
    >
      <div class="fields">
        <Field label="Nets, % a year" inputmode="numeric" value={edit @draft.nets}/>
        <Field label="Pots, % a year" inputmode="numeric" value={edit @draft.pots}/>
        <Field label="Electronics, % a year" inputmode="numeric" value={edit @draft.electronics}/>
        <Field label="Other gear, % a year" inputmode="numeric" value={edit @draft.other}/>
        <Field label="Never below, %" inputmode="numeric" value={edit @draft.floor}/>
      </div>
      <footer><button class="primary">"Save"</button></footer>
    </form>
  </section>
}

view SettingRow(setting: Setting) {
  <li>
    <div>
      {setting.rates.summary()}
      <small>"Set {setting.made.text()} by {setting.author}"</small>
    </div>
  </li>
}
