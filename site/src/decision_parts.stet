// What has been decided about a loss, and the assessor's buttons for deciding it.
import calls { Seen }
import icons { Icon }
import ../../share/words
import ../../src/doubles { Double }
import ../../src/cases { LossId }
import ../../src/figures { Question, Standing }
import ../../src/shown_loss { Closing }
import ../../src/settling
import ./layout { Field, NumberField }
import ./parts { FormButtons, FormDialog }
import ./report_parts { sum_of, working }

pub view AgreedTotal(standing: Standing) {
  <div class="card agreed">
    <h2>
      <Icon name={icons.handshake}/>
      if standing.status is :closed { "Agreed" } else { "Agreed so far" }
    </h2>
    <p class="amount">{words.kroner(standing.agreed_total)}</p>
    <p class="muted">
      "What was declared, with what an assessor has accepted or counted in its place."
    </p>
  </div>
}

pub view DoubleWarning(double: Double) {
  <div class="alert warning doubles">
    <div>
      <b>"{double.kind.label}: these may be the same gear, and the agreed total counts each."</b>
      <ul>
        for lot in double.lots {
          <li>"{lot.name} (entry {lot.gear}), {suspicion(lot.is_new, lot.is_withdrawn)}"</li>
        }
      </ul>
    </div>
  </div>
}

table suspicion(is_new: Bool, is_withdrawn: Bool) -> Str {
  true  | true  => "first listed late, and then withdrawn"
  true  | false => "first listed late"
  false | _     => "withdrawn late"
}

pub view Answer(id: LossId, question: Question, may_answer: Bool) {
  live decision = calls.deciding_on(question)
  var is_counting = false

  <p class="muted limit">
    "The skipper had {words.number(question.owned.count)} that day, aboard or not, going by all entries. An assessor's count can't be higher."
  </p>
  <div class="answer">
    <Verdict question={question}/>
    if may_answer {
      <form
        class="row"
        on.submit={
          await Server.settling.rule(id, @decision.seen, form)
          form.reset()
        }
      >
        // Enter presses a form's first button, and typing a reason mustn't decide anything.
        <button hidden disabled aria-label="No decision"></button>
        <div>
          <input name="note" aria-label="Reason for {question.name}" placeholder="Reason, if any"/>
        </div>
        for is_accepted in [false, true] key "{is_accepted}" {
          label = if is_accepted { "Accept" } else { "Keep as declared" }
          <button
            name="is_accepted"
            value="{is_accepted}"
            aria-label="{label}: {question.name}"
            disabled={
              question.is_decided
                and question.ruling is some(ruling)
                and ruling.counted is none
                and ruling.is_accepted == is_accepted
            }
          >
            {label}
          </button>
        }
        <button
          type="button"
          aria-label="Give a count: {question.name}"
          on.click={@is_counting = true}
        >
          "Give a count"
        </button>
      </form>
      if @is_counting {
        <CountForm
          id={id}
          seen={@decision.seen}
          question={question}
          on.close={@is_counting = false}
        />
      }
    }
  </div>
}

view CountForm(id: LossId, seen: Seen<Question>, question: Question, on.close) {
  live owned = question.owned

  <FormDialog title="Give a count for {question.name}" on.close={on.close()}>
    <form
      on.submit={
        await Server.settling.give_count(id, seen, form)
        on.close()
      }
    >
      <p>
        "It takes the place of what was declared in the agreed total, at {@owned.percent}% of {words.kroner(@owned.price)} each."
      </p>
      <NumberField
        label="How many were aboard"
        name="count"
        hint="From 0 to {words.number(@owned.count)}. Include any that were lost."
        required
        autofocus
      />
      <Field label="Why" name="reason" hint="The skipper will see this." required/>
      <FormButtons on.cancel={on.close()}>"Agree on this count"</FormButtons>
    </form>
  </FormDialog>
}

view Verdict(question: Question) {
  <p class="verdict">
    match question.ruling {
      none => <span class="status warning">"Not decided yet"</span>
      some(ruling) if not question.is_decided => {
        <span class="status warning">"Changed since it was decided"</span>
        if ruling.is_accepted or ruling.counted is not none {
          agreed = ruling.counted.map(it => working(it)) else sum_of(ruling.line)
          <small class="muted">"Until it's decided again, this stands: {agreed}"</small>
        }
      }
      some(ruling) if ruling.counted is some(counted) => {
        <span class="status success">"Counted by the assessor"</span>
        <small class="muted">{working(counted)}</small>
      }
      some(ruling) if ruling.is_accepted => <span class="status success">"Accepted"</span>
      some(_) => <span class="status">"Kept as declared"</span>
    }
  </p>
}

table Turn | verb: Str | explanation: Str {
  drop     | "Drop"    | "Drop a loss that shouldn't have been recorded, such as one with the wrong day. It stays on file."
  reopen   | "Reopen"  | "The late entries and the settlement can then be decided again. The declared total stays as it is."
}

pub view CaseButtons(id: LossId, standing: Standing, closing: Closing) {
  live decision = calls.deciding_on(standing)
  live final_decision = calls.deciding_on(closing)
  var turn: Turn? = none

  if standing.status is :open {
    <button class="ghost" on.click={@turn = :drop}>"Drop"</button>
    <button class="primary" on.click={await Server.settling.close(id, @final_decision.seen)}>
      "Close with {words.kroner(closing.due)} due"
    </button>
  } else {
    <button on.click={@turn = :reopen}>"Reopen"</button>
  }
  if @turn is some(chosen) {
    <TurnForm id={id} seen={@decision.seen} turn={chosen} on.close={@turn = none}/>
  }
}

view TurnForm(id: LossId, seen: Seen<Standing>, turn: Turn, on.close) {
  <FormDialog title="{turn.verb} this loss?" on.close={on.close()}>
    <form
      on.submit={
        match turn {
          :drop => await Server.settling.drop(id, seen, form)
          :reopen => await Server.settling.reopen(id, seen, form)
        }

        on.close()
      }
    >
      <p>{turn.explanation}</p>
      <Field label="Why" name="reason" required autofocus/>
      <FormButtons on.cancel={on.close()}>"{turn.verb} the loss"</FormButtons>
    </form>
  </FormDialog>
}
