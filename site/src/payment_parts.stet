// What has been paid on a loss, and an admin's buttons for recording more.
import calls { Seen }
import locale
import ../../share/words
import ../../src/cases { LossId }
import ../../src/figures { Standing }
import ../../src/shown_loss { ShownLoss, ShownStep }
import ../../src/paying
import ./layout { Field, NumberField }
import ./parts { FormButtons, FormDialog }

table Direction | noun: Str {
  pay           | "payment"
  repay         | "repayment"
}

pub view Payments(id: LossId, loss: ShownLoss) {
  live recorded = loss.steps.filter(step => step.act is :pay(_) | :repay(_))
  live decision = calls.deciding_on(loss.standing)
  var direction: Direction? = none

  <section class="payments">
    <header>
      <h2>"Payments"</h2>
      if loss.may_pay {
        <div class="row">
          if loss.balance.paid > 0 {
            <button class="ghost" on.click={@direction = :repay}>"Record a repayment"</button>
          }
          if loss.balance.left is some(left) and left > 0 {
            <button on.click={@direction = :pay}>"Record a payment"</button>
          }
        </div>
      }
    </header>
    <dl class="stats">
      <div><dt>"Paid"</dt><dd>{words.kroner(loss.balance.paid)}</dd></div>
      if loss.balance.left is some(left) {
        <div>
          <dt>
            if left < 0 { "To be paid back" } else { "Left to pay" }
          </dt>
          <dd>{words.kroner(left.abs())}</dd>
        </div>
      }
    </dl>
    if loss.standing.status is :open {
      <p class="muted">"A payment can be recorded once the loss is closed."</p>
    }
    if not @recorded.is_empty() {
      <ul class="list">
        for i, step in @recorded key i { <PaymentRow step={step}/> }
      </ul>
    }
    if @direction is some(chosen) {
      <PaymentForm
        id={id}
        seen={@decision.seen}
        direction={chosen}
        most={if chosen is :pay { max(0, loss.balance.left else 0) } else { loss.balance.paid }}
        on.close={@direction = none}
      />
    }
  </section>
}

view PaymentRow(step: ShownStep) {
  :pay(payment) | :repay(payment) = step.act else return
  is_paid = step.act is :pay(_)

  <li>
    <div>
      "{if is_paid { "Paid" } else { "Paid back" }} {words.day(payment.day)}: " <q>{step.text}</q>
      <small>"Recorded {step.made.text()} by {step.author}"</small>
    </div>
    <b class="number">"{if is_paid { "" } else { "−" }}{words.kroner(payment.amount)}"</b>
  </li>
}

view PaymentForm(id: LossId, seen: Seen<Standing>, direction: Direction, most: Int, on.close) {
  var today = locale.local_date(Clock.now())

  <FormDialog title="Record a {direction.noun}" on.close={on.close()}>
    // allow(unchecked-edit): This adds a payment, and only suggests a day.
    <form
      on.submit={
        match direction {
          :pay => await Server.paying.pay(id, seen, form)
          :repay => await Server.paying.repay(id, seen, form)
        }

        on.close()
      }
    >
      <div class="fields">
        <NumberField
          label="Amount, kr"
          name="amount"
          hint="At most {words.kroner(most)}."
          required
          autofocus
        />
        <Field
          label="Day"
          name="day"
          type="date"
          value={@today.map(it => "{it}") else ""}
          required
        />
      </div>
      if direction is :pay {
        <Field label="Reference" name="reference" hint="The skipper will see this." required/>
      } else {
        <Field label="Why" name="reason" hint="The skipper will see this." required/>
      }
      <p class="muted">"Once it's saved, it can't be changed or removed."</p>
      <FormButtons on.cancel={on.close()}>"Save the {direction.noun}"</FormButtons>
    </form>
  </FormDialog>
}
