// One recorded loss. Its skipper and the assessors see the same figures.
import avatar { Avatar }
import ../../share/words
import ../../src/cases { LossId }
import ../../src/losses
import ../../src/shown_loss { ShownStep }
import ./decision_parts { AgreedTotal, Answer, CaseButtons, DoubleWarning }
import ./layout { Shell }
import ./losses_screen { StatusBadge }
import ./payment_parts { Payments }
import ./report_parts {
  BoatName, Declared, DifferenceCard, LateEntries, PrintButton, TimeWarning, Totals, sum_of,
  working,
}
import ./settlement_parts { SettlementSection }

view LossScreen(skipper_id: Text, number: Int) at "/losses/{skipper_id}/{number}" in Shell {
  live loss = await Server.losses.one(LossId { skipper_id, number })
  live id = LossId { skipper_id, number }
  live report = @loss.report

  <title>"{@loss.boat.name}, {words.day(@report.day)}"</title>
  <header>
    <hgroup>
      <h1><BoatName boat={@loss.boat}/>" on {words.day(@report.day)}"</h1>
      <p>
        "Skipper {@loss.skipper} · Recorded by {@loss.assessor}, {words.day(@loss.recorded.date)} · "
        <a href="/logbook/{skipper_id}">"Read the logbook"</a>
      </p>
    </hgroup>
    <div class="row">
      <StatusBadge
        standing={@loss.standing}
        write_offs_changed={@loss.is_outdated}
        would_settle_more={not @loss.shortfalls.is_empty()}
      />
      <PrintButton/>
      if @loss.may_decide {
        <CaseButtons id={@id} standing={@loss.standing} closing={@loss.closing}/>
      }
    </div>
  </header>
  <p class="description">{@loss.description}</p>
  <Totals report={@report}>
    if @loss.standing.status is not :dropped { <AgreedTotal standing={@loss.standing}/> }
  </Totals>
  if @loss.standing.status is not :dropped {
    <TimeWarning report={@report}/>
    for double in @loss.doubles { <DoubleWarning double={double}/> }
    <SettlementSection id={@id} loss={@loss}/>
  }
  <Payments id={@id} loss={@loss}/>
  <Declared report={@report} boat={@loss.boat}/>
  <LateEntries report={@report}>
    for difference in @report.differences {
      <DifferenceCard difference={difference} day={@report.day}>
        if @loss.questions.get(difference.gear) is some(question) {
          <Answer
            id={@id}
            question={question}
            may_answer={@loss.may_decide and @loss.standing.status is :open}
          />
        }
      </DifferenceCard>
    }
  </LateEntries>
  <Discussion id={@id} steps={@loss.steps.filter(step => step.act is not :pay(_) | :repay(_))}/>
}

view Discussion(id: LossId, steps: List<ShownStep>) {
  <section class="discussion">
    <h2>"Discussion"</h2>
    <ol>
      for i, step in steps key i { <StepRow step={step}/> }
    </ol>
    <form
      key={1}
      on.submit={
        await Server.losses.remark(id, form)
        form.reset()
      }
    >
      <label>
        "Add a remark"
        <textarea name="text" required></textarea>
      </label>
      <div class="row">
        <button>"Send"</button>
        <small class="muted">
          "The skipper and the assessors can read it, and it can't be taken back."
        </small>
      </div>
    </form>
  </section>
}

view StepRow(step: ShownStep) {
  <li>
    <Avatar name={step.author}/>
    <div>
      <b>{step.author}</b>
      <small class="muted">" {step.made.text()}"</small>
      if deed(step) is some(done) { <p class="deed">{done}</p> }
      if not step.text.is_blank() { <p class="said">{step.text}</p> }
    </div>
  </li>
}

fn deed(step: ShownStep) -> Text? {
  match step.act {
    :remark | :pay(_) | :repay(_) => none
    :rule(ruling) if ruling.counted is some(counted) =>
      "Gave a count for {ruling.name}: {working(counted)}"
    :rule(ruling) if ruling.is_accepted =>
      "Accepted the late entries on {ruling.name}: {sum_of(ruling.line)}"
    :rule(ruling) => "Kept {ruling.name} as declared"
    :limit(ceiling) => "Set a ceiling of {words.number(ceiling.count)} on {ceiling.name}"
    :close(total) if step.due is some(due) =>
      "Closed the loss at {words.kroner(total)}, with {words.kroner(due)} due"
    :close(total) => "Closed the loss at {words.kroner(total)}"
    :drop => "Dropped the loss"
    :reopen => "Reopened the loss"
  }
}
