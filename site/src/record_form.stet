// The form with which an assessor records a loss, once they've rebuilt its day.
import router
import ../../share/gear { Day }
import ../../share/words
import ../../src/losses
import ../../src/report { Report }
import ./parts { FormButtons, FormDialog }

pub view RecordLoss(skipper_id: Text, boat: Int, day: Day, report: Report, on.close) {
  <FormDialog title="Record a loss on {words.day(day)}" on.close={on.close()}>
    <form
      on.submit={
        number = await Server.losses.record(skipper_id, boat, day, report.time_of_day, form)
        router.push("/losses/{skipper_id}/{number}")
      }
    >
      <p>
        "The declared total is {words.kroner(report.declared_total)}. The skipper will see this report, and you can go through the late entries together."
      </p>
      <label>"What happened" <textarea name="description" required autofocus></textarea></label>
      <FormButtons on.cancel={on.close()}>"Record the loss"</FormButtons>
    </form>
  </FormDialog>
}
