import calls
import tasks
import test_tabs { BrowserTab, css }
import server/scenarios { TestClient, becomes_true, kill, move_clock, start, wait }
import ./figures { Balance }
import ./karis_loss { Storm, payment, repayment, that_evening }
import ./losses
import ./main { play }
import ./people
import ./scenes { invited, seen_by, shown }
import ./settling

with scenarios

// Kari wrote off 20 pots, and the loss is closed with 6 000 kr due.
fn closed() -> Storm {
  storm = that_evening()
  storm.write_off(20)
  storm.close()
  storm
}

test "only a closed loss takes a payment, and only up to what's left" {
  play(() => {
    storm = that_evening()
    storm.write_off(20)
    admin = storm.admin
    expect admin.send(payment(storm, 1)) fails e and e.message.contains("Only a closed loss")
    storm.close()
    admin.send(payment(storm, 2_500))
    kill()
    start([])
    expect storm.loss().balance == Balance { due: 6_000, paid: 2_500, left: 3_500 }
    for amount in [Amount(3_501), Amount(Int.max_value())] {
      expect admin.send(payment(storm, amount)) fails e and e.message.contains("3\u{a0}500")
    }

    admin.send(payment(storm, 3_500))
    expect admin.send(payment(storm, 1)) fails e and e.message.contains("Nothing is left")
    expect storm.loss().balance == Balance { due: 6_000, paid: 6_000, left: 0 }
  })
}

test "a payment or a repayment has an amount, a day from the loss to today, and a text" {
  play(() => {
    storm = closed()
    storm.admin.send(payment(storm, 3_000))
    move_clock(4h + 30m)  // It's 11 March in Norway, but not yet in UTC.
    (path, call, text) = each(
      ("/_calls/paying/pay", payment(storm, 1_234, on: "2027-03-11"), "KID 4711"),
      ("/_calls/paying/repay", repayment(storm, 1_234, on: "2027-03-11"), "Found the pots"),
    )
    for (fair, unfair) in [
      ("1234", "0"),
      ("1234", "-1"),
      ("1234", "1.5"),
      (text, " "),
      ("2027-03-11", "2027-03-09"),
      ("2027-03-11", "2027-03-12"),
    ] {
      expect storm.admin.post(path, call.body.replace(fair, unfair)).status() == 400
    }

    expect storm.admin.post(path, call.body).status() == 200
  })
}

test "only an admin records a payment or a repayment, and never on their own loss" {
  play(() => {
    storm = closed()
    storm.admin.send(payment(storm, 3_000))
    storm.admin.send(Server.people.set_role(storm.id.skipper_id, each(:skipper, :admin)))
    for caller in [copy storm.astrid, copy storm.kari] {
      expect not caller.send(Server.losses.one(storm.id)).may_pay
      for call in [payment(storm, 1), repayment(storm, 1)] {
        expect caller.send(call) fails e and e.kind is :forbidden
      }
    }
  })
}

test "of two admins who pay at once, the second is stopped" {
  play(() => {
    storm = closed()
    (admins, paying) = ([copy storm.admin, invited("berit", :admin).0], payment(storm, 2_500))
    simulate(only: [], () => {
      replies = tasks.map_index(2, i => admins[i].post_call(paying))
      expect replies.count(reply => reply.contains("changed_elsewhere")) == 1
      expect storm.loss().balance.left == 3_500
    })
  })
}

test "a payment that races with a reopening is saved only if the loss stays closed" {
  play(() => {
    storm = closed()
    racers = [
      (copy storm.admin, payment(storm, 6_000)),
      (copy storm.astrid, Server.settling.reopen(storm.id, seen_by(storm.astrid, storm.id), "Why")),
    ]
    simulate(only: [], () => {
      is_saved = tasks.map_index(2, i => racers[i].0.post_call(racers[i].1).status() == 200)
      expect is_saved[0] != is_saved[1]
      expect storm.loss().balance
        == (if is_saved[0] {
          Balance { due: 6_000, paid: 6_000, left: 0 }
        } else {
          Balance { due: none, paid: 0, left: none }
        })
    })
  })
}

test "an admin is stopped by what they've missed, even if the same is left to pay" {
  play(() => {
    storm = closed()
    storm.admin.send(payment(storm, 1_000))
    stale = [payment(storm, 500), repayment(storm, 500)]
    if each(true, false) {
      storm.admin.send(payment(storm, 700))
      storm.admin.send(repayment(storm, 700))
    } else {
      storm.reopen()
      storm.close()
    }

    for call in stale {
      expect storm.admin.send(call) fails e and e.code == "changed_elsewhere"
    }
  })
}

test "a loss that's closed again below what's paid is owed back, and can't be dropped until it is" {
  play(() => {
    storm = closed()
    admin = storm.admin
    admin.send(payment(storm, 6_000))
    storm.correct_write_off(storm.write_off_on("2027-03-10"), 10)
    expect storm.loss().balance.due == 6_000 and storm.loss().is_outdated
    storm.reopen()
    storm.close()
    expect storm.loss().balance == Balance { due: 2_000, paid: 6_000, left: -4_000 }
    expect admin.send(payment(storm, 1)) fails e and e.message.contains("Nothing is left")

    storm.reopen()
    expect storm.drop() fails e and e.message.contains("has been paid")
    expect admin.send(repayment(storm, 6_001)) fails e and e.message.contains("Only 6\u{a0}000")
    admin.send(repayment(storm, 6_000))
    storm.drop()
    for call in [payment(storm, 1), repayment(storm, 1)] {
      expect admin.send(call) fails e and e.kind is :invalid
    }

    expect storm.loss().balance == Balance { due: none, paid: 0, left: none }
  })
}

// ## Through the page

fn fill_in_a_payment(tab: BrowserTab, amount: Str, reference: Str) {
  tab.click("Record a payment")
  tab.type("Amount, kr", amount)
  tab.type("Reference", reference)
}

// What's due, paid and left of each loss in the list, with or without its filter.
fn listed(reader: TestClient, only_owed: Bool) -> List<Text> {
  tab = reader.open_tab("/losses")
  if only_owed { tab.click("Money is owed") }
  shown(tab, "tbody td:nth-child(n+7)")
}

test "two admins pay a loss off, the second is stopped once, and Kari sees both" with test_tabs {
  play(() => {
    storm = closed()
    (first, second) = (storm.tab(storm.admin), storm.tab(invited("berit", :admin).0))
    for tab in [first, second] {
      expect shown(tab, ".payments dd") == ["0 kr", "6 000 kr"]
      fill_in_a_payment(tab, "2 500", "KID 1")
    }

    first.click("Save the payment")
    wait(each(0s, 15s))
    second.click("Save the payment")
    expect second.has_text(css("dialog"), "changed")
    expect listed(storm.astrid, only_owed: true) == ["6 000 kr", "2 500 kr", "3 500 kr"]

    second.type("Amount, kr", "3 501")
    second.type("Reference", "KID 2")
    second.click("Save the payment")
    expect shown(second, ".field-error") == ["Only 3 500 kr is left to pay."]
    second.type("Amount, kr", "3 500")
    second.click("Save the payment")
    expect not second.is_visible("Record a payment")
    expect listed(storm.astrid, only_owed: true).is_empty()
    expect listed(storm.kari, only_owed: false) == ["6 000 kr", "6 000 kr", "0 kr"]

    wheelhouse = storm.tab(storm.kari)
    expect shown(wheelhouse, ".payments li") == [
      "Paid 10 Mar 2027: KID 1 Recorded 10 Mar 2027 at 20:00 by Admin 2 500 kr",
      "Paid 10 Mar 2027: KID 2 Recorded 10 Mar 2027 at 20:00 by berit 3 500 kr",
    ]
    expect wheelhouse.count(css(".payments button")) == 0
    ola = invited("ola").0
    expect ola.send(Server.losses.one(storm.id)) fails e and e.kind is :not_found
    expect ola.send(Server.losses.list()).is_empty()
  })
}

test "a payment whose reply is lost is saved once" with test_tabs {
  play(() => {
    storm = closed()
    office = storm.tab(storm.admin)
    fill_in_a_payment(office, "2500", "KID 1")
    office.set_network(:lost_reply(1))
    office.click("Save the payment")
    expect becomes_true(30s, () => office.count(css("dialog")) == 0)
    expect storm.loss().balance.paid == 2_500
  })
}

test "what's to be paid back is shown and listed as owed, until an admin records it"
    with test_tabs {
  play(() => {
    storm = closed()
    storm.admin.send(payment(storm, 6_000))
    storm.correct_write_off(storm.write_off_on("2027-03-10"), 10)
    storm.reopen()
    expect listed(storm.kari, only_owed: false) == ["–", "6 000 kr", "–"]
    storm.close()
    expect listed(storm.kari, only_owed: true)
      == ["2 000 kr", "6 000 kr", "4 000 kr to be paid back"]

    office = storm.tab(storm.admin)
    expect shown(office, ".payments dl div") == ["Paid 6 000 kr", "To be paid back 4 000 kr"]
    expect not office.is_visible("Record a payment")
    office.click("Record a repayment")
    office.type("Amount, kr", "4 000")
    office.type("Why", "Ten were found")
    office.click("Save the repayment")
    expect shown(office, ".payments dl div") == ["Paid 2 000 kr", "Left to pay 0 kr"]
    expect shown(office, ".payments li")[1]
      == "Paid back 10 Mar 2027: Ten were found Recorded 10 Mar 2027 at 20:00 by Admin −4 000 kr"
    expect listed(storm.kari, only_owed: true).is_empty()
  })
}

test "the settlement and the payments print with the loss, without their buttons" with test_tabs {
  play(() => {
    storm = closed()
    storm.admin.send(payment(storm, 2_500))
    storm.reopen()
    storm.set_ceiling(12)
    tab = storm.tab(storm.admin)
    buttons = ["Set a ceiling: Crab pots", "Record a repayment"]
    expect buttons.all(label => tab.is_visible(label))
    tab.set_printing(true)
    expect not buttons.any(label => tab.is_visible(label))
    expect shown(tab, ".settlement th")[..4] == ["Gear", "Written off", "Settled", "Value"]
    for text in ["Some drifted in", "12 × 500 kr × 80% = 4 800 kr", "2 800 kr", "KID 4711"] {
      expect tab.screen().replace("\u{a0}", " ").contains(text)
    }
  })
}
