import tasks
import test_tabs { css }
import server/scenarios { move_clock, wait }
import ./main { play }
import ./samples { day, moment }
import ./scenes { invited, new_skipper, set_deductible, shown, signed_in }
import ./schedule { unusable_days }

with scenarios

test "an admin sets the deductible, and a skipper sees its history" with test_tabs {
  play(() => {
    (skipper, office) =
      (new_skipper("kari").open_tab("/deductible"), signed_in("admin").open_tab("/losses"))
    expect shown(skipper, ".amount") == ["0 kr"]
    office.click("Deductible")
    for (typed, refusal) in [
      ("-1", "from 0 to 100 million"),
      ("100 000 001", "from 0 to 100 million"),
      ("1.5", "Enter a whole number."),
    ] {
      office.type("Deductible, kr", typed)
      office.click("Save")
      expect office.has_text(css(".field-error"), refusal)
    }

    for typed in ["100 000 000", "0", "2 000", "2000"] {
      office.type("Deductible, kr", typed)
      office.click("Save")
    }

    skipper.reload()
    expect shown(skipper, ".amount") == ["2 000 kr"] and not skipper.is_visible("Save")
    expect shown(skipper, ".settings li") == [
      "2 000 kr From 1 Mar 2027 at 10:00. Set 1 Mar 2027 at 10:00 by Admin",
      "0 kr From 1 Mar 2027 at 10:00. Set 1 Mar 2027 at 10:00 by Admin",
      "100 000 000 kr From 1 Mar 2027 at 10:00. Set 1 Mar 2027 at 10:00 by Admin",
      "0 kr From the start",
    ]
  })
}

test "a loss at the very start of a setting's day uses it, but not one that's saved just then" {
  midnight = moment("2027-04-01T00:00:00+02:00")
  changes = [
    DeductibleChange {
      amount: 5_000,
      made_at: midnight - 24h,
      author_id: "admin",
      applies_from: day("2027-04-01"),
    },
    DeductibleChange { amount: 9_000, made_at: midnight, author_id: "admin" },
  ]

  expect [-1ms, 0ms, 1ms].map(by => Int(for_a_loss(changes, midnight + by))) == [0, 5_000, 9_000]
}

test "only an admin sets the deductible" {
  play(() => {
    other = invited("astrid", each(:skipper, :assessor)).0
    from: Str? = each(none, some("2027-04-01"))
    expect set_deductible(other, 2_000, from: from) fails e and e.kind is :forbidden
    expect other.send(Server.deductible.history()).settings.is_empty()
  })
}

test "of two admins who set the deductible at once, the second is stopped" {
  play(() => {
    admins = [signed_in("admin"), invited("berit", :admin).0]
    (seen, from) =
      (Seen.of(Current { amount: 0, with_a_day: 0 }), each(none, some(day("2027-04-01"))))
    settings = [Server.deductible.set(seen, 1_000, from), Server.deductible.set(seen, 2_000, from)]
    simulate(only: [], () => {
      replies = tasks.map_index(2, i => admins[i].post_call(settings[i]))
      expect replies.count(reply => reply.contains("changed_elsewhere")) == 1
      expect admins[0].send(Server.deductible.history()).settings.size == 1
    })
  })
}

test "a deductible with a day is shown as still to come, and starts by itself" with test_tabs {
  play(() => {
    (skipper, office) =
      (new_skipper("kari").open_tab("/deductible"), signed_in("admin").open_tab("/deductible"))
    office.type("Deductible, kr", "5 000")
    office.type("Applies from", "2027-03-02")
    office.click("Save")
    expect office.value("Deductible, kr") == "0" and office.value("Applies from") == ""
    wait(5s)
    expect shown(skipper, ".amount") == ["0 kr"]
    expect shown(skipper, ".settings li") == [
      "5 000 kr From 2 Mar 2027 at 00:00. Set 1 Mar 2027 at 10:00 by Admin Still to come",
      "0 kr From the start",
    ]

    move_clock(14h)
    wait(5s)
    expect shown(skipper, ".amount") == ["5 000 kr"] and skipper.count(css(".settings .badge")) == 0
    expect office.value("Deductible, kr") == "5000"
  })
}

test "a change is called off by saving the form as it starts, with the same day" with test_tabs {
  play(() => {
    admin = signed_in("admin")
    set_deductible(admin, 2_000)
    office = admin.open_tab("/deductible")
    office.type("Deductible, kr", "5 000")
    for _ in 0..2 {
      office.type("Applies from", "2027-04-01")
      office.click("Save")
    }

    expect admin.send(Server.deductible.history()).settings.map(it => it.amount)
      == [2_000, 5_000, 2_000]
    expect shown(office, ".settings .badge") == ["Still to come", "Replaced"]
  })
}

test "a day that can't be used is refused beside its field, and nothing is saved" with test_tabs {
  play(() => {
    admin = signed_in("admin")
    office = admin.open_tab("/deductible")
    office.type("Deductible, kr", "5 000")
    for (typed, refusal) in unusable_days {
      office.type("Applies from", typed)
      office.click("Save")
      expect shown(office, "label:has([name=applies_from]) + .field-error") == [refusal]
    }

    expect admin.send(Server.deductible.history()).settings.is_empty()
    office.type("Applies from", "2029-03-01")
    office.click("Save")
    expect admin.send(Server.deductible.history()).settings.map(it => it.amount) == [5_000]
  })
}

test "an admin who is typing when another plans a change is stopped once" with test_tabs {
  play(() => {
    (admin, (berit, _)) = (signed_in("admin"), invited("berit", :admin))
    office = admin.open_tab("/deductible")
    office.type("Deductible, kr", "5 000")
    office.type("Applies from", "2027-04-01")
    set_deductible(berit, 3_000, from: "2027-04-01")
    wait(5s)
    office.click("Save")
    expect admin.send(Server.deductible.history()).settings.size == 1
    office.click("Save")
    expect admin.send(Server.deductible.history()).settings.map(it => it.amount) == [5_000, 3_000]
  })
}
