import tasks
import test_tabs { css }
import server/scenarios { TestClient }
import ./account { joined, signed_in }
import ./inventory { shown }
import ./main { play }
import ./people { invited }
import ./samples { day, moment }

with scenarios

pub fn set_deductible(admin: TestClient, amount: Deductible) {
  admin.send(Server.deductible.set(Seen.of(admin.send(Server.deductible.history()).amount), amount))
}

test "an admin sets the deductible, and a skipper sees its history" with test_tabs {
  play(() => {
    (skipper, office) =
      (joined("kari").open_tab("/deductible"), signed_in("admin").open_tab("/losses"))
    expect shown(skipper, ".amount") == ["0 kr"]
    office.click("Deductible")
    for (typed, refusal) in [
      ("-1", "from 0 to 100 million"),
      ("100 000 001", "from 0 to 100 million"),
      ("1.5", "Enter a whole number."),
    ] {
      office.type("Deductible, kr", typed)
      office.click("Save")
      expect office.has_text(css(".field-error"), refusal)
    }

    for typed in ["100 000 000", "0", "2 000", "2000"] {
      office.type("Deductible, kr", typed)
      office.click("Save")
    }

    skipper.reload()
    expect shown(skipper, ".amount") == ["2 000 kr"] and not skipper.is_visible("Save")
    expect shown(skipper, ".settings li") == [
      "2 000 kr Set 1 Mar 2027 at 10:00 by Admin",
      "0 kr Set 1 Mar 2027 at 10:00 by Admin",
      "100 000 000 kr Set 1 Mar 2027 at 10:00 by Admin",
      "0 kr From the start",
    ]
  })
}

test "a loss at the very start of a setting's day uses it, but not one that's saved just then" {
  midnight = moment("2027-04-01T00:00:00+02:00")
  changes = [
    DeductibleChange {
      amount: 5_000,
      made_at: midnight - 24h,
      author_id: "admin",
      applies_from: day("2027-04-01"),
    },
    DeductibleChange { amount: 9_000, made_at: midnight, author_id: "admin" },
  ]

  expect [-1ms, 0ms, 1ms].map(by => Int(applying_at(changes, midnight + by))) == [0, 5_000, 9_000]
}

test "only an admin sets the deductible" {
  play(() => {
    other = invited("astrid", each(:skipper, :assessor)).0
    expect set_deductible(other, 2_000) fails e and e.kind is :forbidden
    expect other.send(Server.deductible.history()).settings.is_empty()
  })
}

test "of two admins who set the deductible at once, the second is stopped" {
  play(() => {
    admins = [signed_in("admin"), invited("berit", :admin).0]
    settings = [Server.deductible.set(Seen.of(0), 1_000), Server.deductible.set(Seen.of(0), 2_000)]
    simulate(only: [], () => {
      replies = tasks.map_index(2, i => admins[i].post_call(settings[i]))
      expect replies.count(reply => reply.contains("changed_elsewhere")) == 1
      expect admins[0].send(Server.deductible.history()).settings.size == 1
    })
  })
}
