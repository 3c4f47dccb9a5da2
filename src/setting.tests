// What the reduction and the deductible do alike. Each test runs on both.
import calls { Edit, Seen }
import tasks
import test_tabs { css }
import time
import server/scenarios { Reply, TestClient, move_clock, wait }
import ../share/valuing { Percent, Rates, starting_rates }
import ./deductible { Current, Deductible, DeductibleChange }
import ./main { play }
import ./reduction { RateChange }
import ./samples { day, moment }
import ./scenes { invited, new_skipper, set_deductible, set_pots, shown, signed_in }

with scenarios

// A figure here is the pots' percentage, or the deductible in kroner. `shown_in` finds the one that
// applies, which has `unit` after it.
table Topic  | field: Str       | at_first: Int | shown_in: Str      | unit: Str {
  reduction  | "Pots, % a year" | 10            | ".curve.pots .end" | "% a year"
  deductible | "Deductible, kr" | 0             | ".amount"          | " kr"
}

fn Topic.set(self, admin: TestClient, figure: Percent, from: Str? = none) {
  match self {
    :reduction => set_pots(admin, figure, from: from)
    :deductible => set_deductible(admin, Deductible(figure), from: from)
  }
}

// Sends what a form would, if it was opened before anything was set.
fn Topic.post_as_first(self, caller: TestClient, figure: Percent, from: Str?) -> Reply {
  applies_from = from.map(it => day(it))
  match self {
    :reduction => {
      change = Edit.of(starting_rates, Rates { ..starting_rates, pots: figure })
      caller.post_call(Server.reduction.set(Seen.of(0), change, applies_from))
    }
    :deductible => {
      seen = Seen.of(Current { amount: 0, with_a_day: 0 })
      caller.post_call(Server.deductible.set(seen, Deductible(figure), applies_from))
    }
  }
}

// The last saved comes first.
fn Topic.saved(self, reader: TestClient) -> List<Int> {
  match self {
    :reduction => reader.send(Server.reduction.history()).settings.map(it => Int(it.rates.pots))
    :deductible => reader.send(Server.deductible.history()).settings.map(it => it.amount)
  }
}

test "only an admin adds a setting, and not over one that they haven't seen" {
  (topic, from) = (each(Topic.all), each(none, some("2027-04-01")))
  play(() => {
    for other in [new_skipper("kari"), invited("astrid", :assessor).0] {
      expect topic.post_as_first(other, 1, from).status() == 403
      expect topic.saved(other).is_empty()
    }

    admin = signed_in("admin")
    topic.set(admin, 2)
    expect topic.post_as_first(admin, 1, from).contains("changed_elsewhere")
    expect topic.saved(admin) == [2]
  })
}

test "of two admins who add a setting at once, the second is stopped" {
  (topic, from) = (each(Topic.all), each(none, some("2027-04-01")))
  play(() => {
    (admins, figures) = ([signed_in("admin"), invited("berit", :admin).0], [Percent(15), 20])
    simulate(only: [], () => {
      replies = tasks.map_index(2, i => topic.post_as_first(admins[i], figures[i], from))
      expect replies.count(reply => reply.contains("changed_elsewhere")) == 1
      expect topic.saved(admins[0]).size == 1
    })
  })
}

test "a loss at the very start of a setting's day uses it, but not one that's saved just then" {
  (midnight, author_id) = (moment("2027-04-01T00:00:00+02:00"), "admin")
  saved: [(Percent, Moment, time.Date?)] = [
    (15, midnight - 24h, day("2027-04-01")),
    (20, midnight, none),
  ]
  rates = saved.map(((pots, made_at, applies_from)) => {
    RateChange { rates: Rates { ..starting_rates, pots }, made_at, author_id, applies_from }
  })

  amounts = saved.map(((amount, made_at, applies_from)) => {
    DeductibleChange { amount: Deductible(amount), made_at, author_id, applies_from }
  })

  cutoffs = [midnight - 1ms, midnight, midnight + 1ms]
  expect cutoffs.map(at => Int(reduction.for_a_loss(rates, at).pots)) == [10, 15, 20]
  expect cutoffs.map(at => Int(deductible.for_a_loss(amounts, at))) == [0, 15, 20]
}

// ## Through the page

test "a setting with a day is shown as still to come, and starts by itself" with test_tabs {
  topic = each(Topic.all)
  play(() => {
    skipper = new_skipper("kari").open_tab("/{topic.name}")
    office = signed_in("admin").open_tab("/{topic.name}")
    office.type(topic.field, "15")
    office.type("Applies from", "2027-03-02")
    office.click("Save")
    expect office.value(topic.field) == "{topic.at_first}" and office.value("Applies from") == ""
    wait(5s)
    expect shown(skipper, topic.shown_in) == ["{topic.at_first}{topic.unit}"]
    expect shown(skipper, ".settings .badge") == ["Still to come"]
    timing = "From 2 Mar 2027 at 00:00. Set 1 Mar 2027 at 10:00 by Admin"
    match topic {
      :reduction => {
        expect shown(skipper, ".settings small") == [timing]
        expect shown(skipper, ".alert")
          == ["These are starting figures. The mutual's own are still to come."]
      }
      :deductible => {
        expect shown(skipper, ".settings li")
          == ["15 kr {timing} Still to come", "0 kr From the start"]
      }
    }

    move_clock(14h)
    wait(5s)
    expect shown(skipper, topic.shown_in) == ["15{topic.unit}"]
    expect skipper.count(css(".alert, .settings .badge")) == 0
    expect office.value(topic.field) == "15"
  })
}

test "a change is called off by saving the form as it starts, with the same day" with test_tabs {
  topic = each(Topic.all)
  play(() => {
    admin = signed_in("admin")
    topic.set(admin, 12)
    office = admin.open_tab("/{topic.name}")
    office.type(topic.field, "15")
    for _ in 0..2 {
      office.type("Applies from", "2027-04-01")
      office.click("Save")
    }

    expect topic.saved(admin) == [12, 15, 12]
    expect shown(office, ".settings .badge") == ["Still to come", "Replaced"]
  })
}

// What a form says of each on 1 March 2027, when scenes begin.
const unusable_days: [(Str, Str)] = [
  ("2027-03-01", "Pick a day after today, or leave it empty to start now."),
  ("2029-03-02", "Pick a day within two years, up to 1 Mar 2029."),
  ("2027-02-28", "Pick a day after today, or leave it empty to start now."),
  ("9999-12-31", "Pick a day within two years, up to 1 Mar 2029."),
  ("0027-04-01", "Enter the year in full."),
]

test "a day that can't be used is refused beside its field, and nothing is saved" with test_tabs {
  topic = each(Topic.all)
  play(() => {
    admin = signed_in("admin")
    office = admin.open_tab("/{topic.name}")
    office.type(topic.field, "15")
    for (typed, refusal) in unusable_days {
      office.type("Applies from", typed)
      office.click("Save")
      expect shown(office, "label:has([name=applies_from]) + .field-error") == [refusal]
    }

    expect topic.saved(admin).is_empty()
    office.type("Applies from", "2029-03-01")
    office.click("Save")
    expect topic.saved(admin) == [15]
  })
}

test "an admin who is typing when another plans a change is stopped once" with test_tabs {
  topic = each(Topic.all)
  play(() => {
    (admin, (berit, _)) = (signed_in("admin"), invited("berit", :admin))
    office = admin.open_tab("/{topic.name}")
    office.type(topic.field, "15")
    office.type("Applies from", "2027-04-01")
    topic.set(berit, 20, from: "2027-04-01")
    wait(5s)
    office.click("Save")
    expect topic.saved(admin) == [20]

    // A setting with a day may repeat the last, so one that's sent again mustn't be saved twice.
    office.set_network(:lost_reply(1))
    office.click("Save")
    wait(1m)
    expect topic.saved(admin) == [15, 20]
  })
}
