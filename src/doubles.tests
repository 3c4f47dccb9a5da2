import calls { Seen }
import test_tabs { css }
import time
import server/scenarios { TestClient, move_clock }
import ../share/gear { Gear, Kind }
import ./entering
import ./losses { LossId }
import ./main { play }
import ./samples { boat, day, pots }
import ./scenes { answer, closing_seen_by, invited, shown }
import ./settling

with scenarios

// Forty aboard Havørn, which as pots are worth 16 000 kr.
fn forty(name: Str, kind: Kind = :pots) -> Gear {
  Gear { ..pots(:aboard(1), since: "2027-03-01"), name, kind, count: 40 }
}

// Kari had declared these lots, from entry 2 on, before her loss at noon on 10 March. Returns her,
// the assessor and the loss.
fn after_the_loss(declared: [Gear]) -> (TestClient, TestClient, LossId) {
  ((kari, skipper_id), (astrid, _)) = (invited("kari"), invited("astrid", :assessor))
  _ = kari.send(Server.entering.add_boat(boat("Havørn")))
  for listed in declared { _ = kari.send(Server.entering.list_gear(listed)) }
  move_clock(24h * 10)
  noon = time.TimeOfDay.parse("12:00")
  number = astrid.send(Server.losses.record(skipper_id, 1, day("2027-03-10"), noon, "Storm"))
  (kari, astrid, LossId { skipper_id, number })
}

test "gear that's withdrawn, listed again and agreed twice gets a warning" with test_tabs {
  play(() => {
    (kari, astrid, id) = after_the_loss([forty("Pots")])
    kari.send(Server.entering.withdraw(2, "Wrong name"))
    again = kari.send(Server.entering.list_gear(forty("Crab pots")))
    answer(astrid, id, again, true)
    is_closed = each(false, true)
    if is_closed {
      answer(astrid, id, 2, false)
      astrid.send(Server.settling.close(id, closing_seen_by(astrid, id)))
    }

    for reader in [astrid, kari] {
      tab = reader.open_tab("/losses/{id.skipper_id}/1")
      expect shown(tab, ".agreed .amount") == ["32 000 kr"]
      expect shown(tab, ".doubles li")
        == ["Pots (entry 2), withdrawn late", "Crab pots (entry 4), first listed late"]
      expect tab.has_text(css(".doubles"), "may be the same gear")
    }
  })
}

test "there's no warning once only one is counted, or if they're of different kinds"
    with test_tabs {
  play(() => {
    (kari, astrid, id) = after_the_loss([forty("Pots")])
    (kind, is_withdrawal_accepted, total) =
      each((Kind.pots, true, "16 000 kr"), (Kind.nets, false, "28 000 kr"))
    kari.send(Server.entering.withdraw(2, "Wrong name"))
    answer(astrid, id, kari.send(Server.entering.list_gear(forty("Crab pots", kind))), true)
    answer(astrid, id, 2, is_withdrawal_accepted)
    tab = astrid.open_tab("/losses/{id.skipper_id}/1")
    expect shown(tab, ".agreed .amount") == [total] and tab.count(css(".doubles")) == 0
  })
}

test "a declared lot is of the kind that it's counted as, whatever it's corrected to" {
  play(() => {
    (kari, astrid, id) = after_the_loss([forty("Pots")])
    kari.send(Server.entering.correct_gear(2, forty("Pots", :nets), "They were nets"))
    kari.send(Server.entering.withdraw(3, "Never mine"))
    answer(astrid, id, kari.send(Server.entering.list_gear(forty("Crab pots"))), true)
    expect kari.send(Server.losses.one(id)).doubles.map(it => it.lots.map(lot => lot.gear))
      == [[2, 5]]
  })
}

test "a lot that's only corrected late isn't taken for a new one" {
  play(() => {
    (kari, astrid, id) = after_the_loss([forty("Pots"), forty("Crab pots")])
    kari.send(Server.entering.withdraw(2, "Never mine"))
    kari.send(Server.entering.correct_gear(3, Gear { ..forty("Crab pots"), price: 600 }, "Receipt"))
    answer(astrid, id, 3, true)
    expect kari.send(Server.losses.one(id)).doubles.is_empty()
  })
}

// ## Generated histories

type Action = list_pots | list_nets | withdraw | accept | keep | count_five | count_none

// What the rule in NOTES.md needs to know of a lot.
data ModelLot {
  number: Int,
  kind: Kind,
  is_listed_late: Bool,
  is_withdrawn: Bool = false,
  is_counted: Bool,
}

fn may_be_the_same(gone: ModelLot, new: ModelLot) -> Bool {
  gone.number != new.number
    and gone.is_counted
    and new.is_counted
    and gone.is_withdrawn
    and new.is_listed_late
    and gone.kind == new.kind
}

// Each step is an action and the lot that it's on. One that makes no sense is left out.
fn play_out(steps: [(Action, Int)]) {
  play(() => {
    (kari, astrid, id) = after_the_loss([forty("Old"), forty("Old", :nets)])
    var lots: List<ModelLot> = [
      ModelLot { number: 2, kind: :pots, is_listed_late: false, is_counted: true },
      ModelLot { number: 3, kind: :nets, is_listed_late: false, is_counted: true },
    ]
    tab = astrid.open_tab("/losses/{id.skipper_id}/1")
    for (action, pick) in steps {
      if action is :list_pots | :list_nets {
        kind: Kind = if action is :list_pots { :pots } else { :nets }
        number = kari.send(Server.entering.list_gear(forty("New", kind)))
        lots.push(ModelLot { number, kind, is_listed_late: true, is_counted: false })
      } else {
        at = pick % lots.size
        lots[at].undergo(action, kari, astrid, id)
      }

      tab.reload()
      named = shown(tab, ".doubles li")
      suspects = lots.filter(a => lots.any(b => may_be_the_same(a, b) or may_be_the_same(b, a)))
      expect named.size == suspects.size
      expect suspects.all(lot => named.any(line => line.contains("(entry {lot.number})")))
    }
  })
}

fn ModelLot.undergo(edit self, action: Action, kari: TestClient, astrid: TestClient, id: LossId) {
  if action is :withdraw {
    if not @is_withdrawn { kari.send(Server.entering.withdraw(@number, "A mistake")) }
    @is_withdrawn = true
    return
  }

  question = astrid.send(Server.losses.one(id)).questions.get(@number) else return
  if action is :accept | :keep {
    answer(astrid, id, @number, action is :accept)
    @is_counted = if action is :accept { not @is_withdrawn } else { not @is_listed_late }
  } else {
    @is_counted = action is :count_five and not @is_withdrawn
    count = if @is_counted { 5 } else { 0 }
    astrid.send(Server.settling.give_count(id, Seen.of(question), count, "I asked her"))
  }
}

test "the warning names just the lots that may be counted twice, whatever is entered or decided" (
  picks: [(u8, u8); 20],
) with test_tabs {
  set_time_limit(2m)

  // A warning takes a withdrawal, a listing and an answer, so every history begins with two of
  // them.
  opening: List<(Action, Int)> = [(:withdraw, 0), (:list_pots, 0)]
  play_out(opening + picks.map(((a, b)) => (Action.all[Int(a) % Action.all.size], Int(b))))
}

test "a lot that's listed late, accepted and withdrawn may be another, but not itself"
    with test_tabs {
  play_out([
    (:list_pots, 0), (:accept, 2), (:withdraw, 2), (:list_pots, 0), (:count_five, 3),
    (:withdraw, 1), (:list_nets, 0), (:accept, 4), (:count_none, 3), (:withdraw, 0), (:accept, 0),
    (:keep, 0), (:keep, 2), (:count_none, 1),
  ])
}
