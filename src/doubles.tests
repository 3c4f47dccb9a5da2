import calls { Seen }
import test_tabs { css }
import server/scenarios { move_clock }
import ../share/gear { Gear, Kind }
import ./entering
import ./karis_loss { Storm, before_the_storm, that_evening, until_that_evening }
import ./losses
import ./main { play }
import ./samples { crab_pots, havorn, pots }
import ./scenes { answer, last_entry, shown }
import ./settling

with scenarios

// Forty more aboard Havørn. As pots they're worth 16 000 kr, like the 40 that Kari declares.
fn forty(name: Str, kind: Kind = :pots) -> Gear {
  Gear { ..pots(havorn, since: "2027-03-01"), name, kind, count: 40 }
}

fn list(storm: Storm, listed: Gear) -> Int { storm.kari.send(Server.entering.list_gear(listed)) }

test "gear that's withdrawn, listed again and agreed twice gets a warning" with test_tabs {
  play(() => {
    storm = that_evening(aboard: 40)
    Storm { kari, astrid, id, .. } = storm
    kari.send(Server.entering.withdraw(crab_pots, "Wrong name"))
    answer(astrid, id, list(storm, forty("Pots")), true)
    is_closed = each(false, true)
    if is_closed {
      answer(astrid, id, crab_pots, false)
      storm.close()
    }

    for reader in [astrid, kari] {
      tab = storm.tab(reader)
      expect shown(tab, ".agreed .amount") == ["32 000 kr"]
      expect shown(tab, ".doubles li")
        == ["Crab pots (entry 2), withdrawn late", "Pots (entry 5), first listed late"]
      expect tab.has_text(css(".doubles"), "may be the same gear")
    }
  })
}

test "there's no warning once only one is counted, or if they're of different kinds"
    with test_tabs {
  play(() => {
    storm = that_evening(aboard: 40)
    Storm { kari, astrid, id, .. } = storm
    (kind, is_withdrawal_accepted, total) =
      each((Kind.pots, true, "16 000 kr"), (Kind.nets, false, "28 000 kr"))
    kari.send(Server.entering.withdraw(crab_pots, "Wrong name"))
    answer(astrid, id, list(storm, forty("Pots", kind)), true)
    answer(astrid, id, crab_pots, is_withdrawal_accepted)
    tab = storm.tab(astrid)
    expect shown(tab, ".agreed .amount") == [total] and tab.count(css(".doubles")) == 0
  })
}

test "a declared lot is of the kind that it's counted as, whatever it's corrected to" {
  play(() => {
    storm = that_evening(aboard: 40)
    storm.kari.send(
      Server.entering.correct_gear(crab_pots, Gear { ..pots(), kind: :nets }, "They were nets")
    )
    storm.kari.send(Server.entering.withdraw(last_entry(storm.kari), "Never mine"))
    again = list(storm, forty("Pots"))
    answer(storm.astrid, storm.id, again, true)
    expect storm.loss().doubles.map(it => it.lots.map(lot => lot.gear)) == [[crab_pots, again]]
  })
}

test "a lot that's only corrected late isn't taken for a new one" {
  play(() => {
    storm = before_the_storm(aboard: 40)
    other = list(storm, forty("Pots"))
    move_clock(until_that_evening)
    storm.record()
    storm.kari.send(Server.entering.withdraw(crab_pots, "Never mine"))
    storm.kari.send(
      Server.entering.correct_gear(other, Gear { ..forty("Pots"), price: 600 }, "Receipt")
    )
    answer(storm.astrid, storm.id, other, true)
    expect storm.loss().doubles.is_empty()
  })
}

// ## Generated histories

type Action = list_pots | list_nets | withdraw | accept | keep | count_five | count_none

// What the rule in NOTES.md needs to know of a lot.
data ModelLot {
  number: Int,
  kind: Kind,
  is_listed_late: Bool,
  is_withdrawn: Bool = false,
  is_counted: Bool,
}

fn may_be_the_same(gone: ModelLot, new: ModelLot) -> Bool {
  gone.number != new.number
    and gone.is_counted
    and new.is_counted
    and gone.is_withdrawn
    and new.is_listed_late
    and gone.kind == new.kind
}

// Each step is an action and the lot that it's on. One that makes no sense is left out.
fn play_out(steps: [(Action, Int)]) {
  play(() => {
    storm = before_the_storm(aboard: 40)
    nets = list(storm, forty("Old", :nets))
    move_clock(until_that_evening)
    storm.record()
    var lots: List<ModelLot> = [
      ModelLot { number: crab_pots, kind: :pots, is_listed_late: false, is_counted: true },
      ModelLot { number: nets, kind: :nets, is_listed_late: false, is_counted: true },
    ]
    tab = storm.tab(storm.astrid)
    for (action, pick) in steps {
      if action is :list_pots | :list_nets {
        kind: Kind = if action is :list_pots { :pots } else { :nets }
        number = list(storm, forty("New", kind))
        lots.push(ModelLot { number, kind, is_listed_late: true, is_counted: false })
      } else {
        at = pick % lots.size
        lots[at].undergo(action, storm)
      }

      tab.reload()
      named = shown(tab, ".doubles li")
      suspects = lots.filter(a => lots.any(b => may_be_the_same(a, b) or may_be_the_same(b, a)))
      expect named.size == suspects.size
      expect suspects.all(lot => named.any(line => line.contains("(entry {lot.number})")))
    }
  })
}

fn ModelLot.undergo(edit self, action: Action, storm: Storm) {
  Storm { kari, astrid, id, .. } = storm
  if action is :withdraw {
    if not @is_withdrawn { kari.send(Server.entering.withdraw(@number, "A mistake")) }
    @is_withdrawn = true
    return
  }

  question = astrid.send(Server.losses.one(id)).questions.get(@number) else return
  if action is :accept | :keep {
    answer(astrid, id, @number, action is :accept)
    @is_counted = if action is :accept { not @is_withdrawn } else { not @is_listed_late }
  } else {
    @is_counted = action is :count_five and not @is_withdrawn
    count = if @is_counted { 5 } else { 0 }
    astrid.send(Server.settling.give_count(id, Seen.of(question), count, "I asked her"))
  }
}

test "the warning names just the lots that may be counted twice, whatever is entered or decided" (
  picks: [(u8, u8); 20],
) with test_tabs {
  set_time_limit(2m)

  // A warning takes a withdrawal, a listing and an answer, so every history begins with two of
  // them.
  opening: List<(Action, Int)> = [(:withdraw, 0), (:list_pots, 0)]
  play_out(opening + picks.map(((a, b)) => (Action.all[Int(a) % Action.all.size], Int(b))))
}

test "a lot that's listed late, accepted and withdrawn may be another, but not itself"
    with test_tabs {
  play_out([
    (:list_pots, 0), (:accept, 2), (:withdraw, 2), (:list_pots, 0), (:count_five, 3),
    (:withdraw, 1), (:list_nets, 0), (:accept, 4), (:count_none, 3), (:withdraw, 0), (:accept, 0),
    (:keep, 0), (:keep, 2), (:count_none, 1),
  ])
}
