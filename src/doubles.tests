import test_tabs { css }
import time
import server/scenarios { TestClient, move_clock }
import ../share/gear { Gear, Kind }
import ./inventory { shown }
import ./losses { LossId }
import ./main { play }
import ./people { invited }
import ./samples { boat, day, pots }
import ./settling { answer, seen_by }
import ./entering

with scenarios

// Forty aboard Havørn, which as pots are worth 16 000 kr.
fn forty(name: Str, kind: Kind = :pots) -> Gear {
  Gear { ..pots(:aboard(1), since: "2027-03-01"), name, kind, count: 40 }
}

// Kari had declared these lots, from entry 2 on, before her loss at noon on 10 March. Returns her,
// the assessor and the loss.
fn after_the_loss(declared: [Gear]) -> (TestClient, TestClient, LossId) {
  ((kari, skipper_id), (astrid, _)) = (invited("kari"), invited("astrid", :assessor))
  _ = kari.send(Server.entering.add_boat(boat("Havørn")))
  for listed in declared { _ = kari.send(Server.entering.list_gear(listed)) }
  move_clock(24h * 10)
  noon = time.TimeOfDay.parse("12:00")
  number = astrid.send(Server.losses.record(skipper_id, 1, day("2027-03-10"), noon, "Storm"))
  (kari, astrid, LossId { skipper_id, number })
}

test "gear that's withdrawn, listed again and agreed twice gets a warning" with test_tabs {
  play(() => {
    (kari, astrid, id) = after_the_loss([forty("Pots")])
    kari.send(Server.entering.withdraw(2, "Wrong name"))
    again = kari.send(Server.entering.list_gear(forty("Crab pots")))
    answer(astrid, id, again, true)
    is_closed = each(false, true)
    if is_closed {
      answer(astrid, id, 2, false)
      astrid.send(Server.settling.close(id, seen_by(astrid, id)))
    }

    for reader in [astrid, kari] {
      tab = reader.open_tab("/losses/{id.skipper_id}/1")
      expect shown(tab, ".agreed .amount") == ["32 000 kr"]
      expect shown(tab, ".doubles li")
        == ["Pots (entry 2), withdrawn late", "Crab pots (entry 4), first listed late"]
      expect tab.has_text(css(".doubles"), "may be the same gear")
    }
  })
}

test "there's no warning once only one is counted, or if they're of different kinds"
    with test_tabs {
  play(() => {
    (kari, astrid, id) = after_the_loss([forty("Pots")])
    (kind, is_withdrawal_accepted, total) =
      each((Kind.pots, true, "16 000 kr"), (Kind.nets, false, "28 000 kr"))
    kari.send(Server.entering.withdraw(2, "Wrong name"))
    answer(astrid, id, kari.send(Server.entering.list_gear(forty("Crab pots", kind))), true)
    answer(astrid, id, 2, is_withdrawal_accepted)
    tab = astrid.open_tab("/losses/{id.skipper_id}/1")
    expect shown(tab, ".agreed .amount") == [total] and tab.count(css(".doubles")) == 0
  })
}
