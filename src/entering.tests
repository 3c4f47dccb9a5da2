import tasks
import server/scenarios { kill, start, stored_rows }
import ./inventory
import ./main { play }
import ./samples { boat, crab_pots, first_loading, havorn, havorn_number, load, pots }
import ./scenes { fit_out, last_entry, new_skipper, signed_in }

with scenarios

test "a skipper's gear is still there after a restart, and nobody else has it" {
  play(() => {
    kari = new_skipper("kari")
    fit_out(kari)
    kill()
    start([])
    expect kari.send(Server.inventory.mine()).items[0].holdings.map(it => it.count) == [40, 20]
    expect new_skipper("ola").send(Server.inventory.mine()).items.is_empty()
  })
}

test "of five moves that race for the last 20 pots, only the two that fit are saved" {
  play(() => {
    kari = new_skipper("kari")
    fit_out(kari)
    moving = Server.entering.move_gear(load(crab_pots, 8, :boathouse, havorn, "2027-03-01"))
    simulate(only: [], () => {
      replies = tasks.map_index(5, _ => kari.post_call(moving))
      expect replies.map(reply => reply.status()).sorted() == [200, 200, 400, 400, 400]
    })
  })
}

test "a load is saved whole or not at all" {
  play(() => {
    kari = new_skipper("kari")
    fit_out(kari)
    var loading = load(crab_pots, 15, :boathouse, havorn, "2027-03-01")
    loading.portions.push(Portion { gear: each(havorn_number, crab_pots, 99), count: 15 })
    expect kari.send(Server.entering.move_gear(loading)) fails e and e.kind is :invalid
    expect stored_rows("entries").size == 3
  })
}

test "a load has from 1 to 500 portions" {
  play(() => {
    kari = new_skipper("kari")
    _ = kari.send(Server.entering.add_boat(boat("Havørn")))
    _ = kari.send(Server.entering.list_gear(Gear { ..pots(), count: 1_000 }))
    (size, status) = each((0, 400), (500, 200), (501, 400))
    var loading = load(crab_pots, 1, :boathouse, havorn, "2027-03-01")
    loading.portions = List.filled(size, Portion { gear: crab_pots, count: 1 })
    expect kari.post_call(Server.entering.move_gear(loading)).status() == status
  })
}

test "a move is saved once, even if the server crashes or its disk fails" {
  play(() => {
    kari = new_skipper("kari")
    fit_out(kari)
    same_call = kari.with_header("idempotency-key", "loading")
    moving = Server.entering.move_gear(load(crab_pots, 5, :boathouse, havorn, "2027-03-01"))
    _ = simulate(() => same_call.post_call(moving))
    same_call.send(moving)
    expect stored_rows("entries").size == 4
  })
}

test "a correction is a new entry, and the same entry can't be corrected twice" {
  play(() => {
    kari = new_skipper("kari")
    fit_out(kari)
    before = stored_rows("entries")
    kari.send(Server.entering.correct_boat(havorn_number, boat("Havørna"), "A slip"))
    expect stored_rows("entries").size == 4 and stored_rows("entries")[..3] == before

    expect kari.send(
      Server.entering.correct_boat(havorn_number, boat("Terna"), "From an old screen")
    ) fails e and e.message == "Entry 4 has already corrected this one. Look at that first."
    kari.send(Server.entering.correct_boat(last_entry(kari), boat("Terna"), "Renamed"))
  })
}

test "nobody corrects an entry of someone else's, or without saying why" {
  play(() => {
    kari = new_skipper("kari")
    fit_out(kari)
    for other in [new_skipper("ola"), signed_in("admin")] {
      expect other.send(Server.entering.withdraw(first_loading, "Mine now")) fails e
        and e.kind is :not_found
    }

    expect kari.post("/_calls/entering/withdraw", `{"entry":3,"reason":" "}`).status() == 400
    expect stored_rows("entries").size == 3
  })
}
