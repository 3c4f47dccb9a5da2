import calls { ExportCall }
import server/access_test { Customer }
import server/request_search
import server/scenarios { TestClient, anonymous }
import server/two_worlds
import ../share/gear { Gear, Move, Remark }
import ./cases { LossId }
import ./entering
import ./fleet
import ./losses
import ./main { play }
import ./paying
import ./people
import ./samples { crab_pots, day, first_loading, havorn, havorn_number, load, pots }
import ./scenes {
  closing_seen_by, fit_out, id_of, invited, line_seen_by, new_skipper, question, seen_by,
  set_deductible, set_pots, signed_in,
}
import ./settling

// This fails if a user can see or change what's another's, or use what's only for staff. It finds
// each export by itself, including any that is added later.
test "each route keeps users apart" with scenarios {
  set_time_limit(5m)
  access_test.run(play, set_up_users, [
    :shared("/_calls/account/join"),
    :shared("/_calls/reset/*"),
    :shared("/_calls/reduction/history"),
    :shared("/_calls/deductible/history"),
  ])
}

// This plays a scene twice, changing only a secret, and fails if any route then sends an outsider
// something different.
test "only staff can tell what a member's email address is" with scenarios {
  set_time_limit(5m)
  two_worlds.run(play, worlds => {
    (admin, (bo, _)) = (signed_in("admin"), invited("bo"))
    _ = worlds.secretly_either(
      owner: admin,
      outsiders: [bo, anonymous()],
      () => admin.post_call(Server.people.invite("Ann", "ann@example.com", :skipper)),
      () => admin.post_call(Server.people.invite("Ann", "amy@example.com", :skipper)),
    )
  })
}

test "a skipper can't tell that another has a register or a loss" with scenarios {
  set_time_limit(5m)
  two_worlds.run(play, worlds => {
    ((kari, kari_id), (ola, ola_id), admin) = (invited("kari"), invited("ola"), signed_in("admin"))
    _ = worlds.secretly(owner: kari, outsiders: [ola, anonymous()], () => {
      fit_out(kari)
      id = LossId { skipper_id: kari_id, number: admin.send(recording(kari_id, "Storm")) }
      kari.post_call(Server.losses.remark(id, "All gone"))
    })

    // These calls need arguments that agree with one another, so the test can't make them up.
    keep_a_register(ola, "ola")
    _ = admin.send(recording(ola_id, "Gale"))
    for skipper_id in [kari_id, ola_id] {
      _ = ola.post_call(Server.fleet.boat_day(skipper_id, havorn_number, day("2027-02-14"), none))
    }
  })
}

test "no request breaks a rule or panics" (seed: request_search.Seed) with scenarios {
  set_time_limit(5m)
  request_search.run(play, seed, set_up_users)
}

// List what a lower role may use after `except`, so that a route that's added later is refused too.
const only_for_admins = """
  /_calls/reduction/set /_calls/deductible/set /_calls/paying/* /_calls/people/*
  except /_calls/people/list /_calls/people/invite /_calls/people/withdraw /_calls/people/set_disabled
  """

// This is called for each of two users, on one server. If the test can't make an export work, it
// prints a line to add here, and a release waits for that.
fn set_up_users(name: Str) -> Customer {
  (user, signed_out, admin) = (new_skipper(name), new_skipper("old-{name}"), signed_in("admin"))
  expect signed_out.post("/_calls/sign_out", "").status() == 204
  ((clerk, _), (leaver, leaver_id)) =
    (invited("clerk-{name}", :assessor), invited("left-{name}", :assessor))
  set_deductible(admin, 2_000)
  set_pots(admin, 15, from: "2027-04-01")
  keep_a_register(user, name)
  discuss_a_loss(user, id_of(admin, name), clerk, admin, name)
  Customer {
    people: [user],
    staff: [copy admin, copy clerk],  // They may see every user's data.
    staff_only: [
      "/_calls/people/*", "/_calls/reduction/set", "/_calls/fleet/boats", "/_calls/losses/record",
      "/_calls/settling/*", "/_calls/deductible/set", "/_calls/paying/*",
    ],
    refused: [(signed_out, "/_calls/account/my_name"), (clerk, only_for_admins)],
    leavers: [(leaver, admin.new_call(Server.people.set_disabled(leaver_id, true)))],
  }
}

fn keep_a_register(skipper: TestClient, name: Str) {
  fit_out(skipper, "{name}'s boat")
  move = Move { gear: crab_pots, count: 30, from: :boathouse, to: havorn, day: day("2027-02-01") }
  skipper.send(Server.entering.correct_move(first_loading, move, "{name} miscounted"))
  skipper.send(
    Server.entering.correct_gear(crab_pots, Gear { ..pots(), name: "{name}'s pots" }, "Renamed")
  )
  skipper.send(
    Server.entering.correct_boat(havorn_number, samples.boat("{name}'s sjark"), "Renamed")
  )
  spare = skipper.send(Server.entering.list_gear(pots()))
  skipper.send(Server.entering.withdraw(spare, "{name} listed them twice"))
}

fn recording(skipper_id: Text, description: Remark) -> ExportCall<Int> {
  Server.losses.record(skipper_id, havorn_number, day("2027-02-14"), none, description)
}

fn discuss_a_loss(
  skipper: TestClient,
  skipper_id: Text,
  assessor: TestClient,
  admin: TestClient,
  name: Str,
) {
  _ = skipper.send(Server.fleet.boat_day(skipper_id, havorn_number, day("2027-02-14"), none))
  id = LossId { skipper_id, number: assessor.send(recording(skipper_id, "{name}'s storm")) }
  skipper.send(Server.losses.remark(id, "{name} was late with the paperwork"))
  assessor.send(
    Server.settling.rule(id, question(skipper, id, crab_pots), true, "{name} has a receipt")
  )
  assessor.send(
    Server.settling.give_count(id, question(skipper, id, crab_pots), 20, "{name} was seen")
  )
  skipper.send(Server.entering.move_gear(load(crab_pots, 15, havorn, :lost, "2027-02-14")))
  assessor.send(Server.settling.set_ceiling(id, line_seen_by(skipper, id), 12, "{name} found some"))
  assessor.send(Server.settling.close(id, closing_seen_by(skipper, id)))
  assessor.send(Server.settling.reopen(id, seen_by(skipper, id), "{name} has more to say"))
  assessor.send(Server.settling.drop(id, seen_by(skipper, id), "{name} stayed in port"))
  assessor.send(Server.settling.reopen(id, seen_by(skipper, id), "{name} did sail"))
  assessor.send(Server.settling.close(id, closing_seen_by(skipper, id)))
  admin.send(Server.paying.pay(id, seen_by(skipper, id), 500, day("2027-02-14"), "{name}'s KID"))
  admin.send(
    Server.paying.repay(id, seen_by(skipper, id), 500, day("2027-02-14"), "{name} sent it back")
  )
  admin.send(Server.settling.reopen(id, seen_by(skipper, id), "{name} was overpaid"))
}
