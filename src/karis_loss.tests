// The loss that scenes begin with: Kari's, from Havørn, on 10 March 2027.
import calls { ExportCall }
import test_tabs { BrowserTab }
import time
import server/scenarios { TestClient, move_clock }
import ../share/gear { Amount, Count, Gear, Move, Place }
import ./cases { LossId }
import ./deductible { Deductible }
import ./entering
import ./fleet
import ./logbook
import ./losses
import ./paying
import ./samples { crab_pots, day, first_loading, havorn, havorn_number, load, pots }
import ./scenes {
  closing_seen_by, fit_out, invited, last_entry, line_seen_by, question, record_loss, seen_by,
  set_deductible, signed_in,
}
import ./settling
import ./shown_loss { ShownLoss }

// Kari, the mutual's staff, and one of her losses.
pub data Storm { kari: TestClient, astrid: TestClient, admin: TestClient, id: LossId }

// On 1 March the deductible is set, and Kari declares that some of her crab pots are aboard Havørn.
// Each is worth 400 kr. `id` is the one that her first loss will get.
pub fn before_the_storm(
  aboard: Count = 60,
  owned: Count = 60,
  deductible: Deductible = 2_000,
) -> Storm {
  ((kari, skipper_id), (astrid, _)) = (invited("kari"), invited("astrid", :assessor))
  admin = signed_in("admin")
  set_deductible(admin, deductible)
  fit_out(kari, aboard: aboard, owned: owned)
  Storm { kari, astrid, admin, id: LossId { skipper_id, number: 1 } }
}

pub const until_that_evening = 24h * 9 + 10h

// The same, but it's now 20:00 on 10 March, and the loss at noon has been recorded.
pub fn that_evening(
  aboard: Count = 60,
  owned: Count = 60,
  deductible: Deductible = 2_000,
) -> Storm {
  storm = before_the_storm(aboard, owned, deductible)
  move_clock(until_that_evening)
  storm.record()
}

// Or it's 10:00 on 11 March, and the loss is still to be recorded.
pub fn morning_after(aboard: Count, deductible: Deductible = 2_000) -> Storm {
  storm = before_the_storm(aboard, deductible: deductible)
  move_clock(24h * 10)
  storm
}

// ## What Kari does

// These three return the number of the entry that they make.
pub fn Storm.move(
  self,
  count: Count,
  from: Place,
  to: Place,
  on: Str = "2027-03-10",
  lot: Int = crab_pots,
) -> ignorable Int {
  @kari.send(Server.entering.move_gear(load(lot, count, from, to, on)))
  last_entry(@kari)
}

pub fn Storm.write_off(
  self,
  count: Count,
  lot: Int = crab_pots,
  on: Str = "2027-03-10",
) -> ignorable Int {
  @move(count, havorn, :lost, on, lot)
}

pub fn Storm.correct_write_off(
  self,
  entry: Int,
  count: Count,
  on: Str = "2027-03-10",
) -> ignorable Int {
  move = Move { gear: crab_pots, count, from: havorn, to: :lost, day: day(on) }
  @kari.send(Server.entering.correct_move(entry, move, "My mistake"))
  last_entry(@kari)
}

// Finds the entry that now writes gear off on that day.
pub fn Storm.write_off_on(self, on: Str) -> Int {
  facts = @kari.send(Server.logbook.mine()).correctable
  [entry] = facts.keys()
      .filter(it => facts.get(it) is some(:move(move)) and move.to is :lost and move.day == day(on))
    else panic("that day has just one write-off")
  entry
}

pub fn Storm.withdraw(self, entry: Int) { @kari.send(Server.entering.withdraw(entry, "A mistake")) }

// Three late entries: 20 more pots aboard (+8 000 kr), a plotter (+7 000 kr), and 10 pots lost. If
// they're the first since `before_the_storm`, these are the numbers of the first two.
pub const late_loading = first_loading + 1
pub const late_plotter = first_loading + 2

pub fn catch_up_on_paperwork(kari: TestClient) {
  kari.send(Server.entering.move_gear(load(crab_pots, 20, :boathouse, havorn, "2027-03-09")))
  plotter = Gear { ..pots(havorn), name: "Plotter", kind: :electronics, count: 1, price: 10_000 }

  _ = kari.send(Server.entering.list_gear(plotter))
  kari.send(Server.entering.move_gear(load(crab_pots, 10, havorn, :lost, "2027-03-10")))
}

// ## What the staff do

// Returns the same people, with the new loss. If `clock` is empty, that has no time.
pub fn Storm.record(self, on: Str = "2027-03-10", clock: Str = "12:00") -> ignorable Storm {
  Storm { ..self, id: record_loss(@astrid, @id.skipper_id, on, clock: clock) }
}

pub fn Storm.give_count(self, count: Int, lot: Int = crab_pots) {
  @astrid.send(Server.settling.give_count(@id, question(@astrid, @id, lot), count, "I asked her"))
}

pub fn Storm.set_ceiling(self, count: Int) {
  @astrid.send(
    Server.settling.set_ceiling(@id, line_seen_by(@astrid, @id), count, "Some drifted in")
  )
}

pub fn Storm.close(self) {
  @astrid.send(Server.settling.close(@id, closing_seen_by(@astrid, @id)))
}

pub fn Storm.reopen(self) {
  @astrid.send(Server.settling.reopen(@id, seen_by(@astrid, @id), "Why"))
}

pub fn Storm.drop(self) {
  @astrid.send(Server.settling.drop(@id, seen_by(@astrid, @id), "Why"))
}

// The call that a page would make, if it showed the loss as it is now.
pub fn payment(storm: Storm, amount: Amount, on: Str = "2027-03-10") -> ExportCall<()> {
  Server.paying.pay(storm.id, seen_by(storm.kari, storm.id), amount, day(on), "KID 4711")
}

pub fn repayment(storm: Storm, amount: Amount, on: Str = "2027-03-10") -> ExportCall<()> {
  Server.paying.repay(storm.id, seen_by(storm.kari, storm.id), amount, day(on), "Found the pots")
}

// ## What they see

pub fn Storm.loss(self) -> ShownLoss { @kari.send(Server.losses.one(@id)) }

// The count and the value of each line, and the amount due.
pub fn Storm.figures(self) -> (List<(Int, Int)>, Int) {
  settled = @loss().settlement else panic("it has no settlement")
  (settled.lines.map((_, line) => (line.settled.count, line.settled.value)), settled.due)
}

pub fn Storm.tab(self, reader: TestClient) -> BrowserTab {
  reader.open_tab("/losses/{@id.skipper_id}/{@id.number}")
}

// What's declared for a loss, which has to be the same when it's looked up and once it's recorded.
pub fn Storm.declared(self, on: Str, clock: Str = "") -> Int {
  looking_up =
    Server.fleet.boat_day(@id.skipper_id, havorn_number, day(on), time.TimeOfDay.parse(clock))
  total = @record(on, clock: clock).loss().report.declared_total
  expect @kari.send(looking_up).report?.declared_total == total
  total
}
