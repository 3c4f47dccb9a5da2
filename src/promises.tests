// The proofs would hold of a server that refused everything, or saved something other than it was
// sent. So this takes the real one through generated histories, beside a model written from
// NOTES.md.
import calls { Seen }
import server/scenarios { TestClient, kill, move_clock, start }
import ../share/gear { Gear, Place, Price }
import ../share/valuing { Percent, Rates, starting_rates }
import ./cases { Status }
import ./entering
import ./figures { Standing }
import ./fleet
import ./karis_loss { morning_after }
import ./losses
import ./main { play }
import ./reduction
import ./samples { crab_pots, day, first_loading, havorn, havorn_number, load, pots }
import ./scenes { attempt, closing_seen_by, seen_by, set_reduction, signed_in }
import ./settling

with scenarios

// Each move is of ten pots, and all but `sell_earlier` are dated the day of the storm.
type Action =
  | take_aboard
  | put_ashore
  | lose
  | sell
  | sell_earlier
  | correct_price
  | set_reduction
  | accept
  | decline
  | count_fifty
  | close
  | drop
  | reopen
  | next_day
  | crash

// Forty of Kari's sixty pots were declared aboard, at 80% of 500 kr.
const declared_total = 16_000

// What the pots aboard come to is decided by their count and their price.
data Model {
  ashore: Int = 20,
  aboard: Int = 40,
  lost: Int = 0,
  owned: Int = 60,
  has_moved: Bool = false,  // on or off the boat, other than as lost
  price: Int = 500,
  listing: Int = crab_pots,  // the latest entry on the pots
  last_entry: Int = first_loading,
  status: Status = :open,
  ruled_on: (Int, Int)? = none,
  is_accepted: Bool = false,
  counted_at: Int? = none,  // the price at which the assessor agreed on fifty
  decisions: Int = 0,
}

fn Model.claimed(self) -> (Int, Int) {
  if @aboard + @lost == 0 { (0, 0) } else { (@aboard + @lost, @price) }
}

fn worth(line: (Int, Int)) -> Int { line.0 * line.1 * 80 / 100 }

fn Model.has_question(self) -> Bool {
  @claimed() != (40, 500) or @has_moved or @is_accepted or @counted_at is not none
}

fn Model.is_undecided(self) -> Bool {
  price = @counted_at else return @has_question() and @ruled_on != @claimed()
  @ruled_on?.0 != @claimed().0 or price != @price or @owned < 50
}

fn Model.agreed_total(self) -> Int {
  if @counted_at is some(price) { return worth((50, price)) }
  if @is_accepted and @ruled_on is some(line) { worth(line) } else { declared_total }
}

fn Model.move_ten(edit self, kari: TestClient, from: Place, to: Place) {
  available = if from is :boathouse { @ashore } else { @aboard }
  moving = Server.entering.move_gear(load(crab_pots, 10, from, to, "2027-03-10"))
  if not attempt(kari, moving, available >= 10) { return }
  @last_entry += 1
  if to is not :lost { @has_moved = true }
  if from is :boathouse { @ashore -= 10 } else { @aboard -= 10 }
  match to {
    :boathouse => @ashore += 10
    :aboard(_) => @aboard += 10
    :lost => @lost += 10
    else => {}
  }
}

// The boathouse has to have had them both then and on the evening of the storm.
fn Model.sell_earlier(edit self, kari: TestClient) {
  selling = Server.entering.move_gear(load(crab_pots, 10, :boathouse, :sold, "2027-03-09"))
  if not attempt(kari, selling, @owned >= 50 and @ashore >= 10) { return }
  @last_entry += 1
  @ashore -= 10
  @owned -= 10
}

fn Model.raise_price(edit self, kari: TestClient) {
  @price += 100
  corrected = Gear { ..pots(), price: Price.of(@price) else panic("that's a fair price") }
  kari.send(Server.entering.correct_gear(@listing, corrected, "Found a receipt"))
  @last_entry += 1
  @listing = @last_entry
}

fn Model.answer(edit self, astrid: TestClient, id: LossId, is_accepted: Bool) {
  question = astrid.send(Server.losses.one(id)).questions.get(crab_pots) else return
  if attempt(
    astrid,
    Server.settling.rule(id, Seen.of(question), is_accepted, ""),
    @status is :open,
  ) {
    @ruled_on = @claimed()
    @is_accepted = is_accepted
    @counted_at = none
    @decisions += 1
  }
}

fn Model.count_fifty(edit self, astrid: TestClient, id: LossId) {
  question = astrid.send(Server.losses.one(id)).questions.get(crab_pots) else return
  expect question.owned.count == @owned
  counting = Server.settling.give_count(id, Seen.of(question), 50, "I asked her")
  if attempt(astrid, counting, @status is :open and @owned >= 50) {
    @ruled_on = @claimed()
    @is_accepted = false
    @counted_at = @price
    @decisions += 1
  }
}

fn Model.turn(edit self, status: Status) {
  @status = status
  @decisions += 1
}

fn steepen_the_reduction(admin: TestClient) {
  rates = admin.send(Server.reduction.history()).rates
  steeper = Rates {
    ..rates,
    pots: Percent.of(rates.pots + 1) else panic("it's raised only so often"),
  }

  set_reduction(admin, steeper)
}

fn play_out(actions: [Action]) {
  play(() => {
    storm = morning_after(aboard: 40)
    id = storm.record(clock: "").id
    var (kari, astrid, admin) = (copy storm.kari, copy storm.astrid, copy storm.admin)
    var model = Model {}
    for action in actions {
      (is_open, seen) = (model.status is :open, seen_by(astrid, id))
      match action {
        :take_aboard => model.move_ten(kari, :boathouse, havorn)
        :put_ashore => model.move_ten(kari, havorn, :boathouse)
        :lose => model.move_ten(kari, havorn, :lost)
        :sell => model.move_ten(kari, havorn, :sold)
        :sell_earlier => model.sell_earlier(kari)
        :correct_price => model.raise_price(kari)
        :set_reduction => steepen_the_reduction(admin)
        :accept | :decline => model.answer(astrid, id, action is :accept)
        :count_fifty => model.count_fifty(astrid, id)
        :close => {
          closing = Server.settling.close(id, closing_seen_by(astrid, id))
          if attempt(astrid, closing, is_open and not model.is_undecided()) { model.turn(:closed) }
        }
        :drop => if attempt(astrid, Server.settling.drop(id, seen, "Why"), is_open) {
          model.turn(:dropped)
        }
        :reopen => if attempt(astrid, Server.settling.reopen(id, seen, "Why"), not is_open) {
          model.turn(:open)
        }
        :next_day => {
          move_clock(24h)

          // A history can outlast a sign-in.
          (kari, astrid, admin) = (signed_in("kari"), signed_in("astrid"), signed_in("admin"))
        }
        :crash => {
          kill()
          start([])
        }
      }

      loss = kari.send(Server.losses.one(id))
      expect loss.questions.has(crab_pots) == model.has_question()
      expect loss.standing == Standing {
        status: model.status,
        agreed_total: model.agreed_total(),
        undecided: if model.is_undecided() { 1 } else { 0 },
        decisions: model.decisions,
      }

      looked_up = astrid.send(
        Server.fleet.boat_day(id.skipper_id, havorn_number, day("2027-03-10"), none)
      ).report
      for report in [loss.report, looked_up else panic("it has a day")] {
        expect report.declared_total == declared_total and report.rates == starting_rates
        expect report.total_with_late == worth(model.claimed())
        expect report.late.map(line => line.number)
          == List.filled_by(model.last_entry - 3, i => i + 4)
      }
    }
  })
}

test "a loss follows the model, whatever is entered or decided afterward" (picks: [u8; 24]) {
  set_time_limit(2m)
  play_out(picks.map(pick => Action.all[Int(pick) % Action.all.size]))
}

test "a loss follows the model through every kind of step" {
  play_out([
    :take_aboard, :close, :accept, :set_reduction, :close, :correct_price, :accept, :drop, :crash,
    :reopen, :reopen, :decline, :lose, :sell, :next_day, :drop, :accept, :close, :reopen,
    :take_aboard, :take_aboard, :put_ashore, :accept, :close, :count_fifty, :reopen, :put_ashore,
    :count_fifty, :correct_price, :close, :count_fifty, :sell_earlier, :crash, :close, :reopen,
    :sell_earlier, :count_fifty, :decline, :close,
  ])
}

test "a loss follows the model for a month" { play_out(List.filled(30, Action.next_day)) }
