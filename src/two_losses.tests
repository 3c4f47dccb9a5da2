// The real server goes through generated histories of two losses that share a lot, beside a model
// written from NOTES.md.
import calls { Seen }
import server/scenarios { kill, move_clock, start }
import ../share/gear { Amount }
import ./cases { Status }
import ./figures { Balance }
import ./karis_loss { Storm, payment, repayment, that_evening }
import ./losses
import ./main { play }
import ./samples { crab_pots }
import ./scenes { answer, attempt, closing_seen_by, seen_by }
import ./settling

with scenarios

// Each is about one of the two losses. Pots are written off ten at a time.
type Deed =
  | write_off
  | write_off_between
  | take_over_a_write_off
  | withdraw_a_write_off
  | count_fifteen
  | ceiling_of_twelve
  | close
  | reopen
  | drop
  | pay_some
  | pay_the_rest
  | repay_some
  | repay_all
  | crash

// The two losses' days, and one that has no loss.
const days: [Str] = ["2027-03-10", "2027-03-12", "2027-03-11"]

// Each loss had all 60 pots declared aboard, at 400 kr.
data File {
  status: Status = :open,
  aboard: Int = 60,
  ceiling: Int = 60,
  held: Int = 0,
  written_off_at_closing: Int = 0,
  paid: Int = 0,
}

// `write_offs` has each one's latest entry, and its place in `days`.
data Model { files: List<File>, write_offs: List<(Int, Int)> = [] }

fn Model.written_off(self, which: Int) -> Int { 10 * @write_offs.count(it => it.1 == which) }

fn Model.settled(self, which: Int) -> Int {
  if @files[which].status is :closed { @files[which].held } else { @settled_if_open(which) }
}

fn Model.settled_if_open(self, which: Int) -> Int {
  file = @files[which]
  held_back = max(0, @files[1 - which].held - @written_off(1 - which))
  left_over = max(0, @written_off(which) - held_back)
  [@written_off(which), file.aboard, left_over, file.ceiling].sorted()[0]
}

fn Model.due(self, which: Int) -> Int { max(0, @settled(which) * 400 - 2_000) }

fn Model.write_off(edit self, storm: Storm, on: Int) {
  if @write_offs.size == 6 { return }
  @write_offs.push((storm.write_off(10, on: days[on]), on))
}

fn Model.take_over(edit self, storm: Storm, which: Int) {
  at = @write_offs.find_where(it => it.1 != which) else return
  entry = storm.correct_write_off(@write_offs[at].0, 10, on: days[which])
  @write_offs[at] = (entry, which)
}

fn Model.withdraw(edit self, storm: Storm, which: Int) {
  at = @write_offs.find_where(it => it.1 == which) else return
  storm.withdraw(@write_offs.remove(at).0)
}

fn Model.close(edit self, storm: Storm, which: Int) {
  is_open = @files[which].status is :open
  if is_open and storm.loss().standing.undecided > 0 {
    answer(storm.astrid, storm.id, crab_pots, false)
    @files[which].aboard = 60
  }

  closing = Server.settling.close(storm.id, closing_seen_by(storm.astrid, storm.id))
  if not attempt(storm.astrid, closing, is_open) { return }
  @files[which] = File {
    ..@files[which],
    status: :closed,
    held: @settled(which),
    written_off_at_closing: @written_off(which),
  }
}

fn Model.pay(edit self, storm: Storm, which: Int, wanted: Int) {
  (file, amount) = (@files[which], Amount.of(wanted) else Amount(1))
  is_fair = file.status is :closed and file.paid + amount <= @due(which)
  if attempt(storm.admin, payment(storm, amount, on: days[which]), is_fair) {
    @files[which].paid += amount
  }
}

fn Model.repay(edit self, storm: Storm, which: Int, wanted: Int) {
  amount = Amount.of(wanted) else Amount(1)
  if attempt(storm.admin, repayment(storm, amount, on: days[which]), amount <= @files[which].paid) {
    @files[which].paid -= amount
  }
}

fn Model.act(edit self, storm: Storm, which: Int, deed: Deed) {
  (file, loss, Storm { astrid, id, .. }) = (copy @files[which], storm.loss(), storm)
  is_open = file.status is :open
  match deed {
    :write_off => @write_off(storm, which)
    :write_off_between => @write_off(storm, 2)
    :take_over_a_write_off => @take_over(storm, which)
    :withdraw_a_write_off => @withdraw(storm, which)
    :count_fifteen => if loss.questions.get(crab_pots) is some(question) {
      counting = Server.settling.give_count(id, Seen.of(question), 15, "Why")
      if attempt(astrid, counting, is_open and question.owned.count >= 15) {
        @files[which].aboard = 15
      }
    }
    :ceiling_of_twelve => if loss.settlement?.lines.get(crab_pots) is some(line) {
      setting_it = Server.settling.set_ceiling(id, Seen.of(line), 12, "Why")
      if attempt(astrid, setting_it, is_open and @written_off(which) >= 12) {
        @files[which].ceiling = 12
      }
    }
    :close => @close(storm, which)
    :reopen => if attempt(
      astrid,
      Server.settling.reopen(id, seen_by(astrid, id), "Why"),
      not is_open,
    ) {
      @files[which].status = :open
    }
    :drop => {
      dropping = Server.settling.drop(id, seen_by(astrid, id), "Why")
      if attempt(astrid, dropping, is_open and file.paid == 0) {
        @files[which] = File { ..file, status: :dropped, held: 0 }
      }
    }
    :pay_some => @pay(storm, which, 1_500)
    :pay_the_rest => @pay(storm, which, @due(which) - file.paid)
    :repay_some => @repay(storm, which, 1_000)
    :repay_all => @repay(storm, which, file.paid)
    :crash => {
      kill()
      start([])
    }
  }
}

fn Model.compare(self, storm: Storm, which: Int) {
  (file, loss, due) = (@files[which], storm.loss(), @due(which))
  is_closed = file.status is :closed
  expect loss.report.declared_total == 24_000 and loss.standing.agreed_total == file.aboard * 400
  expect loss.is_outdated == (is_closed and file.written_off_at_closing != @written_off(which))

  // Nobody is left with less than they could get, unless both the screen and the list say so.
  is_short = is_closed and @settled_if_open(which) > file.held
  expect loss.shortfalls.map(it => (it.settled, it.would_settle))
    == List.filled(if is_short { 1 } else { 0 }, (file.held, @settled_if_open(which)))
  expect loss.shortfalls.all(it => it.is_more_written_off or not it.released.is_empty())
  row = storm.admin.send(Server.losses.list())[which]
  expect (row.would_settle_more, row.is_outdated) == (is_short, loss.is_outdated)
  expect (row.standing, row.balance) == (loss.standing, loss.balance)

  expect loss.balance
    == (if is_closed {
      Balance { due, paid: file.paid, left: due - file.paid }
    } else {
      Balance { due: none, paid: file.paid, left: none }
    })

  if file.status is :dropped {
    expect loss.settlement is none
    return
  }

  has_line = (if is_closed { file.written_off_at_closing } else { @written_off(which) }) > 0
  line = (@settled(which), @settled(which) * 400)
  expect storm.figures() == (List.filled(if has_line { 1 } else { 0 }, line), due)
}

fn play_out(deeds: [(Int, Deed)]) {
  play(() => {
    first = that_evening()
    move_clock(48h)
    storms = [copy first, first.record(days[1])]
    var model = Model { files: [File {}, File {}] }
    for (which, deed) in deeds {
      model.act(storms[which], which, deed)
      for i, storm in storms { model.compare(storm, i) }
    }
  })
}

// Each history begins with 20 pots settled by the first loss, and some of that paid.
test "two losses follow the model, whatever is written off, decided or paid" (picks: [u8; 24]) {
  set_time_limit(2m)
  opening: List<(Int, Deed)> = [(0, :write_off), (0, :write_off), (0, :close), (0, :pay_some)]
  play_out(opening + picks.map(pick => (Int(pick) % 2, Deed.all[Int(pick) / 2 % Deed.all.size])))
}

test "two losses follow the model through every kind of step" {
  play_out([
    (0, :write_off), (0, :write_off), (0, :pay_some), (0, :close), (0, :pay_some),
    (1, :take_over_a_write_off), (1, :write_off), (1, :close), (1, :pay_the_rest), (1, :crash),
    (1, :pay_some), (0, :write_off_between), (1, :reopen), (1, :count_fifteen), (1, :close),
    (1, :pay_the_rest), (1, :reopen), (1, :ceiling_of_twelve), (1, :drop), (1, :close),
    (1, :repay_some), (0, :withdraw_a_write_off), (0, :reopen), (0, :repay_all), (0, :repay_some),
    (0, :drop), (0, :repay_some), (0, :reopen), (0, :take_over_a_write_off), (0, :close),
  ])
}
