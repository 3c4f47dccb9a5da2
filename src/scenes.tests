// What any scene may need. karis_loss.tests sets up a loss, and samples.tests has plain values.
//
// `Server.FILE.NAME(…)` makes the call that the page would. A client's `send` sends it and returns
// the result, or fails as it would on the page. `post_call` returns the whole reply.
import calls { Edit, ExportCall, Seen }
import test_tabs { BrowserTab, css }
import time
import server/scenarios {
  Checkpoint, TestClient, anonymous, as_user, becomes_true, checkpoint, last_as_reply,
}
import ../share/gear { Count, Gear }
import ../share/lost_lot { LostLot }
import ../share/valuing { Percent, Rates, starting_rates }
import ./account
import ./cases { LossId }
import ./deductible { Deductible }
import ./entering
import ./figures { Question, Standing }
import ./logbook
import ./losses
import ./people
import ./reduction
import ./reset
import ./roles { Role }
import ./samples { boat, crab_pots, day, havorn, havorn_number, load, pots }
import ./settling
import ./shown_loss { Closing }

// The words of what matches, with ordinary spaces between them.
pub fn shown(tab: BrowserTab, selector: Str) -> List<Text> {
  tab.texts(css(selector)).map(text => text.replace("\u{a0}", " "))
}

// Sends a call, which has to be accepted if it's fair and refused if it isn't. Returns `is_fair`.
pub fn attempt(caller: TestClient, call: ExportCall<()>, is_fair: Bool) -> Bool {
  expect caller.post_call(call).status() == (if is_fair { 200 } else { 400 })
  is_fair
}

// ## People

// The settings in `play` add an admin, who is `signed_in("admin")`.
pub fn signed_in(name: Str) -> TestClient {
  signing_in = Server.account.sign_in("{name}@example.com", "a-password")
  as_user(name).with_login(anonymous().post_call(signing_in))
}

// Returns someone whom the admin has invited, and their account's id.
pub fn invited(name: Str, role: Role = :skipper) -> (TestClient, Text) {
  (admin, since) = (signed_in("admin"), checkpoint())
  admin.send(Server.people.invite(name, "{name}@example.com", role))
  anonymous().send(Server.reset.set_password(mailed_code(name, since), "a-password"))
  (signed_in(name), id_of(admin, name))
}

pub fn new_skipper(name: Str) -> TestClient { invited(name).0 }

pub fn id_of(staff: TestClient, name: Str) -> Text {
  everyone = staff.send(Server.people.list())
  copy (everyone.first_where(it => it.email == "{name}@example.com") else panic("not listed")).id
}

// Returns the code in the newest mail to them, which starts with a link that ends in it.
pub fn mailed_code(name: Str, since: Checkpoint) -> Text {
  to_them: Text = "MAIL {name.lower_ascii()}@example.com"
  expect becomes_true(20s, () => not since.outgoing_calls(to_them).is_empty())
  line = copy last_as_reply(since.outgoing_calls(to_them)).body.lines()[0]
  Text(line.cut('#').1 else panic("it has a link"))
}

pub fn sign_in_by_form(tab: BrowserTab, name: Str, password: Str) {
  tab.type("Email", "{name}@example.com")
  tab.type("Password", password)
  tab.click("Sign in")
}

// ## Gear and settings

// Makes the three entries that samples.tests names: a boat, the crab pots and their first loading.
pub fn fit_out(
  skipper: TestClient,
  boat_name: Str = "Havørn",
  aboard: Count = 40,
  owned: Count = 60,
) {
  _ = skipper.send(Server.entering.add_boat(boat(boat_name)))
  _ = skipper.send(Server.entering.list_gear(Gear { ..pots(), count: owned }))
  skipper.send(Server.entering.move_gear(load(crab_pots, aboard, :boathouse, havorn, "2027-02-01")))
}

pub fn last_entry(skipper: TestClient) -> Int { skipper.send(Server.logbook.mine()).lines.size }

pub fn set_reduction(admin: TestClient, rates: Rates, from: Str? = none) {
  seen = admin.send(Server.reduction.history())
  _ = admin.send(
    Server.reduction.set(
      Seen.of(seen.with_a_day),
      Edit.of(seen.rates, rates),
      from.map(it => day(it)),
    )
  )
}

pub fn set_pots(admin: TestClient, pots: Percent, from: Str? = none) {
  set_reduction(admin, Rates { ..starting_rates, pots }, from: from)
}

pub fn set_deductible(admin: TestClient, amount: Deductible, from: Str? = none) {
  seen = Seen.of(admin.send(Server.deductible.history()).standing)
  admin.send(Server.deductible.set(seen, amount, from.map(it => day(it))))
}

// ## Losses

// With no `clock`, the loss has no time.
pub fn record_loss(assessor: TestClient, skipper_id: Text, on: Str, clock: Str = "") -> LossId {
  recording =
    Server.losses.record(skipper_id, havorn_number, day(on), time.TimeOfDay.parse(clock), "Storm")
  LossId { skipper_id, number: assessor.send(recording) }
}

// These four give what the reader's page would send, to say what it had shown.
pub fn seen_by(reader: TestClient, id: LossId) -> Seen<Standing> {
  Seen.of(reader.send(Server.losses.one(id)).standing)
}

pub fn closing_seen_by(reader: TestClient, id: LossId) -> Seen<Closing> {
  Seen.of(reader.send(Server.losses.one(id)).closing)
}

pub fn question(reader: TestClient, id: LossId, lot: Int) -> Seen<Question> {
  Seen.of(reader.send(Server.losses.one(id)).questions.get(lot) else panic("nothing to decide"))
}

pub fn line_seen_by(reader: TestClient, id: LossId, lot: Int = crab_pots) -> Seen<LostLot> {
  Seen.of(reader.send(Server.losses.one(id)).settlement?.lines.get(lot) else panic("no such line"))
}

pub fn answer(assessor: TestClient, id: LossId, lot: Int, is_accepted: Bool) {
  assessor.send(Server.settling.rule(id, question(assessor, id, lot), is_accepted, ""))
}
