import ./register { Fact }
import ./samples { boat, correct, day, enter, havorn, havorn_and_pots, moved, pots }

// Returns why a register with a boat and 60 pots can't take these facts, or "" if it can.
fn refusal(facts: [Fact], at: Str = "2027-03-01T09:00:00Z") -> Text {
  var entries = havorn_and_pots()
  for fact in facts { enter(edit entries, fact, at) }
  check(entries) catch error { return error.message }
  ""
}

test "all of a lot can be moved, and no more" {
  expect refusal([moved(2, 60, :boathouse, havorn, "2027-01-05")]) == ""
  expect refusal([moved(2, 61, :boathouse, havorn, "2027-02-01")])
    .contains("on 1 Feb 2027, the boathouse would be 1 short of Crab pots")
}

test "a late entry can't take gear that wasn't there yet, or that a later move needs" {
  loading = moved(2, 40, :boathouse, havorn, "2027-02-10")
  expect refusal([loading, moved(2, 5, havorn, :lost, "2027-02-10")]) == ""
  expect refusal([loading, moved(2, 5, havorn, :lost, "2027-02-09")])
    .contains("on 9 Feb 2027, Havørn would be 5 short")
  expect refusal([loading, moved(2, 30, :boathouse, :sold, "2027-02-01")])
    .contains("on 10 Feb 2027, the boathouse would be 10 short")
}

test "an entry can't tell of a day that hasn't begun in Norway" {
  tomorrow = each(moved(2, 1, :boathouse, havorn, "2027-03-02"), :gear(pots(since: "2027-03-02")))
  expect refusal([tomorrow], at: "2027-03-01T22:59:59Z").contains("2 Mar 2027 hasn't come yet")
  expect refusal([tomorrow], at: "2027-03-01T23:00:00Z") == ""
}

test "a move has to be between two real places, after the gear was listed" {
  expect refusal([moved(2, 1, :boathouse, havorn, "2027-01-04")]).contains("listed from 5 Jan 2027")
  expect refusal([moved(2, 1, :boathouse, :boathouse, "2027-02-01")]).contains("two different")
  expect refusal([moved(2, 1, :boathouse, :aboard(2), "2027-02-01")]).contains("isn't in your")
  expect refusal([moved(2, 1, :aboard(2), :boathouse, "2027-02-01")]).contains("isn't in your")
  sale = moved(2, 1, :boathouse, :sold, "2027-02-01")
  expect refusal([sale, moved(2, 1, :sold, havorn, "2027-02-02")]).contains("written off")
}

test "gear is listed somewhere that it's kept, and not before it was bought" {
  expect refusal([:gear(pots(:lost))]) == "List gear on a boat or in the boathouse."
  expect refusal([:gear(pots(:aboard(7)))]).contains("a boat that isn't in your register")
  expect refusal([:gear(pots(since: "2024-05-09"))]).contains("before it was bought")
  expect refusal([:gear(pots(since: "2024-05-10"))]) == ""
}

test "two boats can't share a name, however it's written" {
  expect refusal([:boat(boat("HAVØRN "))]) == "You already have a boat of that name."
}

// The same for corrections, each with its subject. Subject 3 is a move of 40 pots aboard.
fn refusal_to_correct(corrections: [(Int, Fact)]) -> Text {
  var entries = havorn_and_pots()
  enter(edit entries, moved(2, 40, :boathouse, havorn, "2027-02-10"))
  for (subject, fact) in corrections { correct(edit entries, subject, fact) }
  check(entries) catch error { return error.message }
  ""
}

test "a correction can't leave a move without its gear or its boat" {
  expect refusal_to_correct([(2, :gear(Gear { ..pots(), count: 40 }))]) == ""
  expect refusal_to_correct([(2, :gear(Gear { ..pots(), count: 39 }))]).contains("1 short")
  expect refusal_to_correct([(2, :gear(pots(since: "2027-02-11")))]).contains("can't have moved")
  expect refusal_to_correct([(1, :withdrawn)]).contains("a boat that isn't in your register")
  expect refusal_to_correct([(each(2, 3), :withdrawn), (1, :withdrawn)]) == ""
}

test "a correction changes something, and keeps to its subject" {
  expect refusal_to_correct([(2, :gear(pots()))]) == "That's what the entry says already."
  expect refusal_to_correct([(1, :gear(pots()))]).contains("the same thing")
  other_gear = moved(9, 40, :boathouse, havorn, "2027-02-10")
  expect refusal_to_correct([(3, other_gear)]).contains("the same thing")
  expect refusal_to_correct([(2, :withdrawn), (2, :gear(pots()))]).contains("has been withdrawn")
  expect refusal_to_correct([(2, :withdrawn), (3, :withdrawn)]).contains("isn't in your register")
}

const places: [Place] = [:boathouse, :aboard(1), :lost]

test "whatever is accepted, each pot is in one place every day" (tries: List<(u8, u8, u8, u8)>) {
  var entries = havorn_and_pots()
  for (count, from, to, date) in tries {
    on: Text = "2027-02-0{date % 9 + 1}"
    enter(edit entries, moved(2, Int(count % 60) + 1, places[from % 2], places[to % 3], on))
    check(entries) catch _ { _ = entries.pop() }
  }

  lot = Register.of(entries).lots.get(2) else panic("the pots are listed")
  for date in day("2027-01-31").through(day("2027-02-10")) {
    counts = places.map(place => lot.count_at(place, date))
    expect counts.all(count => count >= 0) and counts.sum() == 60
  }
}
