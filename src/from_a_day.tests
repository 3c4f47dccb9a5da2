// Settings with a day, from the admin's call to a loss's figures. In each scene Kari has 60 pots
// aboard Havørn, which cost 500 kr each and are three years old from 10 May.
import test_tabs { css }
import server/scenarios { kill, move_clock, start, wait }
import ../share/valuing { Percent, Rates }
import ./deductible { Deductible }
import ./inventory
import ./karis_loss { Storm, before_the_storm }
import ./main { play }
import ./reduction
import ./samples { moment }
import ./scenes { set_deductible, set_pots, set_reduction, shown, signed_in }

with scenarios

// They sign in again, since a session ends within a month.
fn Storm.skip(edit self, span: Duration) {
  move_clock(span)
  (@kari, @astrid) = (signed_in("kari"), signed_in("astrid"))
}

test "gear is worth less from midnight, with nothing more saved" with test_tabs {
  play(() => {
    var storm = before_the_storm()
    move_clock(24h)
    set_pots(storm.admin, 15, from: "2027-04-01")
    storm.skip(moment("2027-03-31T23:59:00+02:00") - moment("2027-03-02T10:00:00+01:00"))
    (gear, rates) = (storm.kari.open_tab("/gear"), storm.kari.open_tab("/reduction"))
    expect shown(gear, ".store .amount") == ["24 000 kr", "0 kr"]
    expect shown(rates, ".curve.pots .end") == ["10% a year"]
    expect shown(rates, ".settings li") == [
      "Nets 20%, pots 15%, electronics 15% and other gear 10% a year, never below 20% From 1 Apr 2027 at 00:00. Set 2 Mar 2027 at 10:00 by Admin Still to come",
    ]

    wait(2m)
    expect shown(gear, ".store .amount") == ["21 000 kr", "0 kr"]
    expect shown(rates, ".curve.pots .end") == ["15% a year"] and rates.count(css(".badge")) == 0
  })
}

test "the deductible's screen has the new amount from midnight" with test_tabs {
  play(() => {
    var storm = before_the_storm()
    set_deductible(storm.admin, 5_000, from: "2027-04-01")
    storm.skip(moment("2027-03-31T23:59:00+02:00") - moment("2027-03-01T10:00:00+01:00"))
    tab = storm.kari.open_tab("/deductible")
    expect shown(tab, ".amount") == ["2 000 kr"] and shown(tab, ".badge") == ["Still to come"]
    expect shown(tab, ".settings li")[0]
      == "5 000 kr From 1 Apr 2027 at 00:00. Set 1 Mar 2027 at 10:00 by Admin Still to come"

    wait(2m)
    expect shown(tab, ".amount") == ["5 000 kr"] and tab.count(css(".badge")) == 0
  })
}

test "one setting changes all five figures from its day" with test_tabs {
  play(() => {
    var storm = before_the_storm()
    rates = Rates { nets: 25, pots: 30, electronics: 20, other: 5, floor: 45 }
    set_reduction(storm.admin, rates, from: "2027-04-01")
    storm.skip(24h * 32)
    expect storm.declared("2027-03-31", clock: "12:00") == 24_000
    expect storm.declared("2027-04-01", clock: "12:00") == 13_500
    tab = storm.kari.open_tab("/reduction")
    expect shown(tab, ".curve .end") == ["25% a year", "30% a year", "20% a year", "5% a year"]
    expect tab.has_text(css("hgroup p"), "until 45% is left")
  })
}

test "a loss on the setting's day uses it, with or without a time" {
  play(() => {
    var storm = before_the_storm()
    move_clock(24h)
    set_pots(storm.admin, 15, from: "2027-04-01")
    storm.skip(24h * 34)
    expect storm.declared("2027-03-31", clock: "23:59") == 24_000
    expect storm.declared("2027-04-01", clock: each("00:00", "12:00", "")) == 21_000
  })
}

test "a loss on the deductible's day uses it too" {
  play(() => {
    var storm = before_the_storm()
    move_clock(24h)
    set_pots(storm.admin, 15, from: "2027-04-01")
    set_deductible(storm.admin, 5_000, from: "2027-04-01")
    storm.skip(24h * 34)
    (on, settled, due) = each(("2027-03-31", 8_000, 6_000), ("2027-04-01", 7_000, 2_000))
    storm.write_off(20, on: on)
    expect storm.record(on, clock: "").figures() == ([(20, settled)], due)
  })
}

test "a setting with no day applies until one that was saved earlier starts" {
  play(() => {
    var storm = before_the_storm()
    move_clock(24h)
    set_pots(storm.admin, 15, from: "2027-04-01")
    move_clock(24h * 8)
    set_pots(storm.admin, 20)
    storm.skip(24h * 26)
    expect storm.declared("2027-03-15") == 18_000 and storm.declared("2027-04-02") == 21_000
  })
}

test "settings apply in the order of their days, whichever was saved first" {
  play(() => {
    var storm = before_the_storm()
    move_clock(24h)
    set_pots(storm.admin, 20, from: "2027-05-01")
    move_clock(24h)
    set_pots(storm.admin, 15, from: "2027-04-01")
    storm.skip(24h * 64)
    expect storm.declared("2027-04-15") == 21_000 and storm.declared("2027-05-05") == 18_000
  })
}

test "a change is called off by a setting of today's figures for the same day" with test_tabs {
  play(() => {
    var storm = before_the_storm()
    for (pots, amount) in [(Percent(15), Deductible(5_000)), (Percent(10), Deductible(2_000))] {
      move_clock(24h)
      set_pots(storm.admin, pots, from: "2027-04-01")
      set_deductible(storm.admin, amount, from: "2027-04-01")
    }

    storm.skip(24h * 31)
    storm.write_off(20, on: "2027-04-02")
    expect storm.declared("2027-04-02") == 24_000 and storm.figures() == ([(20, 8_000)], 6_000)
    expect shown(storm.kari.open_tab("/reduction"), ".settings li") == [
      "Nets 20%, pots 10%, electronics 15% and other gear 10% a year, never below 20% From 1 Apr 2027 at 00:00. Set 3 Mar 2027 at 10:00 by Admin",
      "Nets 20%, pots 15%, electronics 15% and other gear 10% a year, never below 20% From 1 Apr 2027 at 00:00. Set 2 Mar 2027 at 10:00 by Admin Replaced",
    ]

    expect shown(storm.kari.open_tab("/deductible"), ".settings li") == [
      "2 000 kr From 1 Apr 2027 at 00:00. Set 3 Mar 2027 at 10:00 by Admin",
      "5 000 kr From 1 Apr 2027 at 00:00. Set 2 Mar 2027 at 10:00 by Admin Replaced",
      "2 000 kr From 1 Mar 2027 at 10:00. Set 1 Mar 2027 at 10:00 by Admin",
      "0 kr From the start",
    ]
  })
}

test "both forms take a day two years ahead, and no later" with test_tabs {
  play(() => {
    storm = before_the_storm()
    move_clock(24h)
    tab = storm.admin.open_tab(each("/reduction", "/deductible"))
    for (typed, is_taken) in [("2029-03-03", false), ("2029-03-02", true)] {
      tab.type("Applies from", typed)
      tab.click("Save")
      expect tab.is_visible("Pick a day within two years, up to 2 Mar 2029.") == not is_taken
      expect tab.is_visible("Still to come") == is_taken
    }
  })
}

// ## Generated histories

// Each step is at about 10:00 on a day in early March. The model goes by the calendar alone: it
// keeps, for each day, the figure that a setting brings at its start, and the last that was saved
// on it with no day. A figure is both the pots' percentage and the deductible in hundreds.
data Calendar { at_midnight: Map<Int, Int> = Map(), at_ten: Map<Int, Int> = Map() }

fn Calendar.figure(self, date: Int, is_after_ten: Bool) -> Int {
  var figure = 10
  for passed in 1..=date {
    figure = @at_midnight.get(passed) else figure
    if passed < date or is_after_ten { figure = @at_ten.get(passed) else figure }
  }

  figure
}

fn march(date: Int) -> Text { "2027-03-{date.zero_pad(2)}" }

fn worth_at(figure: Int) -> Int { 300 * (100 - 2 * figure) }

test "every day keeps the figures that a calendar gives it" (steps: [(u8, u8); 16]) {
  set_time_limit(2m)
  play(() => {
    storm = before_the_storm()
    set_deductible(storm.admin, 1_000)
    move_clock(24h)
    var calendar = Calendar {}, today = 2
    for (kind, pick) in steps {
      figure = 10 + 5 * (Int(pick) % 3)
      (pots, amount) = (Percent(figure), Deductible(figure * 100))
      match Int(kind) % 8 {
        0 | 1 => {
          move_clock(24h)
          today += 1
        }
        2 => {
          set_pots(storm.admin, pots)
          set_deductible(storm.admin, amount)
          calendar.at_ten[today] = figure
        }
        3 => {
          begun = march(today - Int(pick) % 2)
          expect set_pots(storm.admin, pots, from: begun) fails e and e.kind is :invalid
          expect set_deductible(storm.admin, amount, from: begun) fails e and e.kind is :invalid
        }
        4 => {
          kill()
          start([])
        }
        else => {
          date = today + Int(kind) % 8 - 4
          set_pots(storm.admin, pots, from: march(date))
          set_deductible(storm.admin, amount, from: march(date))
          calendar.at_midnight[date] = figure
        }
      }

      now = calendar.figure(today, true)
      expect storm.kari.send(Server.inventory.mine()).items[0].value == worth_at(now)
      expect storm.kari.send(Server.reduction.history()).rates.pots == now
      expect storm.kari.send(Server.deductible.history()).standing.amount == now * 100
    }

    move_clock(24h * 4)
    for date in 2..today + 4 {
      clock = ["", "00:00", "12:00"][(date + today) % 3]
      (loss, figure) =
        (storm.record(march(date), clock: clock).loss(), calendar.figure(date, clock == "12:00"))
      expect loss.report.declared_total == worth_at(figure)
      expect loss.settlement?.deductible == figure * 100
    }
  })
}
