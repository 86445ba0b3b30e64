// When a rule runs, by its bank's calendar, its waits and the clock. The simulated clock starts on
// Monday 2027-03-01, just after 09:00 UTC.

import clock { FakeClock }
import sim
import sweeps {
  Bank, Canceled, FakeJournal, Journal, Outcome, Rule, Timing, Transfer, with_scheduler,
}
import tasks
import zone { Offset, Zone }
import ../helpers { date, london, sample_rule, utc, wait_until }
import ./fake_bank { BankApi, Call, FakeBank, busy, send }

with Clock = FakeClock.new(), Journal = FakeJournal {}, BankApi = FakeBank {}

fn times(calls: [Call], pattern: Str = "%a %R") -> List<Text> {
  calls.map(call => "{call.transfer.rule} {zone.format(pattern, call.at)}")
}

// Each call stands for a new process.
fn run_daily_until(end: Str, bank: Bank = london()) {
  with_scheduler(scheduler => {
    scheduler.put_bank(bank)
    scheduler.put_rule(sample_rule("daily", send))
    scheduler.run_until(utc(end))
  })
}

test "each bank's rules run before its own cutoff, across a clock change" {
  wait_until("2027-03-11 12:00:00")
  with_scheduler(scheduler => {
    scheduler.put_bank(london())
    scheduler.put_bank(Bank("New York", "America/New_York", "17:00"))
    scheduler.put_bank(Bank("Auckland", "Pacific/Auckland", "11:00"))
    scheduler.put_rule(sample_rule("gbp", send))
    scheduler.put_rule(sample_rule("usd", send, "New York"))
    scheduler.put_rule(Rule { ..sample_rule("nzd", send, "Auckland"), minutes_before_cutoff: 5 })
    scheduler.run_until(utc("2027-03-15 21:00:00"))
  })

  expect times(BankApi.executed) == [
    "gbp Thu 16:30", "usd Thu 21:30", "nzd Thu 21:55",
    "gbp Fri 16:30", "usd Fri 21:30",
    "nzd Sun 21:55", "gbp Mon 16:30", "usd Mon 20:30",
  ]
}

test "nothing runs on a holiday" {
  run_daily_until("2027-03-04 00:00:00", london([date("2027-03-02")]))
  expect times(BankApi.received) == ["daily Mon 16:30", "daily Wed 16:30"]
}

test "failures are retried with growing waits, which a restart doesn't reset" {
  sim.set_max_delay(0ms)
  BankApi.answers = List.filled(4, busy)
  run_daily_until("2027-03-01 16:30:20")
  run_daily_until("2027-03-01 18:00:00")
  expect times(BankApi.received, "%T")
    == ["16:30:00", "16:30:05", "16:30:15", "16:30:35", "16:31:15"].map(time => "daily {time}")
  expect BankApi.executed.size == 1
}

test "a sweep goes ahead as soon as the journal is back" {
  sim.set_max_delay(0ms)
  Journal.read_sweep.answer_next(:down("offline"))
  Journal.add.answer_next(:down("offline"))
  run_daily_until("2027-03-01 18:00:00")
  expect times(BankApi.received, "%T") == ["daily 16:30:10"]
}

test "retries end at the cutoff, and the next day sweeps only its own amount" {
  BankApi.answers = List.filled(11, busy)
  run_daily_until("2027-03-03 00:00:00")
  expect times(BankApi.received.last_items(2)) == ["daily Mon 16:55", "daily Tue 16:30"]
  expect BankApi.executed.map(call => (call.transfer.date, call.transfer.amount))
    == [(date("2027-03-02"), 500)]
}

test "a late start sweeps only if the cutoff hasn't passed" {
  sim.set_max_delay(0ms)
  wait_until("2027-03-01 16:59:59")
  run_daily_until("2027-03-01 18:00:00")
  wait_until("2027-03-02 17:00:00")
  run_daily_until("2027-03-03 12:00:00")
  expect times(BankApi.received) == ["daily Mon 16:59"]
}

test "a sweep whose window opens at midnight runs then, on its own date" {
  run_daily_until("2027-03-09 12:00:00", Bank("London", "Europe/London", "00:10"))
  expect times(BankApi.received, "%d %R")
    == ["02", "03", "04", "05", "08", "09"].map(day => "daily {day} 00:00")
  expect BankApi.received.map(call => call.transfer.date.day) == [2, 3, 4, 5, 8, 9]
}

test "a date that begins twice, as the clocks go back across midnight, is swept on time" {
  // At 00:01 on Tuesday it's 23:01 on Monday again, as it once was each autumn in Newfoundland.
  var bank = london()
  bank.zone = Zone.from_changes(Offset { seconds: 0, name: "summer" }, [
    (utc("2027-03-02 00:01:00"), Offset { seconds: -3600, name: "winter" }),
  ])

  wait_until(each("2027-03-01 23:30:00", "2027-03-02 00:00:30", "2027-03-02 00:30:00"))
  run_daily_until("2027-03-04 00:00:00", bank)
  expect times(BankApi.received) == ["daily Tue 17:30", "daily Wed 17:30"]
}

test "a rule that's changed after its sweep doesn't run again that day" {
  with_scheduler(scheduler => {
    scheduler.put_bank(london())
    scheduler.put_rule(sample_rule("daily", send))
    scheduler.run_until(utc("2027-03-01 16:40:00"))
    scheduler.put_rule(Rule { ..sample_rule("daily", send), minutes_before_cutoff: 10 })
    scheduler.run_until(utc("2027-03-03 00:00:00"))
  })

  expect times(BankApi.received) == ["daily Mon 16:30", "daily Tue 16:50"]
}

fn hang(_transfer: Transfer) -> Outcome {
  _ = tasks.sleep(forever)
  :abandoned("no answer")
}

test "an action gets the time limit that the scheduler was given" {
  sim.set_max_delay(0ms)
  with_scheduler(Timing { time_limit: 10m }, scheduler => {
    scheduler.put_bank(london())
    scheduler.put_rule(sample_rule("stuck", hang))
    scheduler.run_until(utc("2027-03-01 16:31:00"))
  })

  expect zone.format("%T", Clock.now()) == "16:40:00"
}

test "a bank that hangs holds up no other account" {
  with_scheduler(scheduler => {
    scheduler.put_bank(london())
    scheduler.put_rule(Rule { ..sample_rule("stuck", hang), minutes_before_cutoff: 1 })
    scheduler.put_rule(Rule { ..sample_rule("daily", send), minutes_before_cutoff: 1 })
    scheduler.run_until(utc("2027-03-01 18:00:00"))
  })

  expect times(BankApi.executed) == ["daily Mon 16:59"]
}

test "setting the clock back doesn't repeat a sweep" {
  Clock.jump_after(8h, -1h)
  run_daily_until("2027-03-01 18:00:00")
  expect times(BankApi.received) == ["daily Mon 16:30"]
}

test "a clock that's set forward into a window is noticed within a minute" {
  // At 10:00:30 it's suddenly 16:45:30.
  wait_until("2027-03-01 10:00:00")
  Clock.jump_after(30s, 6h + 45m)
  run_daily_until("2027-03-01 18:00:00")
  expect times(BankApi.received) == ["daily Mon 16:46"]
}

test "a clock that's set forward past a cutoff loses only that date's sweep" {
  Clock.jump_after(1h, 8h)
  run_daily_until("2027-03-03 00:00:00")
  expect times(BankApi.received) == ["daily Tue 16:30"]
}

test "a clock that was past the cutoff for a while doesn't cost that date's sweep" {
  wait_until("2027-03-01 16:10:00")
  Clock.jump_after(30s, 1h)
  Clock.jump_after(10m, -1h)
  run_daily_until("2027-03-01 18:00:00")
  expect times(BankApi.received) == ["daily Mon 16:30"]
}

test "a clock that was days ahead for a while costs no later sweep" {
  Clock.jump_after(1h, 72h)
  Clock.jump_after(2h, -72h)
  run_daily_until("2027-03-04 12:00:00")
  expect times(BankApi.received) == ["daily Mon 16:30", "daily Tue 16:30", "daily Wed 16:30"]
}

test "a run fails if it's canceled" {
  expect tasks.limit_waits(1h, () => run_daily_until("2027-03-02 00:00:00")) fails Canceled {}
}

test "a run that's waiting for a sweep returns at its end" {
  sim.set_max_delay(0ms)
  run_daily_until("2027-03-01 12:00:30")
  expect zone.format("%T", Clock.now()) == "12:00:30"
}

test "a run with no rules still lasts until its end" {
  with_scheduler(scheduler => scheduler.run_until(utc("2027-03-01 12:00:00")))
  expect Clock.now() >= utc("2027-03-01 12:00:00")
}
