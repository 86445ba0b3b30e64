// A surplus needs the records of its own date and the 7 before. A run reads them once a day, and
// sends no surplus without them.

import sim
import sweeps {
  Bank, FakeJournal, Journal, JournalUnreadable, Rule, Sweep, Transfer, with_scheduler,
}
import time { Date }
import ../helpers { accept, london, sample_rule }
import ./desk {
  Plan, at, begin, loan, march, monday, monday_afternoon, report, rest, run, run_and_report,
  tuesday,
}
import ./fake_bank { BankApi, FakeBank, no_answer, sent }
import ./faulty_journal { FaultyJournal }

with Clock = monday_afternoon(), Journal = FakeJournal {}, BankApi = FakeBank {}

test "no surplus is sent if one of the 7 dates before can't be read" {
  begin([])
  day = each(7..=15)
  with Journal = FaultyJournal { damaged_date: Date { ..monday, day } } {
    run([rest, loan], "15 17:00:00")
  }

  expect sent()
    == if day == 7 {
      ["15 16:30:00 rest 4000", "15 16:30:00 loan 500"]
    } else {
      ["15 16:30:00 loan 500"]
    }
}

test "dates that are too slow to read in one try are read over several" {
  begin([])

  // The time limit has room for only two dates.
  with Journal = FaultyJournal { date_read_time: 25s } { run([rest], "15 17:00:00") }
  expect report() is [Sweep { attempts: 1, status: :swept(Transfer { amount: 4000, .. }, _), .. }]
}

test "a date that was read for a bank where it had ended is read again for one where it hadn't" {
  // Auckland's Tuesday sweep is at 16:10 UTC on Monday, just before London's Monday one.
  begin([no_answer])
  with_scheduler(scheduler => {
    scheduler.put_bank(london())
    scheduler.put_bank(Bank("Auckland", "Pacific/Auckland", "05:40"))
    scheduler.put_rule(rest.rule())
    scheduler.put_rule(Rule {
      ..sample_rule("nzd", accept, "Auckland"),
      amount: :surplus(0, _ => :available(100)),
      last_date: tuesday,
    })

    scheduler.run_until(march("16 17:00:00"))
  })

  expect Journal.records[0].date == tuesday
  expect sent() == ["15 16:30:00 rest 4000"]
}

test "dates that were read while the clock was days ahead are read again" {
  begin([:accepted("ok"), no_answer])
  BankApi.stated_balance = 5000
  Clock.jump_after(30s, 48h + 30m)
  Clock.jump_after(2m, -48h - 30m)
  run([rest], "18 17:00:00")
  expect sent() == ["17 16:31:00 rest 4000", "15 16:30:00 rest 4000"]
}

test "only fixed amounts are swept until the date's records can be read" {
  sim.set_max_delay(0ms)
  BankApi.answers = [no_answer]
  run([Plan { name: "dropped", fixed: 500 }], "15 16:31:00")
  Journal.read_date.answer_next(each(:down("offline"), :timed_out))
  run([rest, Plan { name: "rent", fixed: 700 }])
  expect sent() == ["15 16:30:00 dropped 500", "15 16:31:00 rent 700", "15 16:31:05 rest 2800"]
}

test "a read of the date's records that hangs doesn't cost the account its fixed sweeps" {
  with Journal = FaultyJournal { date_read_time: 1h } {
    expect run_and_report([rest, Plan { name: "rent", fixed: 700 }])
      is [Sweep { status: :swept(..), .. }, Sweep { status: :missed(none), .. }]
  }
}

test "a run reads each date's records once a day, however many accounts it has" {
  plans = List.filled_by(50, number => Plan { name: "rule {number}", account: "{number}" })
  _ = run_and_report(plans, "17 00:00:00")
  expect BankApi.executed.size == 50

  // The last read is the report's.
  expect Journal.read_date.calls.map(call => call.args.date.day) == [
    15, 14, 13, 12, 11, 10, 9, 8,
    16, 15, 14, 13, 12, 11, 10, 9,
    15,
  ]
}

// Returns how often the date is read, apart from the report, by a run that ends at `end`.
fn reads_of_damaged_date(accounts: Size, delay: Duration, end: Str) -> Int {
  plans = List.filled_by(accounts, number => Plan { name: "rule {number}", account: "{number}" })
  with Journal = FaultyJournal { date_read_time: delay, damaged_date: monday } {
    expect run_and_report(plans, end) fails JournalUnreadable { .. }
  }

  Journal.read_date.calls.size - 1
}

test "accounts that fall due together share a read of the date that fails" {
  expect reads_of_damaged_date(50, 100ms, "15 16:30:01") == 1
}

type AccountCount = Int where 1 <= it <= 40
type Milliseconds = Int where 0 <= it <= 3000

test "the cost of a date that can't be read doesn't grow with the number of accounts" (
  accounts: AccountCount,
  read_time: Milliseconds,
) {
  at("15 16:30:00")

  // Tries are 5 s apart, so 12 s has room for three, and only the last may finish late.
  expect 1 <= reads_of_damaged_date(accounts, 1ms * read_time, "15 16:30:12") <= 3

  // The report reads the date once more.
  expect Clock.now() < march("15 16:30:13") + 2ms * read_time
}
