// What a report says of each sweep. The simulated clock starts on Monday 2027-03-01, just after
// 09:00 UTC.

import sim
import sweeps {
  Bank, FakeJournal, Journal, JournalUnreadable, Outcome, Record, Rule, Scheduler, Status, Sweep,
  Timing, Transfer, with_scheduler,
}
import tasks
import ../helpers { accept, date, london, sample_rule, sample_transfer, utc, wait_until }
import ./faulty_journal { FaultyJournal }

with Journal = FakeJournal {}

fn statuses(scheduler: Scheduler, day: Str) -> List<Status> {
  scheduler.report(date(day)).map(sweep => sweep.status)
}

test "a report says how each rule's sweep ended" {
  with_scheduler(scheduler => {
    scheduler.put_bank(london())
    scheduler.put_rule(sample_rule("refused", _ => :failed("no funds")))
    scheduler.put_rule(sample_rule("daily", accept))
    scheduler.put_rule(sample_rule("silent", _ => :abandoned("no answer")))
    scheduler.put_rule(Rule {
      ..sample_rule("empty", accept),
      amount: :surplus(0, _ => :available(0)),
    })

    scheduler.run_until(utc("2027-03-01 17:00:00"))

    expect scheduler.report(date("2027-03-01")) is [
      Sweep { rule: "daily", attempts: 1, status: :swept(Transfer { amount: 500, .. }, "ok"), .. },
      Sweep { rule: "empty", attempts: 1, status: :nothing_to_sweep, .. },
      Sweep { rule: "refused", attempts: 11, status: :missed(some("no funds")), .. },
      Sweep { rule: "silent", attempts: 1, status: :unconfirmed(_, "no answer"), .. },
    ]
  })
}

test "a miss gives the last attempt's reason, in whatever order the journal lists them" {
  failure = Record {
    rule: "daily",
    date: date("2027-03-01"),
    attempt: 2,
    at: utc("2027-03-01 16:30:05"),
    state: :no_balance("last"),
  }

  Journal.records = [failure, Record { ..failure, attempt: 1, state: :no_balance("first") }]
  wait_until("2027-03-01 17:00:00")
  with_scheduler(scheduler => {
    scheduler.put_bank(london())
    scheduler.put_rule(sample_rule("daily", accept))
    expect statuses(scheduler, "2027-03-01") == [Status.missed("last")]
  })
}

test "a sweep is pending until its cutoff, and then missed, even if nothing ran" {
  sim.set_max_delay(0ms)
  with_scheduler(scheduler => {
    scheduler.put_bank(london())
    scheduler.put_rule(sample_rule("daily", accept))
    wait_until("2027-03-01 16:59:59.999")
    expect statuses(scheduler, "2027-03-01") == [Status.pending]
    wait_until("2027-03-01 17:00:00")
    expect statuses(scheduler, "2027-03-01") == [Status.missed(none)]
    expect statuses(scheduler, "9999-12-31") == [Status.pending]
  })
}

test "nothing is missed on a closed date, or outside the rule's dates" {
  wait_until("2027-03-12 00:00:00")
  with_scheduler(scheduler => {
    scheduler.put_bank(london([date("2027-03-03")]))
    scheduler.put_rule(Rule { ..sample_rule("daily", accept), last_date: date("2027-03-08") })
    missed = date("2027-02-25")
      .through(date("2027-03-11"))
      .filter(day => not scheduler.report(day).is_empty())
    expect missed.map(day => day.day) == [1, 2, 4, 5, 8]
  })
}

test "the receiving bank's holidays and cutoff count for nothing" {
  with_scheduler(scheduler => {
    scheduler.put_bank(london([date("2027-03-02")]))
    scheduler.put_bank(Bank("Head office", "Europe/London", "12:00", [date("2027-03-01")]))
    scheduler.put_rule(sample_rule("daily", accept))
    wait_until("2027-03-03 13:00:00")
    expect statuses(scheduler, "2027-03-01") == [Status.missed(none)]
    expect statuses(scheduler, "2027-03-02") == []
    expect statuses(scheduler, "2027-03-03") == [Status.pending]

    scheduler.run_until(utc("2027-03-03 17:00:00"))
    expect statuses(scheduler, "2027-03-03") is [:swept(..)]
  })
}

test "a holiday that's declared late clears a miss, but doesn't hide a transfer" {
  with_scheduler(scheduler => {
    scheduler.put_bank(london())
    scheduler.put_rule(sample_rule("daily", accept))
    scheduler.put_rule(sample_rule("refused", _ => :failed("closed today")))
    scheduler.run_until(utc("2027-03-01 17:00:00"))
    scheduler.put_bank(london([date("2027-03-01")]))
    expect statuses(scheduler, "2027-03-01") == [Status.swept(sample_transfer(), "ok")]
  })

  // Nor does dropping the rule hide it. Without the bank, nothing says that the date was a holiday.
  expect with_scheduler(scheduler => statuses(scheduler, "2027-03-01"))
    == [Status.swept(sample_transfer(), "ok"), Status.pending]
}

fn accept_slowly(_transfer: Transfer) -> Outcome {
  _ = tasks.sleep(20s)
  :accepted("ok")
}

test "a report can be made during a run" {
  with_scheduler(scheduler => {
    scheduler.put_bank(london())
    scheduler.put_rule(sample_rule("daily", accept_slowly))
    _ = tasks.all(
      () => scheduler.run_until(utc("2027-03-01 17:00:00")),
      () => {
        wait_until("2027-03-01 16:30:10")
        expect statuses(scheduler, "2027-03-01") is [:under_way(_)]
        wait_until("2027-03-01 16:30:30")
        expect statuses(scheduler, "2027-03-01") is [:swept(..)]
      },
    )
  })
}

test "an attempt with no outcome is under way for the time limit and 5 more minutes" {
  sim.set_max_delay(0ms)
  (time_limit, end) = each((1m, "16:36:00"), (1s, "16:35:01"), (1h, "17:35:00"))
  transfer = sample_transfer()
  at = utc("2027-03-01 16:30:00")
  Journal.records = [
    Record { rule: "daily", date: transfer.date, attempt: 1, at, state: :submitting(transfer) },
  ]

  with_scheduler(Timing { time_limit }, scheduler => {
    _ = tasks.sleep(utc("2027-03-01 {end}") - 1ms - Clock.now())
    expect statuses(scheduler, "2027-03-01") == [Status.under_way(transfer)]
    wait_until("2027-03-01 {end}")
    expect statuses(scheduler, "2027-03-01")
      == [Status.unconfirmed(transfer, "no outcome has been recorded")]
  })

  expect with_scheduler(
    Timing { time_limit: forever },
    scheduler => statuses(scheduler, "2027-03-01"),
  ) == [Status.under_way(transfer)]
}

test "a sweep that's made while a report waits for its records doesn't show as missed" {
  wait_until("2027-03-01 16:15:00")
  with Journal = FaultyJournal { date_read_time: 1h } {
    with_scheduler(scheduler => {
      scheduler.put_bank(london())
      scheduler.put_rule(sample_rule("daily", accept))
      _ = tasks.all(
        () => scheduler.run_until(utc("2027-03-01 17:00:00")),
        () => { expect statuses(scheduler, "2027-03-01") == [Status.pending] },
      )
      expect statuses(scheduler, "2027-03-01") is [:swept(..)]
    })
  }
}

test "a report fails if the journal can't be read" {
  Journal.read_date.answer_next(each(:down("offline"), :timed_out))
  expect with_scheduler(scheduler => statuses(scheduler, "2027-03-01")) fails JournalUnreadable {
    ..,
  }
}

test "a status prints as words" {
  expect "{Status.swept(sample_transfer(), "ok")}" == "swept 500 minor units of GBP, as ok"
  expect "{Status.missed(none)}" == "MISSED: never attempted"
  expect "{Status.under_way(sample_transfer())}" == "under way, for 500 minor units of GBP"
  expect "{Status.unconfirmed(sample_transfer(), "no answer")}"
    == "UNCONFIRMED, so ask the bank about 500 minor units of GBP: no answer"
}
