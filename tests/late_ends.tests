// A run whose end has already come still makes an attempt that fell due before that end.

import clock { FakeClock }
import sweeps { FakeJournal, Journal }
import tasks
import ./desk { Plan, at, begin, loan, march, rest, run, with_plans }
import ./fake_bank { BankApi, FakeBank, busy, sent }
import ./faulty_journal { FaultyJournal }

with Clock = FakeClock.new(), Journal = FakeJournal {}, BankApi = FakeBank { stated_balance: 5000 }

test "a caller that keeps asking for a run until the present gets its sweep" {
  begin([])
  at("15 16:00:05")
  with_plans([loan], scheduler => {
    while Clock.now() < march("15 17:01:00") {
      scheduler.run_until(Clock.now())
      _ = tasks.sleep(10s)
    }
  })

  expect sent() == ["15 16:30:05 loan 500"]
}

test "a run whose end has passed sends only what was due before it" {
  begin([])
  at("15 16:40:00")
  run([loan], "15 16:20:00")
  expect sent() == []
  run([loan], "15 16:35:00")
  expect sent() == ["15 16:40:00 loan 500"]
}

test "a run whose end has passed sends nothing at the cutoff, or for the day before" {
  begin([])
  at(each("15 17:00:00", "16 16:40:00"))
  run([loan], "15 16:35:00")
  expect sent() == []
}

// These count from 16:59:00, when the rule's one minute begins.
type Tick = Int where -2 <= it <= 13
type Refusals = Int where 0 <= it <= 3

fn moment_of(tick: Int) -> Moment { march("15 16:59:00") + 5s * tick }

test "whenever a run is called, it makes an attempt exactly if one fell due before its end" (
  refusals: Refusals,
  call: Tick,
  end: Tick,
  is_surplus: Bool,
) {
  begin(List.filled(refusals, busy))
  due = moment_of([0, 1, 3, 7][refusals])
  plan = if is_surplus { rest } else { loan }
  with_plans([Plan { ..plan, lead: 1 }], scheduler => {
    if refusals > 0 {
      scheduler.run_until(moment_of([0, 1, 3][refusals - 1]) + 1ms)
    }

    _ = tasks.sleep(moment_of(call) - Clock.now())
    is_owed = due < moment_of(end) and Clock.now() < march("15 17:00:00")
    scheduler.run_until(moment_of(end))
    expect sent().size == refusals + if is_owed { 1 } else { 0 }
  })
}

test "an attempt that couldn't be recorded isn't the one that an account is owed" {
  begin([])
  at("15 16:40:00")
  with Journal = FaultyJournal { refused_name: "fees" } {
    run([Plan { ..loan, name: "fees" }, loan], each("15 16:40:00", "15 16:35:00"))
  }

  expect sent() == ["15 16:40:00 loan 500"]
}
