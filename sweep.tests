import runs
import sim
import ./helpers { accept, date, london, sample_rule, sample_transfer, utc, wait_until }

with Journal = FakeJournal {}
with Adds = Semaphore.new(1), Updates = Semaphore.new(1)
with Payers = PayerCache {}, DateReads = Semaphore.new(1)

fn advance_now(rule: Rule) -> Progress {
  rule.advance(london(), date("2027-03-01"), Timing {}, [], [], Clock.now())
}

fn states() -> List<State> { Journal.records.map(record => record.state) }

fn surplus_rule(take ask: later fn(Account) -> Balance) -> Rule {
  Rule { ..sample_rule("daily", accept), amount: :surplus(1000, ask) }
}

test "a sweep waits for its window, is submitted, and is then over" {
  runs.keeping(() => {
    rule = sample_rule("daily", accept)
    expect advance_now(rule) == :waiting(utc("2027-03-01 16:30:00")) and states() == []

    wait_until("2027-03-01 16:30:00")
    expect advance_now(rule) is :attempted(_)
    expect advance_now(rule) is :over
    expect states() == [State.settled(sample_transfer(), :accepted("ok"))]
  })
}

test "nothing is submitted while the journal can't be read" {
  wait_until("2027-03-01 16:30:00")
  Journal.read_sweep.answer_next(each(:down("offline"), :timed_out))
  runs.keeping(() => {
    expect advance_now(sample_rule("daily", accept)) is :waiting(_)
  })

  expect states() == []
}

test "a surplus is what's above the reserve" {
  wait_until("2027-03-01 16:30:00")
  runs.keeping(() => _ = advance_now(surplus_rule(_ => :available(1500))))
  expect states() == [State.settled(sample_transfer(), :accepted("ok"))]
}

test "the balance that's read is the source account's" {
  wait_until("2027-03-01 16:30:00")
  runs.keeping(() => {
    _ = advance_now(surplus_rule(account => {
      :available(if account == sample_transfer().from { 1500 } else { 9000 })
    }))
  })

  expect states() == [State.settled(sample_transfer(), :accepted("ok"))]
}

test "with no surplus, the sweep is over for the date" {
  wait_until("2027-03-01 16:30:00")
  runs.keeping(() => {
    _ = advance_now(surplus_rule(_ => :available(1000)))
    expect advance_now(surplus_rule(_ => :available(9000))) is :over
  })

  expect states() == [State.no_surplus]
}

type BalanceFault = down | slow | panics

fn faulty_balance(fault: BalanceFault) -> Balance {
  match fault {
    :down => :unavailable("offline")
    :panics => panic("a bug in the caller's code")
    :slow => {
      _ = tasks.sleep(1h)
      :available(9000)
    }
  }
}

test "a balance that can't be read is asked for again" {
  fault = each(BalanceFault.all)
  if fault == :panics { sim.allow_panics(1) }
  wait_until("2027-03-01 16:30:00")
  runs.keeping(() => {
    _ = advance_now(surplus_rule(_ => faulty_balance(fault)))
    _ = tasks.sleep(5s)
    _ = advance_now(surplus_rule(_ => :available(1500)))
  })

  expect states() is [:no_balance(_), :settled(Transfer { amount: 500, .. }, :accepted(_))]
}

test "a slow request for the balance ends at the cutoff or the time limit, whichever is first" {
  sim.set_max_delay(0ms)
  (start, end) = each(("16:30:00", "16:31:00"), ("16:59:50", "17:00:00"))
  wait_until("2027-03-01 {start}")
  runs.keeping(() => _ = advance_now(surplus_rule(_ => faulty_balance(:slow))))

  // A simulated sleep is rounded up to a whole millisecond.
  expect Clock.now().ms() == utc("2027-03-01 {end}").ms()
  expect states() == [State.no_balance("the request for the balance was interrupted")]
}
