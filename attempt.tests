import runs
import sim
import system { FakeLog }
import ./helpers { accept, date, sample_rule, sample_transfer }
import ./sweeps { FakeJournal, State }

with Journal = FakeJournal {}, Log = FakeLog {}
with Adds = Semaphore.new(1), Updates = Semaphore.new(1)

fn first_key() -> RecordKey {
  RecordKey { rule: "daily", date: date("2027-03-01"), attempt: 1 }
}

// Makes the first attempt, with `time_left` until the cutoff.
fn attempt_with(time_left: Duration, action: scope concurrent fn(Transfer) -> Outcome) {
  cutoff = Clock.now() + time_left
  runs.keeping(() => {
    attempt = Attempt.begin(sample_transfer(), first_key()) else return
    outcome = attempt.submit(sample_rule("daily", transfer => action(transfer)), cutoff, 1m)
    attempt.settle(outcome, Timing {})
  })
}

fn recorded_outcome() -> Outcome? {
  [Record { state: :settled(_, outcome), .. }] = Journal.records else return none
  outcome
}

fn answer_slowly(outcome: Outcome) -> Outcome {
  _ = tasks.sleep(1h)
  outcome
}

fn must_not_run(_transfer: Transfer) -> Outcome { panic("the action ran") }

test "an attempt is in the journal before the action runs, and is settled afterward" {
  outcome = each(Outcome.accepted("ok"), Outcome.failed("busy"), Outcome.abandoned("no answer"))
  attempt_with(30m, transfer => {
    expect Journal.records.map(record => record.state) == [State.submitting(transfer)]
    outcome
  })

  expect recorded_outcome() == outcome
}

test "an attempt can be begun only once" {
  attempt_with(30m, accept)
  attempt_with(30m, must_not_run)
  expect recorded_outcome() == :accepted("ok")
}

test "nothing is submitted unless the journal has recorded it" {
  Journal.add.answer_next(each(:down("disk full"), :timed_out, :malformed))
  attempt_with(30m, must_not_run)
  expect Journal.records.is_empty()
}

test "the action doesn't start at or after the cutoff" {
  sim.set_max_delay(0ms)
  attempt_with(each(0s, -1s), must_not_run)
  expect recorded_outcome() == :failed("the cutoff passed first")
}

test "the action doesn't start once its attempt has been on record for 5 minutes" {
  sim.set_max_delay(0ms)
  delay = each(5m - 1ms, 5m, 20m)
  runs.keeping(() => {
    attempt = Attempt.begin(sample_transfer(), first_key()) else panic("it wasn't recorded")
    _ = tasks.sleep(Journal.records[0].at + delay - Clock.now())
    outcome = attempt.submit(sample_rule("daily", accept), Clock.now() + 30m, 1m)
    attempt.settle(outcome, Timing {})
  })

  expect recorded_outcome()
    == if delay < 5m {
      Outcome.accepted("ok")
    } else {
      :failed("the attempt took too long to start")
    }
}

test "a slow action is interrupted at the cutoff or the time limit, and doesn't count as failed" {
  sim.set_max_delay(0ms)
  time_left = each(10s, 30m)
  start = Clock.now()
  attempt_with(time_left, _ => answer_slowly(:failed("timed out")))
  expect Clock.now() - start == min(time_left, 1m)
  expect recorded_outcome() == :abandoned("the action was interrupted: timed out")
}

test "an acceptance counts even if the action was then interrupted" {
  attempt_with(10s, _ => answer_slowly(:accepted("ok")))
  expect recorded_outcome() == :accepted("ok")
}

test "an action that panics is abandoned" {
  sim.allow_panics(1)
  attempt_with(30m, must_not_run)
  expect recorded_outcome() is some(:abandoned(_))
}

test "an attempt is settled even if its caller is canceled" {
  tasks.limit_waits(5s, () => attempt_with(30m, _ => answer_slowly(:accepted("ok"))))
  expect recorded_outcome() == :accepted("ok")
}

test "an attempt whose caller is canceled before the action fails, and so can be retried" {
  runs.keeping(() => {
    attempt = Attempt.begin(sample_transfer(), first_key()) else panic("it wasn't recorded")
    rule = sample_rule("daily", must_not_run)
    outcome = tasks.limit_waits(0s, () => attempt.submit(rule, Clock.now() + 30m, 1m))
    attempt.settle(outcome, Timing {})
  })

  expect recorded_outcome() == :failed("the scheduler was stopped first")
}

test "storing an outcome is tried again" {
  for _ in 1..max_update_tries { Journal.update.answer_next(:down("offline")) }
  attempt_with(30m, accept)
  expect recorded_outcome() == :accepted("ok")
}

test "storing an outcome is tried again after a cancel too" {
  Journal.update.answer_next(:down("offline"))
  tasks.limit_waits(5s, () => attempt_with(30m, _ => answer_slowly(:accepted("ok"))))
  expect recorded_outcome() == :accepted("ok")
}

type Faults = Int where 0 <= it < 6
type Seconds = Int where 1 <= it <= 200

test "whenever a cancel comes, an outcome is stored unless all six tries fail" (
  faults: Faults,
  cancel_after: Seconds,
) {
  for _ in 0..faults { Journal.update.answer_next(:down("offline")) }
  tasks.limit_waits(1s * cancel_after, () => {
    attempt_with(10s, _ => answer_slowly(:accepted("ok")))
  })

  expect recorded_outcome() == :accepted("ok")
  expect Journal.update.calls.size == faults + 1
}

test "the waits between tries at storing an outcome are the scheduler's own" {
  sim.set_max_delay(0ms)
  for _ in 0..3 { Journal.update.answer_next(:down("offline")) }
  attempt = Attempt.begin(sample_transfer(), first_key()) else panic("it wasn't recorded")
  start = Clock.now()
  attempt.settle(:accepted("ok"), Timing { first_wait: 2s, longest_wait: 7s })
  expect (Clock.now() - start).seconds() == 2 + 4 + 7
}

test "an outcome that can't be stored is logged, and the record stays as submitting" {
  for _ in 1..=max_update_tries { Journal.update.answer_next(:down("offline")) }
  attempt_with(30m, _ => :accepted("REF-7"))
  expect Journal.records[0].state is :submitting(_)
  expect Log.lines.any(line => line.contains("REF-7"))
}
