// What a run does once an attempt has been found not executed.

import clock { FakeClock }
import sweeps { FakeJournal, Journal, Outcome, Sweep, Transfer }
import tasks
import ./desk { Plan, at, begin, find, loan, monday, never_arrived, report, rest, run, tuesday }
import ./fake_bank { BankApi, FakeBank, busy, no_answer, sent }

with Clock = FakeClock.new(), Journal = FakeJournal {}, BankApi = FakeBank { stated_balance: 5000 }

test "a run acts on another scheduler's finding, which settles no later attempt" {
  begin([no_answer, no_answer])
  _ = tasks.all(
    () => run([loan], "15 17:00:00"),
    () => {
      at("15 16:40:00")
      find("loan", 1, never_arrived)
      at("15 16:45:00")
      find("loan", 1, never_arrived)
      expect find("loan", 3, never_arrived) fails :no_such_attempt
    },
  )

  expect sent() == ["15 16:30:00 loan 500", "15 16:40:05 loan 500"]
  expect report() is [Sweep { attempts: 2, status: :unconfirmed(..), findings: [_], .. }]
}

// Runs until Tuesday's cutoff, while Monday's first attempt is found not executed at `time`.
fn run_with_finding_at(time: Str) {
  _ = tasks.all(
    () => run([loan], "16 17:00:00"),
    () => {
      at(time)
      find("loan", 1, never_arrived)
    },
  )
}

test "a finding whose wait ends just before the cutoff gets a retry" {
  begin([no_answer])
  run_with_finding_at("15 16:59:54")
  expect sent() == ["15 16:30:00 loan 500", "15 16:59:59 loan 500", "16 16:30:00 loan 500"]
  expect report() is [Sweep { attempts: 2, status: :swept(..), .. }]
}

test "a finding whose wait lasts until the cutoff leaves the sweep pending, and then missed" {
  begin([no_answer])
  _ = tasks.all(
    () => run_with_finding_at("15 16:59:55"),
    () => {
      at("15 16:59:59.999")
      expect report([loan]) is [Sweep { status: :pending, .. }]
      at("15 17:00:00")
      expect report([loan]) is [Sweep { attempts: 1, status: :missed(some("never arrived")), .. }]
    },
  )

  expect sent() == ["15 16:30:00 loan 500", "16 16:30:00 loan 500"]
}

test "a finding on the next day makes a miss, which isn't carried over" {
  begin([no_answer])
  run_with_finding_at("16 09:00:00")
  expect sent() == ["15 16:30:00 loan 500", "16 16:30:00 loan 500"]
  expect report([loan]) is [Sweep { attempts: 1, status: :missed(some("never arrived")), .. }]
  expect report([loan], tuesday) is [Sweep { status: :swept(..), findings: [], .. }]
}

test "the wait after a finding grows with the attempts, and each finding is reported in order" {
  begin([busy, no_answer, no_answer])
  _ = tasks.all(
    () => run([loan], "15 17:00:00"),
    () => {
      at("15 16:40:01")
      find("loan", 2, never_arrived, "desk 2")
      at("15 16:50:02")
      find("loan", 3, never_arrived, "desk 1")
    },
  )

  expect sent()
    == ["16:30:00", "16:30:05", "16:40:11", "16:50:22"].map(time => "15 {time} loan 500")

  Journal.findings.reverse()
  expect report()[0].findings.map(finding => "{finding.attempt} {finding.recorded_by}")
    == ["2 desk 2", "3 desk 1"]
}

test "a fixed sweep that's found not executed is held back as owed, and only on its own date" {
  begin([no_answer])
  plans = [Plan { ..loan, last_date: monday }, Plan { ..rest, lead: 10 }]
  run(plans, "15 16:40:00")
  find("loan", 1, never_arrived)

  // "loan" has 6 retries before 16:50, and 2 after it.
  refusal = Outcome.failed("refused")
  BankApi.answers.extend(List.filled(6, refusal) + [:accepted("ok"), refusal, refusal])
  run(plans, "15 17:00:00")
  expect report(plans) is [
    Sweep { status: :missed(_), .. },
    Sweep { status: :swept(Transfer { amount: 3500, .. }, _), .. },
  ]

  BankApi.stated_balance = 1500
  run(plans, "16 17:00:00")
  expect sent().filter(line => line.contains("rest"))
    == ["15 16:50:00 rest 3500", "16 16:50:00 rest 500"]
}

test "a fixed sweep that's found executed is no longer held back" {
  begin([no_answer])
  plans = [loan, Plan { ..rest, lead: 10 }]
  run(plans, "15 16:40:00")
  find("loan", 1, :executed("REF1"))
  BankApi.stated_balance = 4500
  run(plans, "15 17:00:00")
  expect sent() == ["15 16:30:00 loan 500", "15 16:50:00 rest 3500"]
}
