// Recording a finding, how it shows in the report, and the retry that may follow.

import clock { FakeClock }
import sweeps {
  FakeJournal, Finding, FindingError, Journal, Outcome, State, Status, Sweep, Transfer, Verdict,
  with_scheduler,
}
import tasks
import ../helpers { sample_transfer }
import ./desk {
  at, begin, find, loan, march, monday, never_arrived, record_of, ref1, report, run, tuesday,
}
import ./fake_bank { BankApi, FakeBank, busy, no_answer, sent }

with Clock = FakeClock.new(), Journal = FakeJournal {}, BankApi = FakeBank {}

fn abandon_loan() {
  begin([no_answer])
  run([loan], "15 16:40:00")
}

test "a sweep that's found executed is swept, and that's final" {
  abandon_loan()
  find("loan", 1, ref1)
  run([loan], "15 18:00:00")
  expect sent() == ["15 16:30:00 loan 500"]

  first = report([loan])
  expect first is [Sweep { attempts: 1, status: :swept(Transfer { amount: 500, .. }, "REF1"), .. }]
  finding = Finding {
    rule: "loan",
    date: monday,
    attempt: 1,
    verdict: ref1,
    recorded_by: "desk 1",
    at: march("15 16:40:00"),
  }

  expect first[0].findings == [finding]
  expect report() == first

  find("loan", 1, ref1, "desk 2")
  for other in [Verdict.executed("REF2"), :executed("REF1 "), :not_executed("REF1")] {
    expect find("loan", 1, other) fails :already_found(earlier) and earlier == finding
  }

  expect report() == first
}

test "a finding needs a name, a text, and an attempt of that rule on that date" {
  abandon_loan()
  for blank in ["", " \t\n", "\u{a0}"] {
    expect find("loan", 1, ref1, blank) fails :blank_name
    expect find("loan", 1, :executed(blank)) fails :blank_text
    expect find("loan", 1, :not_executed(blank)) fails :blank_text
  }

  for attempt in [-1, 0, 2] { expect find("loan", attempt, ref1) fails :no_such_attempt }
  expect find("rest", 1, ref1) fails :no_such_attempt
  expect with_scheduler(
    scheduler => scheduler.record_finding("loan", tuesday, 1, "desk 1", ref1)
  ) fails :no_such_attempt
  expect Journal.findings.is_empty()
}

test "an attempt that was never unconfirmed takes no finding" {
  at("15 17:00:00")
  state = each(
    State.settled(sample_transfer(), :accepted("REF1")),
    State.settled(sample_transfer(), :failed("never arrived")),
    State.no_balance("offline"),
    State.no_surplus,
  )
  Journal.records = [record_of("loan", 1, state)]
  expect find("loan", 1, each(ref1, never_arrived)) fails :not_unconfirmed
  expect Journal.findings.is_empty()
}

test "the last attempt of a sweep that was refused all day takes no finding" {
  begin(List.filled(11, Outcome.failed("refused")))
  run([loan], "15 17:00:00")
  expect find("loan", 11, never_arrived) fails :not_unconfirmed
}

test "an outcome that's stored after a finding counts only if it's an acceptance" {
  transfer = sample_transfer()
  Journal.records = [record_of("loan", 1, :submitting(transfer))]
  at("15 17:00:00")
  verdict = each(ref1, never_arrived)
  find("loan", 1, verdict)
  outcome = each(Outcome.accepted("LATE"), busy, no_answer)
  expect Journal.update(record_of("loan", 1, :settled(transfer, outcome))) == :updated

  find("loan", 1, verdict, "desk 2")
  expect find("loan", 1, :executed("LATE")) fails :already_found(_)
  [sweep] = report([loan]) else panic("there's one rule")
  expect sweep.findings is [Finding { recorded_by: "desk 1", .. }]
  expect sweep.status
    == if outcome is :accepted(_) {
      Status.swept(transfer, "LATE")
    } else if verdict == ref1 {
      :swept(transfer, "REF1")
    } else {
      :missed("never arrived")
    }
}

test "a journal fault isn't a refusal, and the finding can be tried again" {
  abandon_loan()
  if each(false, true) {
    Journal.read_sweep.answer_next(each(:down("offline"), :timed_out))
  } else {
    Journal.add_finding.answer_next(each(:down("offline"), :timed_out, :malformed))
  }

  expect find("loan", 1, ref1) fails :journal_fault(_)
  find("loan", 1, ref1)
  expect report() is [Sweep { status: :swept(_, "REF1"), findings: [_], .. }]
}

// Tries until it gets an answer, and returns whether the finding was taken.
fn insist(verdict: Verdict) -> Bool {
  loop {
    find("loan", 1, verdict) catch e {
      if e is :journal_fault(_) { continue }
      expect e is :already_found(_)
      return false
    }

    return true
  }
}

test "of findings that come at once, only those with the verdict that's kept succeed" {
  Journal.records = [record_of("loan", 1, :settled(sample_transfer(), no_answer))]
  verdicts = [ref1, never_arrived, ref1, :executed("REF2")]
  taken = simulate(() => tasks.map(verdicts, verdict => insist(verdict)))
  [kept] = Journal.findings else panic("an attempt has one finding")
  expect taken == verdicts.map(verdict => verdict == kept.verdict)
}

test "an error prints as words" {
  expect "{FindingError.under_way}" == "the attempt is still under way"
  expect "{FindingError.journal_fault("offline")}"
    == "the journal didn't work, so try again: offline"

  abandon_loan()
  find("loan", 1, ref1)
  expect find("loan", 1, never_arrived, "desk 2") fails e
    and "{e}" == "desk 1 has already recorded a different finding"
}

// The rest are about what a run does once an attempt has been found not executed.

test "a run acts on another scheduler's finding, which settles no later attempt" {
  begin([no_answer, no_answer])
  _ = tasks.all(
    () => run([loan], "15 17:00:00"),
    () => {
      at("15 16:40:00")
      find("loan", 1, never_arrived)
      at("15 16:45:00")
      find("loan", 1, never_arrived)
      expect find("loan", 3, never_arrived) fails :no_such_attempt
    },
  )

  expect sent() == ["15 16:30:00 loan 500", "15 16:40:05 loan 500"]
  expect report() is [Sweep { attempts: 2, status: :unconfirmed(..), findings: [_], .. }]
}

// Runs until Tuesday's cutoff, while Monday's first attempt is found not executed at `time`.
fn run_with_finding_at(time: Str) {
  _ = tasks.all(
    () => run([loan], "16 17:00:00"),
    () => {
      at(time)
      find("loan", 1, never_arrived)
    },
  )
}

test "a finding whose wait ends just before the cutoff gets a retry" {
  begin([no_answer])
  run_with_finding_at("15 16:59:54")
  expect sent() == ["15 16:30:00 loan 500", "15 16:59:59 loan 500", "16 16:30:00 loan 500"]
  expect report() is [Sweep { attempts: 2, status: :swept(..), .. }]
}

test "a finding whose wait lasts until the cutoff leaves the sweep pending, and then missed" {
  begin([no_answer])
  _ = tasks.all(
    () => run_with_finding_at("15 16:59:55"),
    () => {
      at("15 16:59:59.999")
      expect report([loan]) is [Sweep { status: :pending, .. }]
      at("15 17:00:00")
      expect report([loan]) is [Sweep { attempts: 1, status: :missed(some("never arrived")), .. }]
    },
  )

  expect sent() == ["15 16:30:00 loan 500", "16 16:30:00 loan 500"]
}

test "a finding on the next day makes a miss, which isn't carried over" {
  begin([no_answer])
  run_with_finding_at("16 09:00:00")
  expect sent() == ["15 16:30:00 loan 500", "16 16:30:00 loan 500"]
  expect report([loan]) is [Sweep { attempts: 1, status: :missed(some("never arrived")), .. }]
  expect report([loan], tuesday) is [Sweep { status: :swept(..), findings: [], .. }]
}

test "the wait after a finding grows with the attempts, and each finding is reported in order" {
  begin([busy, no_answer, no_answer])
  _ = tasks.all(
    () => run([loan], "15 17:00:00"),
    () => {
      at("15 16:40:01")
      find("loan", 2, never_arrived, "desk 2")
      at("15 16:50:02")
      find("loan", 3, never_arrived, "desk 1")
    },
  )

  expect sent()
    == ["16:30:00", "16:30:05", "16:40:11", "16:50:22"].map(time => "15 {time} loan 500")

  Journal.findings.reverse()
  expect report()[0].findings.map(finding => "{finding.attempt} {finding.recorded_by}")
    == ["2 desk 2", "3 desk 1"]
}
