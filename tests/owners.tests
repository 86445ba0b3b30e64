// Which rule owns an attempt when it has had several names, and so chases it and takes its finding.

import clock { FakeClock }
import sweeps { FakeJournal, Journal, Sweep, Transfer, Unconfirmed, with_scheduler }
import ../helpers { sample_transfer }
import ./desk {
  Plan, bare_term_loan, begin, chased_by, find_as, loan, monday, never_arrived, record_of, ref1,
  report, rest, run, senior_loan, term_loan, to_chase, tuesday,
}
import ./fake_bank { BankApi, FakeBank, busy, no_answer, sent }

with Clock = FakeClock.new(), Journal = FakeJournal {}, BankApi = FakeBank { stated_balance: 5000 }

// Gives each sweep's name, its attempt, and the name on its transfer.
fn names_in(sweeps: [Unconfirmed]) -> List<(Text, Int, Text)> {
  sweeps.map(sweep => (sweep.rule, Int(sweep.attempt), sweep.transfer.rule))
}

test "a sweep is chased under the present name, and takes one finding under any name" {
  begin([no_answer])
  run([loan], "16 09:00:00")
  expect names_in(chased_by([term_loan])) is [("term loan", 1, "loan")]

  find_as([term_loan], "term loan", 1, ref1)
  first = report([term_loan])
  expect first is [Sweep { rule: "term loan", status: :swept(_, "REF1"), findings: [_], .. }]

  find_as([term_loan], "loan", 1, ref1)
  expect find_as([term_loan], "loan", 1, :executed("REF2")) fails :already_found(_)
  expect report([term_loan]) == first and chased_by([term_loan]) == []
}

test "the list to chase is ordered by the present names" {
  begin([no_answer, no_answer])
  run([loan, rest], "16 09:00:00")
  expect names_in(chased_by([term_loan, rest])) is [("rest", 1, "rest"), ("term loan", 1, "loan")]
}

test "a scheduler with no rules takes each finding under the name that it listed" {
  begin([no_answer, no_answer])
  run([loan], "16 09:00:00")
  run([term_loan], "17 09:00:00")

  listed = to_chase(monday, tuesday)
  expect listed.map(sweep => sweep.transfer.rule) == ["loan", "term loan"]
  with_scheduler(scheduler => {
    for sweep in listed {
      scheduler.record_finding(sweep.rule, sweep.transfer.date, sweep.attempt, "desk", ref1)
    }
  })

  expect report([term_loan], each(monday, tuesday))
    is [Sweep { rule: "term loan", status: :swept(..), .. }]
}

test "a refusal is the same under any name, wherever the attempt is recorded" {
  begin([])
  run([each(loan, bare_term_loan)], "15 17:00:00")
  name = each("loan", "term loan")
  expect find_as([term_loan], name, 1, ref1) fails :not_unconfirmed
  expect find_as([term_loan], name, 2, ref1) fails :no_such_attempt
  expect find_as([term_loan], "rest", 1, ref1) fails :no_such_attempt
}

test "no finding is recorded while one of the rule's names can't be read" {
  begin([no_answer])
  run([loan], "15 17:00:00")
  Journal.read_sweep.answer_next(:records(Journal.records, []))
  Journal.read_sweep.answer_next(:down("offline"))
  expect find_as([term_loan], "term loan", 1, ref1) fails :journal_fault("offline")
  expect Journal.findings.is_empty()
}

test "where two rules could own a transfer, neither sends again, and it's chased once" {
  begin([no_answer])
  run([term_loan], "15 16:40:00")
  plans = each([loan, senior_loan], [senior_loan, loan])
  run(plans, "15 17:00:00")
  expect sent().size == 1
  expect report(plans).map(sweep => sweep.status is :unconfirmed(..)) == [true, true]
  expect chased_by(plans) is [Unconfirmed { rule: "senior loan", .. }]
}

test "two rules that own a transfer share its one finding" {
  begin([no_answer])
  run([term_loan], "15 16:40:00")
  plans = [loan, bare_term_loan]
  find_as(plans, "loan", 1, ref1)
  find_as(plans, "term loan", 1, ref1)
  expect find_as(plans, "term loan", 1, :executed("REF2")) fails :already_found(_)

  run(plans)
  expect sent() == ["15 16:30:00 term loan 500"] and chased_by(plans) == []
  [first, second] = report(plans) else panic("there are two rules")
  expect first is Sweep { rule: "loan", attempts: 1, status: :swept(_, "REF1"), findings: [_] }
  expect second == Sweep { ..first, rule: "term loan" }
}

test "a rule that gives no name that a transfer was sent or recorded under is a new one" {
  begin([])
  run([Plan { ..senior_loan, former_names: ["loan", "term loan"] }], "15 16:40:00")
  run([bare_term_loan], "15 17:00:00")
  expect sent() == ["15 16:30:00 senior loan 500", "15 16:40:00 term loan 500"]
}

test "of two attempts with one number, a finding goes to the one that's unconfirmed" {
  begin(each([no_answer, busy], [busy, no_answer]))
  run([loan], "15 16:30:01")
  run([bare_term_loan], "15 16:30:02")
  find_as([term_loan], each("loan", "term loan"), 1, ref1)
  expect report([term_loan]) is [Sweep { attempts: 2, status: :swept(_, "REF1"), .. }]
}

test "if both are unconfirmed, a finding settles only the one that was sent under its name" {
  begin([no_answer, no_answer])
  run([loan], "15 16:40:00")
  run([bare_term_loan], "15 17:00:00")
  senior = Plan { ..loan, name: "senior loan", former_names: ["loan", "term loan"] }
  expect names_in(chased_by([senior]))
    is [("senior loan", 1, "loan"), ("senior loan", 1, "term loan")]
  expect find_as([senior], "senior loan", 1, ref1) fails :no_such_attempt

  (named, other) = each(("loan", "term loan"), ("term loan", "loan"))
  for _ in 0..2 { find_as([senior], named, 1, never_arrived) }
  expect names_in(chased_by([senior])) is [(_, 1, sent_as)] and sent_as == other
}

test "of rivals' attempts with one number, a finding goes to the one that was sent with its name" {
  begin([])
  for (recorded_as, sent_as) in [("loan", "term loan"), ("term loan", "loan")] {
    transfer = Transfer { ..sample_transfer(), rule: sent_as }
    _ = Journal.add(record_of(recorded_as, 1, :settled(transfer, no_answer)))
    _ = Journal.add(record_of(sent_as, 2, :link(recorded_as, 1)))
  }

  (named, other) = each(("loan", "term loan"), ("term loan", "loan"))
  for _ in 0..2 { find_as([term_loan], named, 1, never_arrived) }
  expect chased_by([term_loan]) is [doubt] and doubt.transfer.rule == other
  expect find_as([term_loan], "term loan", 2, never_arrived) fails :no_such_attempt
}
