// A rule's sweep is the same one under all its names, so a rename never repeats it.

import clock { FakeClock }
import sweeps { FakeJournal, Journal, Outcome, Rule, Sweep, Transfer }
import tasks
import ./desk {
  Plan, at, bare_term_loan, begin, find_as, loan, march, monday, never_arrived, report, rest, run,
  senior_loan, term_loan, with_plans,
}
import ./fake_bank { BankApi, FakeBank, busy, no_answer, sent }

with Clock = FakeClock.new(), Journal = FakeJournal {}, BankApi = FakeBank { stated_balance: 5000 }

test "a sweep that may have been made isn't made again under another name" {
  begin([each(Outcome.accepted("ok"), no_answer)])
  (before, after) = each((loan, term_loan), (term_loan, loan), (bare_term_loan, term_loan))
  run([before], "15 16:40:00")
  run([after], "15 17:00:00")
  expect sent() == ["15 16:30:00 {before.name} 500"]
}

test "a rename between retries keeps the count and the wait" {
  begin([busy, busy, busy])
  before = each(loan, bare_term_loan)
  run([before], "15 16:30:06")
  run([term_loan], "15 17:00:00")
  expect sent() == [
    "15 16:30:00 {before.name} 500",
    "15 16:30:05 {before.name} 500",
    "15 16:30:15 term loan 500",
    "15 16:30:35 term loan 500",
  ]
  attempts = Journal.records.filter(record => record.state is not :link(..))
  expect attempts.map(record => Int(record.attempt)) == [1, 2, 3, 4]
  expect report([term_loan]) is [Sweep { attempts: 4, status: :swept(..), .. }]
}

test "an attempt that's found not executed is retried under the present name" {
  begin([no_answer])
  run([each(loan, bare_term_loan)], "15 16:35:00")
  _ = tasks.all(
    () => run([term_loan], "15 17:00:00"),
    () => {
      at("15 16:40:00")
      find_as([term_loan], each("loan", "term loan"), 1, never_arrived)
    },
  )

  expect sent() is [_, "15 16:40:05 term loan 500"]
}

test "a surplus that found nothing isn't tried again after a rename" {
  begin([])
  spare = Plan { name: "spare", former_names: ["rest"] }
  (before, after) = each((rest, spare), (spare, rest))
  BankApi.stated_balance = 1000
  run([before], "15 16:40:00")
  BankApi.stated_balance = 5000
  run([after], "15 17:00:00")
  expect sent() == []
}

test "nothing is submitted while one of the rule's names can't be read" {
  begin([])
  if each(false, true) { Journal.read_sweep.answer_next(:records([], [])) }
  Journal.read_sweep.answer_next(:down("offline"))
  run([term_loan], "15 17:00:00")
  expect sent() == ["15 16:30:05 term loan 500"]
}

test "a former name that was never used changes nothing" {
  begin([])
  fees = Plan { ..loan, name: "fees", former_names: ["charges"] }
  run([fees], "15 17:00:00")
  expect sent() == ["15 16:30:00 fees 500"]
  expect report([fees])
    is [Sweep { rule: "fees", attempts: 1, status: :swept(Transfer { rule: "fees", .. }, _), .. }]
}

test "a rule that's renamed on a live scheduler keeps its turn ahead of a surplus" {
  begin([])
  with_plans([loan, rest], scheduler => {
    scheduler.put_rule(term_loan.rule())
    scheduler.put_rule(Rule {
      ..rest.rule(),
      amount: :surplus(1000, _ => :available(5000 - 500 * sent().size)),
    })

    scheduler.run_until(march("15 17:00:00"))
    expect scheduler.report(monday).map(sweep => sweep.rule) == ["rest", "term loan"]
  })

  expect sent() == ["15 16:30:00 term loan 500", "15 16:30:00 rest 3500"]
}

test "a surplus holds a fixed sweep back once until it's made, whichever name it was sent under" {
  outcome = each(Outcome.accepted("ok"), no_answer, busy)
  begin([outcome, busy])
  run([each(loan, term_loan, bare_term_loan)], "15 16:30:01")
  if outcome is :accepted(_) { BankApi.stated_balance = 4500 }

  undone = Plan { ..loan, former_names: ["loan", "term loan"] }
  run([each(term_loan, undone), rest], "15 16:30:02")
  expect sent() is [_, "15 16:30:01 rest 3500"]
}

test "a renamed surplus holds back its own transfer of the day before" {
  begin([no_answer])
  run([rest], "16 09:00:00")
  BankApi.stated_balance = 6000
  run([Plan { name: "spare", former_names: ["rest"] }], "16 17:00:00")
  expect sent() == ["15 16:30:00 rest 4000", "16 16:30:00 spare 1000"]
}

test "a replacement that leaves out the oldest name doesn't repeat or lose the day's sweep" {
  begin([no_answer])
  heir = each(bare_term_loan, senior_loan)
  with_plans([term_loan], scheduler => {
    scheduler.run_until(march("15 16:40:00"))
    scheduler.put_rule(heir.rule())
    expect scheduler.rule(heir.name)?.former_names == heir.former_names

    scheduler.run_until(march("16 16:40:00"))
    scheduler.record_finding(heir.name, monday, 1, "desk 1", :executed("REF1"))
    expect scheduler.report(monday) is [Sweep { rule, status: :swept(_, "REF1"), .. }]
      and rule == heir.name
  })

  // Nor does a restart on a later day.
  run([heir], "16 17:00:00")
  expect sent() == ["15 16:30:00 term loan 500", "16 16:30:00 {heir.name} 500"]
}

test "a name that was left out can be given to a new rule, whose sweeps are its own" {
  begin([])
  run([term_loan, bare_term_loan, Plan { ..loan, lead: 40 }], "15 17:00:00")
  expect sent() == ["15 16:20:00 loan 500", "15 16:30:00 term loan 500"]
}
