// A rule's sweep is the same one under all its names, so a rename never repeats it.

import clock { FakeClock }
import sweeps { FakeJournal, Journal, Outcome, Rule, Sweep, Transfer }
import tasks
import time { Date }
import ./desk {
  Plan, at, bare_term_loan, begin, find, find_as, loan, march, monday, never_arrived, report, rest,
  run, term_loan, tuesday, with_plans,
}
import ./fake_bank { BankApi, FakeBank, busy, no_answer, sent }

with Clock = FakeClock.new(), Journal = FakeJournal {}, BankApi = FakeBank { stated_balance: 5000 }

test "a sweep that may have been made isn't made again under another name" {
  begin([each(Outcome.accepted("ok"), no_answer)])
  (before, after) = each((loan, term_loan), (term_loan, loan), (bare_term_loan, term_loan))
  run([before], "15 16:40:00")
  run([after], "15 17:00:00")
  expect sent() == ["15 16:30:00 {before.name} 500"]
}

test "a rename between retries keeps the count and the wait" {
  begin([busy, busy, busy])
  before = each(loan, bare_term_loan)
  run([before], "15 16:30:06")
  run([term_loan], "15 17:00:00")
  expect sent() == [
    "15 16:30:00 {before.name} 500",
    "15 16:30:05 {before.name} 500",
    "15 16:30:15 term loan 500",
    "15 16:30:35 term loan 500",
  ]
  attempts = Journal.records.filter(record => record.state is not :link(..))
  expect attempts.map(record => Int(record.attempt)) == [1, 2, 3, 4]
  expect report([term_loan]) is [Sweep { attempts: 4, status: :swept(..), .. }]
}

test "an attempt that's found not executed is retried under the present name" {
  begin([no_answer])
  run([each(loan, bare_term_loan)], "15 16:35:00")
  _ = tasks.all(
    () => run([term_loan], "15 17:00:00"),
    () => {
      at("15 16:40:00")
      find_as([term_loan], each("loan", "term loan"), 1, never_arrived)
    },
  )

  expect sent() is [_, "15 16:40:05 term loan 500"]
}

test "a surplus that found nothing isn't tried again after a rename" {
  begin([])
  spare = Plan { name: "spare", former_names: ["rest"] }
  (before, after) = each((rest, spare), (spare, rest))
  BankApi.stated_balance = 1000
  run([before], "15 16:40:00")
  BankApi.stated_balance = 5000
  run([after], "15 17:00:00")
  expect sent() == []
}

test "nothing is submitted while one of the rule's names can't be read" {
  begin([])
  if each(false, true) { Journal.read_sweep.answer_next(:records([], [])) }
  Journal.read_sweep.answer_next(:down("offline"))
  run([term_loan], "15 17:00:00")
  expect sent() == ["15 16:30:05 term loan 500"]
}

test "a former name that was never used changes nothing" {
  begin([])
  fees = Plan { ..loan, name: "fees", former_names: ["charges"] }
  run([fees], "15 17:00:00")
  expect sent() == ["15 16:30:00 fees 500"]
  expect report([fees])
    is [Sweep { rule: "fees", attempts: 1, status: :swept(Transfer { rule: "fees", .. }, _), .. }]
}

test "a rule that's renamed on a live scheduler keeps its turn ahead of a surplus" {
  begin([])
  with_plans([loan, rest], scheduler => {
    scheduler.put_rule(term_loan.rule())
    scheduler.put_rule(Rule {
      ..rest.rule(),
      amount: :surplus(1000, _ => :available(5000 - 500 * sent().size)),
    })

    scheduler.run_until(march("15 17:00:00"))
    expect scheduler.report(monday).map(sweep => sweep.rule) == ["rest", "term loan"]
  })

  expect sent() == ["15 16:30:00 term loan 500", "15 16:30:00 rest 3500"]
}

test "a surplus holds a fixed sweep back once until it's made, whichever name it was sent under" {
  outcome = each(Outcome.accepted("ok"), no_answer, busy)
  begin([outcome, busy])
  run([each(loan, term_loan, bare_term_loan)], "15 16:30:01")
  if outcome is :accepted(_) { BankApi.stated_balance = 4500 }

  undone = Plan { ..loan, former_names: ["loan", "term loan"] }
  run([each(term_loan, undone), rest], "15 16:30:02")
  expect sent() is [_, "15 16:30:01 rest 3500"]
}

test "a renamed surplus holds back its own transfer of the day before" {
  begin([no_answer])
  run([rest], "16 09:00:00")
  BankApi.stated_balance = 6000
  run([Plan { name: "spare", former_names: ["rest"] }], "16 17:00:00")
  expect sent() == ["15 16:30:00 rest 4000", "16 16:30:00 spare 1000"]
}

// The rest are about its reports, which give its present name.

test "a past sweep is reported under the present name, and its transfer keeps its own" {
  begin([:accepted("REF1")])
  run([loan], "16 09:00:00")
  expect report([term_loan]) is [
    Sweep {
      rule: "term loan",
      attempts: 1,
      status: :swept(Transfer { rule: "loan", amount: 500, .. }, "REF1"),
      ..,
    },
  ]

  run([term_loan], "16 17:00:00")
  expect sent() == ["15 16:30:00 loan 500", "16 16:30:00 term loan 500"]
  expect report([term_loan], tuesday) is [
    Sweep {
      rule: "term loan",
      attempts: 1,
      status: :swept(Transfer { rule: "term loan", .. }, _),
      ..,
    },
  ]
}

test "a past miss keeps its attempts and its reason" {
  begin(List.filled(11, Outcome.failed("no funds")))
  run([loan], "16 09:00:00")
  expect report([term_loan])
    == [Sweep { rule: "term loan", attempts: 11, status: :missed("no funds") }]
}

test "a past report keeps its findings, and is ordered by the present names" {
  begin([no_answer])
  run([loan, rest], "16 09:00:00")
  find("loan", 1, :executed("REF1"))
  [first, second] = report([loan, rest]) else panic("there are two rules")
  expect first.findings.size == 1
  expect report([term_loan, rest]) == [second, Sweep { ..first, rule: "term loan" }]
}

test "a rename that's undone leaves one sweep on each date" {
  begin([])
  run([loan], "16 09:00:00")
  run([term_loan], "17 09:00:00")
  undone = Plan { ..loan, former_names: ["loan", "term loan"] }
  run([undone], "17 20:00:00")

  for (day, sent_as) in [(15, "loan"), (16, "term loan"), (17, "loan")] {
    expect report([undone], Date { ..monday, day })
        is [Sweep { rule: "loan", attempts: 1, status: :swept(transfer, _), .. }]
      and transfer.rule == sent_as
  }
}

test "giving the former name mends the history of a rule that was renamed without it" {
  begin([])
  run([loan], "16 09:00:00")
  run([bare_term_loan], "17 09:00:00")
  expect report([bare_term_loan]) is [_, Sweep { status: :missed(none), .. }]
  expect report([term_loan], each(monday, tuesday))
    is [Sweep { rule: "term loan", attempts: 1, status: :swept(..), .. }]
}

test "a sweep that failed under one name and was made under the other isn't missed" {
  begin([busy, busy])
  run([loan], "15 16:30:10")
  run([bare_term_loan], "15 17:00:00")
  expect report([term_loan]) is [Sweep { attempts: 3, status: :swept(..), .. }]
}

test "a sweep that was made under both names is reported twice, as it was" {
  begin([no_answer])
  run([loan], "15 16:40:00")
  run([bare_term_loan], "15 17:00:00")
  if each(false, true) { find("loan", 1, :executed("REF1")) }
  before = report([bare_term_loan])
  expect before.size == 2
  expect report([term_loan]) == before.map(sweep => Sweep { ..sweep, rule: "term loan" })
}

test "nothing to sweep under one name doesn't hide a transfer under the other" {
  begin([])
  BankApi.stated_balance = 1000
  run([rest], "15 16:40:00")
  BankApi.stated_balance = 5000
  run([Plan { name: "spare" }], "15 17:00:00")
  expect report([Plan { name: "spare", former_names: ["rest"] }])
    is [Sweep { status: :nothing_to_sweep, .. }, Sweep { status: :swept(..), .. }]
}
