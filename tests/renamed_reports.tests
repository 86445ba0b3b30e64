// A renamed rule's sweeps are reported under its present name.

import clock { FakeClock }
import sweeps { FakeJournal, Journal, Outcome, Sweep, Transfer }
import time { Date }
import ./desk {
  Plan, bare_term_loan, begin, find, loan, monday, report, rest, run, term_loan, tuesday,
}
import ./fake_bank { BankApi, FakeBank, busy, no_answer, sent }

with Clock = FakeClock.new(), Journal = FakeJournal {}, BankApi = FakeBank { stated_balance: 5000 }

test "a past sweep is reported under the present name, and its transfer keeps its own" {
  begin([:accepted("REF1")])
  run([loan], "16 09:00:00")
  expect report([term_loan]) is [
    Sweep {
      rule: "term loan",
      attempts: 1,
      status: :swept(Transfer { rule: "loan", amount: 500, .. }, "REF1"),
      ..,
    },
  ]

  run([term_loan], "16 17:00:00")
  expect sent() == ["15 16:30:00 loan 500", "16 16:30:00 term loan 500"]
  expect report([term_loan], tuesday) is [
    Sweep {
      rule: "term loan",
      attempts: 1,
      status: :swept(Transfer { rule: "term loan", .. }, _),
      ..,
    },
  ]
}

test "a past miss keeps its attempts and its reason" {
  begin(List.filled(11, Outcome.failed("no funds")))
  run([loan], "16 09:00:00")
  expect report([term_loan])
    == [Sweep { rule: "term loan", attempts: 11, status: :missed("no funds") }]
}

test "a past report keeps its findings, and is ordered by the present names" {
  begin([no_answer])
  run([loan, rest], "16 09:00:00")
  find("loan", 1, :executed("REF1"))
  [first, second] = report([loan, rest]) else panic("there are two rules")
  expect first.findings.size == 1
  expect report([term_loan, rest]) == [second, Sweep { ..first, rule: "term loan" }]
}

test "a rename that's undone leaves one sweep on each date" {
  begin([])
  run([loan], "16 09:00:00")
  run([term_loan], "17 09:00:00")
  undone = Plan { ..loan, former_names: ["loan", "term loan"] }
  run([undone], "17 20:00:00")

  for (day, sent_as) in [(15, "loan"), (16, "term loan"), (17, "loan")] {
    expect report([undone], Date { ..monday, day })
        is [Sweep { rule: "loan", attempts: 1, status: :swept(transfer, _), .. }]
      and transfer.rule == sent_as
  }
}

test "giving the former name mends the history of a rule that was renamed without it" {
  begin([])
  run([loan], "16 09:00:00")
  run([bare_term_loan], "17 09:00:00")
  expect report([bare_term_loan]) is [_, Sweep { status: :missed(none), .. }]
  expect report([term_loan], each(monday, tuesday))
    is [Sweep { rule: "term loan", attempts: 1, status: :swept(..), .. }]
}

test "a sweep that failed under one name and was made under the other isn't missed" {
  begin([busy, busy])
  run([loan], "15 16:30:10")
  run([bare_term_loan], "15 17:00:00")
  expect report([term_loan]) is [Sweep { attempts: 3, status: :swept(..), .. }]
}

test "a sweep that was made under both names is reported twice, as it was" {
  begin([no_answer])
  run([loan], "15 16:40:00")
  run([bare_term_loan], "15 17:00:00")
  if each(false, true) { find("loan", 1, :executed("REF1")) }
  before = report([bare_term_loan])
  expect before.size == 2
  expect report([term_loan]) == before.map(sweep => Sweep { ..sweep, rule: "term loan" })
}

test "nothing to sweep under one name doesn't hide a transfer under the other" {
  begin([])
  BankApi.stated_balance = 1000
  run([rest], "15 16:40:00")
  BankApi.stated_balance = 5000
  run([Plan { name: "spare" }], "15 17:00:00")
  expect report([Plan { name: "spare", former_names: ["rest"] }])
    is [Sweep { status: :nothing_to_sweep, .. }, Sweep { status: :swept(..), .. }]
}
