// A transfer that has no finding is held back from its account's surpluses for 7 more days.

import clock { FakeClock }
import sweeps { Account, FakeJournal, Journal, Sweep, Transfer, Verdict }
import tasks
import time { Date }
import ../helpers { date, sample_transfer }
import ./desk {
  Plan, at, begin, find, loan, monday, never_arrived, record_of, report, rest, run, to_chase,
  tuesday, with_plans,
}
import ./fake_bank { BankApi, FakeBank, busy, no_answer, sent }

with Clock = FakeClock.new(), Journal = FakeJournal {}, BankApi = FakeBank { stated_balance: 5000 }

// Monday's 4000 is abandoned. The same run goes on through Tuesday, when the account holds
// `balance`, and a finding may be recorded at 16:31.
fn run_two_days(balance: Int, verdict: Verdict? = none) {
  begin([no_answer])
  _ = tasks.all(
    () => run([rest], "16 17:00:00"),
    () => {
      at("16 09:00:00")
      BankApi.stated_balance = balance
      at("16 16:31:00")
      if verdict is some(found) { find("rest", 1, found) }
    },
  )
}

const first_sent = "15 16:30:00 rest 4000"

test "a surplus doesn't send again what it may have sent the day before" {
  run_two_days(5000)
  expect sent() == [first_sent]
  expect report([rest], tuesday) == [
    Sweep {
      rule: "rest",
      attempts: 11,
      status: :missed("an unconfirmed transfer may take the surplus"),
    },
  ]
}

test "what has come in since is still swept" {
  run_two_days(6000)
  expect sent() == [first_sent, "16 16:30:00 rest 1000"]
}

test "a transfer that's found not executed is released at the next attempt" {
  run_two_days(5000, never_arrived)
  expect sent() == [first_sent, "16 16:31:15 rest 4000"]
}

test "a transfer that's found executed is released at the next attempt" {
  run_two_days(3000, :executed("REF1"))
  expect sent() == [first_sent, "16 16:31:15 rest 2000"]
}

test "a dropped or moved rule's transfer is held back for 7 calendar days, and then still chased" {
  begin([no_answer])
  run([loan], "16 00:00:00")
  moved = Plan { ..loan, account: "other" }
  run(if each(false, true) { [moved, rest] } else { [rest] }, "23 17:00:00")

  expect sent().filter(line => line.contains("rest"))
    == ["16", "17", "18", "19", "22"].map(day => "{day} 16:30:00 rest 3500")
      + ["23 16:30:00 rest 4000"]
  expect to_chase(monday, date("2027-03-23")).map(sweep => sweep.transfer.rule) == ["loan"]
  expect to_chase(tuesday, date("2027-03-23")) == []
}

test "an earlier transfer whose outcome was never stored is held back too" {
  begin([])
  for _ in 0..6 { Journal.update.answer_next(:down("offline")) }
  run([loan], "16 00:00:00")
  run([rest], "16 17:00:00")
  expect sent() == ["15 16:30:00 loan 500", "16 16:30:00 rest 3500"]
}

test "a renamed rule's transfer from before links is held back" {
  transfer = Transfer {
    ..sample_transfer(),
    rule: "term loan",
    date: monday,
    from: Account { bank: "London", number: "main" },
  }

  Journal.records = [record_of("loan", 1, :settled(transfer, no_answer))]
  begin([])
  at("16 09:00:00")
  run([rest], "16 17:00:00")
  expect sent() == ["16 16:30:00 rest 3500"]
}

test "an earlier transfer in another currency stops a surplus, but not another account's" {
  begin([no_answer])
  run([Plan { ..loan, currency: "EUR" }], "16 00:00:00")
  run([rest, Plan { name: "other", account: "other" }], "16 17:00:00")
  expect sent() == ["15 16:30:00 loan 500", "16 16:30:00 other 4000"]
}

test "a fixed rule's earlier transfer and today's are each held back once, and neither is reduced" {
  begin([no_answer, each(no_answer, busy)])
  run([loan], "16 00:00:00")
  run([loan, rest], "16 16:30:01")
  expect sent() == ["15 16:30:00 loan 500", "16 16:30:00 loan 500", "16 16:30:00 rest 3000"]
}

// The rest plays drawn days, and compares each day's transfers with books that it keeps itself.

type Hundreds = Int where 0 <= it <= 9
type Choice = Int where 0 <= it <= 3
type Loan = dropped | moved | answered | unanswered

// In the morning, money comes in, and staff may hear about one of the transfers that they chase.
// They may also rename both rules, by giving them a suffix or taking it off.
data Day {
  income: Hundreds,
  reply: (Choice, Bool)?,
  loan: Loan,
  is_rest_answered: Bool,
  suffix: Choice?,
}

fn Plan.renamed(self, suffixes: [Choice]) -> Plan {
  var plan = self
  for suffix in suffixes {
    plan.former_names.push(plan.name)
    plan.name = if suffix == 0 { @name } else { "{@name}-{suffix}" }
  }

  plan
}

data Doubt { rule: Text, day: Int, amount: Int }
data Books { balance: Int = 5000, doubts: List<Doubt> = [], sent: List<Text> = [] }

fn Books.hear(edit self, choice: Choice, is_executed: Bool, suffixes: [Choice]) {
  if choice >= @doubts.size { return }
  doubt = @doubts.remove(choice)
  if is_executed { @balance -= doubt.amount }
  verdict = if is_executed { Verdict.executed("REF") } else { never_arrived }
  known = if suffixes.is_empty() { [] } else { [loan, rest].map(plan => plan.renamed(suffixes)) }
  with_plans(known, scheduler => {
    scheduler.record_finding(doubt.rule, Date { ..monday, day: doubt.day }, 1, "desk", verdict)
  })
}

fn Books.send(edit self, rule: Str, day: Int, amount: Int, is_answered: Bool) {
  @sent.push("{day} 16:30:00 {rule} {amount}")
  BankApi.answers.extend([if is_answered { :accepted("ok") } else { no_answer }])
  if is_answered { @balance -= amount } else { @doubts.push(Doubt { rule, day, amount }) }
}

test "each day's surplus is what's left if the bank executes all of the last 7 days' doubts" (
  days: [Day; 11],
) {
  begin([])
  var books = Books {}, suffixes = List<Choice>()
  for index, drawn in days {
    day = 15 + index
    books.balance += 200 * drawn.income
    if drawn.reply is some((choice, is_executed)) { books.hear(choice, is_executed, suffixes) }
    if drawn.suffix is some(suffix) { suffixes.push(suffix) }
    if day is 20 | 21 { continue }

    fixed = loan.renamed(suffixes)
    surplus = rest.renamed(suffixes)
    var plans = List<Plan>()
    if drawn.loan != :dropped {
      plans.push(if drawn.loan == :moved { Plan { ..fixed, account: "other" } } else { fixed })
      books.send(fixed.name, day, 500, drawn.loan != :unanswered)

      // That came out of the other account.
      if drawn.loan == :moved { books.balance += 500 }
    }

    BankApi.stated_balance = books.balance
    at_risk = books.doubts.filter(doubt => day - doubt.day <= 7).sum(doubt => doubt.amount)
    spare = books.balance - at_risk - 1000
    if spare > 0 { books.send(surplus.name, day, spare, drawn.is_rest_answered) }

    at("{day} 16:29:00")
    run(plans + [surplus], "{day} 16:30:01")
    expect sent() == books.sent
    expect to_chase(monday, Date { ..monday, day }).map(sweep => Int(sweep.transfer.amount))
      == books.doubts.map(doubt => doubt.amount)
  }
}
