// A surplus leaves enough for the reserve, and for every fixed sweep that's ahead of it that day.

import sim
import sweeps { FakeJournal, Journal, Outcome, Sweep, Transfer }
import tasks
import ./desk {
  Plan, at, begin, find, friday, loan, march, monday, monday_afternoon, never_arrived, report, rest,
  run, run_and_report,
}
import ./fake_bank { BankApi, FakeBank, busy, executed, no_answer, sent }

with Clock = monday_afternoon(), Journal = FakeJournal {}, BankApi = FakeBank {}

test "a fixed sweep that's refused once doesn't take the account below its reserve" {
  sim.set_max_delay(0ms)
  run([Plan { ..loan, refusals: 1 }, rest])
  expect executed() == ["15 16:30:00 rest 3500", "15 16:30:05 loan 500"]
}

test "a fixed sweep that's refused all day is held back, and the surplus isn't topped up" {
  sim.set_max_delay(0ms)
  expect run_and_report([Plan { ..loan, refusals: 99 }, rest])
    is [Sweep { attempts: 11, status: :missed(_), .. }, Sweep { attempts: 1, .. }]
  expect executed() == ["15 16:30:00 rest 3500"]
}

test "a fixed sweep that gets no answer is held back once" {
  sim.set_max_delay(0ms)
  run([Plan { ..loan, is_answered: false }, rest])
  expect executed() == ["15 16:30:00 rest 3500"]
}

test "a surplus that leaves nothing fails, and has nothing to sweep once the fixed one is made" {
  sim.set_max_delay(0ms)
  BankApi.opening_balance = 1400
  expect run_and_report([Plan { ..loan, refusals: 1 }, rest])
    is [_, Sweep { attempts: 2, status: :nothing_to_sweep, .. }]
  expect BankApi.received.all(call => call.transfer.rule == "loan")
  expect executed() == ["15 16:30:05 loan 500"]
}

test "a fixed sweep that takes all the surplus, or is in another currency, is given as the reason" {
  (balance, currency) = each((1001, "GBP"), (1500, "GBP"), (5000, "EUR"))
  BankApi.opening_balance = balance
  expect run_and_report([Plan { ..loan, currency, refusals: 99 }, rest])[1].status
    == :missed("a fixed sweep is still to be made")
}

test "an unconfirmed transfer that's held back too is also given as a reason" {
  BankApi.opening_balance = each(1400, 2000)
  tax = Plan { ..loan, name: "tax", is_answered: false }
  expect run_and_report([Plan { ..loan, refusals: 99 }, tax, rest])[1].status == :missed(
    "an unconfirmed transfer may take the surplus, and a fixed sweep is still to be made"
  )
}

test "a balance at the reserve is nothing to sweep, though a fixed sweep is still to be made" {
  BankApi.opening_balance = 1000
  expect run_and_report([Plan { ..loan, refusals: 99 }, rest])
    is [_, Sweep { attempts: 1, status: :nothing_to_sweep, .. }]
}

test "a fixed sweep whose turn comes later isn't held back" {
  sim.set_max_delay(0ms)
  run([Plan { ..loan, lead: 10 }, rest])
  expect executed() == ["15 16:30:00 rest 4000", "15 16:50:00 loan 500"]
}

test "a fixed rule that has ended isn't held back" {
  sim.set_max_delay(0ms)
  run([Plan { ..loan, last_date: friday }, rest])
  expect executed() == ["15 16:30:00 rest 4000"]
}

test "a fixed sweep that couldn't even be tried is held back" {
  sim.set_max_delay(0ms)
  Journal.add.answer_next(:down("offline"))
  run([loan, rest])
  expect executed() == ["15 16:30:00 rest 3500", "15 16:30:05 loan 500"]
}

test "a fixed sweep that has no retry left is held back" {
  sim.set_max_delay(0ms)
  refused = Plan { ..loan, refusals: 99 }
  run([refused], "15 16:58:00")
  run([refused, rest])
  expect executed() == ["15 16:58:00 rest 3500"]
}

test "a fixed sweep that was sent from the rule's earlier account isn't held back" {
  run([Plan { ..loan, account: "other", is_answered: each(true, false) }], "15 16:31:00")
  run([loan, rest])
  expect BankApi.received.map(call => call.transfer.amount) == [500, 4000]
}

test "a fixed sweep that's found not executed is held back as owed, and only on its own date" {
  begin([no_answer])
  BankApi.stated_balance = 5000
  plans = [Plan { ..loan, last_date: monday }, Plan { ..rest, lead: 10 }]
  run(plans, "15 16:40:00")
  find("loan", 1, never_arrived)

  // "loan" has 6 retries before 16:50, and 2 after it.
  refusal = Outcome.failed("refused")
  BankApi.answers.extend(List.filled(6, refusal) + [:accepted("ok"), refusal, refusal])
  run(plans, "15 17:00:00")
  expect report(plans) is [
    Sweep { status: :missed(_), .. },
    Sweep { status: :swept(Transfer { amount: 3500, .. }, _), .. },
  ]

  BankApi.stated_balance = 1500
  run(plans, "16 17:00:00")
  expect sent().filter(line => line.contains("rest"))
    == ["15 16:50:00 rest 3500", "16 16:50:00 rest 500"]
}

test "a fixed sweep that's found executed is no longer held back" {
  begin([no_answer])
  BankApi.stated_balance = 5000
  plans = [loan, Plan { ..rest, lead: 10 }]
  run(plans, "15 16:40:00")
  find("loan", 1, :executed("REF1"))
  BankApi.stated_balance = 4500
  run(plans, "15 17:00:00")
  expect sent() == ["15 16:30:00 loan 500", "15 16:50:00 rest 3500"]
}

test "fixed sweeps may add up to more than an Int holds" {
  huge = Plan { ..loan, fixed: Int.max_value(), refusals: 99 }
  run([huge, Plan { ..huge, name: "tax" }, rest])
  expect executed() == []
}

test "a retry that's due just as a shorter lead begins goes first" {
  sim.set_max_delay(0ms)
  at("15 16:57:25")
  run([Plan { name: "short", lead: 2 }, Plan { name: "long", lead: 3, refusals: 3 }])
  expect executed() == ["15 16:58:00 long 4000"]
}

// Two schedulers with the same rules. They end on Monday, since the clock may jump a day.
fn run_rivals() {
  plans = [loan, rest].map(plan => Plan { ..plan, last_date: monday })
  _ = tasks.all(() => run_and_report(plans), () => run_and_report(plans))
}

test "whatever fails, schedulers that share a journal leave room for a fixed sweep" {
  BankApi.answers = [busy]
  at("15 16:59:30")
  simulate(() => sim.with_crashes(() => run_rivals() catch _ {}))
  expect BankApi.received.all(call => call.transfer.rule == "loan" or call.transfer.amount <= 3500)
}

// The rest compares drawn rules with a plain model. It counts seconds from 16:57, when the longest
// lead begins, and keeps the accounts' books itself.

type Hundreds = Int where 1 <= it <= 8
type Lead = Int where 1 <= it <= 3
type Refusals = Int where 0 <= it <= 6
type Second = Int where 0 <= it < 180
type Oddity = has_ended | other_account | other_currency | no_answer

data DrawnRule { fixed: Hundreds?, lead: Lead, refusals: Refusals, oddity: Oddity? }

fn DrawnRule.plan(self, take name: Text) -> Plan {
  Plan {
    name,
    fixed: @fixed.map(hundreds => 100 * hundreds),
    lead: @lead,
    account: if @oddity is some(:other_account) { "other" } else { "main" },
    currency: if @oddity is some(:other_currency) { "EUR" } else { "GBP" },
    last_date: if @oddity is some(:has_ended) { friday } else { monday },
    refusals: @refusals,
    is_answered: @oddity is not some(:no_answer),
  }
}

type Stage = trying | paid(Int) | unanswered(Int) | nothing_left

data ModelSweep { plan: Plan, next_second: Int, wait: Int = 5, sent: Int = 0, stage: Stage }

// `sweeps` are those that are due, in their turns. Returns none if there's nothing to sweep, and 0
// or less if the attempt fails.
fn expected_amount(sweeps: [ModelSweep], turn: Size, opening_balance: Int) -> Int? {
  plan = sweeps[turn].plan
  if plan.fixed is some(fixed) { return fixed }

  var above_reserve = opening_balance - 1000, held_back = List<(Int, Text)>()
  for place, other in sweeps {
    if other.plan.account != plan.account { continue }
    match other.stage {
      :paid(amount) => above_reserve -= amount
      :unanswered(amount) => held_back.push((amount, other.plan.currency))
      :trying | :nothing_left => {
        if place < turn and other.plan.fixed is some(fixed) {
          held_back.push((fixed, other.plan.currency))
        }
      }
    }
  }

  if above_reserve <= 0 { return none }
  if held_back.any(held => held.1 != plan.currency) { return 0 }
  above_reserve - held_back.sum(held => held.0)
}

// Returns the second, the rule and the amount of each submission.
fn expected_calls(plans: [Plan], opening_balance: Int, start: Second) -> List<(Int, Text, Int)> {
  var sweeps = plans
    .filter(plan => plan.last_date == monday)
    .sorted_by(plan => -plan.lead)
    .map(plan => ModelSweep { plan, next_second: max(start, 180 - 60 * plan.lead), stage: :trying })

  var calls = List<(Int, Text, Int)>()
  for second in start..180 {
    for turn in 0..sweeps.size {
      if sweeps[turn].stage != :trying or sweeps[turn].next_second != second { continue }
      answer = expected_amount(sweeps, turn, opening_balance)
      edit sweep = sweeps[turn]
      sweep.next_second += sweep.wait
      sweep.wait *= 2
      amount = answer else {
        sweep.stage = :nothing_left
        continue
      }

      if amount <= 0 { continue }
      calls.push((second, sweep.plan.name, amount))
      sweep.sent += 1
      if sweep.sent > sweep.plan.refusals {
        sweep.stage = if sweep.plan.is_answered { :paid(amount) } else { :unanswered(amount) }
      }
    }
  }

  calls.sorted()
}

test "each submission agrees with a plain model, whatever the rules and refusals" (
  rules: [DrawnRule; 4],
  above_reserve: Hundreds,
  start: Second,
) {
  sim.set_max_delay(0ms)
  plans = List.filled_by(rules.size, index => rules[index].plan("rule {index}"))
  BankApi.opening_balance = 1000 + 200 * above_reserve
  first_second = march("15 16:57:00")
  _ = tasks.sleep(first_second + 1s * start - Clock.now())
  run(plans)

  calls = BankApi.received.map(call => {
    ((call.at - first_second).seconds(), call.transfer.rule, Int(call.transfer.amount))
  })

  expect calls.sorted() == expected_calls(plans, BankApi.opening_balance, start)
}

// This one looks only at the harm, so it holds however the amounts are worked out.
test "an account whose surplus goes last ends the day with its reserve" (
  rules: [DrawnRule; 3],
  refusals: Refusals,
) {
  plans = List.filled_by(rules.size, index => {
    Plan { ..rules[index].plan("rule {index}"), lead: 1, fixed: 100 * (rules[index].fixed else 1) }
  })

  run(plans + [Plan { ..rest, lead: 1, refusals }])

  // The bank goes on to execute each transfer that it didn't refuse.
  var balance = 5000
  for plan in plans.filter(plan => plan.account == "main") + [Plan { ..rest, refusals }] {
    calls = BankApi.received.filter(call => call.transfer.rule == plan.name)
    if calls.get(plan.refusals) is some(call) { balance -= call.transfer.amount }
  }

  expect balance >= 1000
}
