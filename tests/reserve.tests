// A sweep of a surplus never takes the balance that was to be kept, even if the bank goes on to
// execute every transfer that it didn't answer.

import sim
import sweeps { Account, FakeJournal, Journal, JournalUnreadable, Rule, Status, with_scheduler }
import tasks
import time { Date }
import ../helpers { date, london, sample_rule, utc, wait_until }
import ./fake_bank { BankApi, FakeBank, ask_balance, busy, no_answer, send }
import ./faulty_journal { FaultyJournal }

with Journal = FakeJournal {}, BankApi = FakeBank {}

// A rule with no fixed amount sweeps the surplus over 1000.
data Plan { name: Text, fixed: Int? = none, currency: Text = "GBP", account: Text = "main" }

const first = Plan { name: "first" }
const second = Plan { name: "second" }

// Stands for a process that runs until `end`, and then reports on Monday.
fn run(plans: [Plan], end: Str = "2027-03-01 17:00:00") -> List<Status> {
  with_scheduler(scheduler => {
    scheduler.put_bank(london())
    for plan in plans {
      scheduler.put_rule(Rule {
        ..sample_rule(plan.name, send),
        from: Account { bank: "London", number: plan.account },
        currency: plan.currency,
        amount: if plan.fixed is some(fixed) { :fixed(fixed) } else { :surplus(1000, ask_balance) },
      })
    }

    scheduler.run_until(utc(end))
    scheduler.report(date("2027-03-01")).map(sweep => sweep.status)
  })
}

fn sent() -> List<Text> {
  BankApi.received.map(call => "{call.transfer.rule} {call.transfer.amount}")
}

test "a surplus that an unconfirmed transfer may yet take isn't swept again" {
  BankApi.answers = [no_answer]
  if each(false, true) { _ = run([first, second], "2027-03-01 16:30:01") }
  expect run([first, second])
    is [:unconfirmed(..), :missed(some("an unconfirmed transfer may take the surplus"))]
  expect sent() == ["first 4000"]
}

test "what's above both the reserve and the unconfirmed transfers is still swept" {
  BankApi.answers = [no_answer, no_answer]
  _ = run([Plan { name: "rent", fixed: 500 }, Plan { name: "tax", fixed: 700 }, second])
  expect sent() == ["rent 500", "tax 700", "second 2800"]
}

test "a transfer that was refused holds nothing back" {
  BankApi.answers = [busy]
  _ = run([first, second])
  expect sent() == ["first 4000", "second 4000"]
  expect BankApi.executed.size == 1
}

test "a transfer whose outcome couldn't be recorded is held back too" {
  BankApi.answers = [no_answer]
  for _ in 0..6 { Journal.update.answer_next(:down("offline")) }
  _ = run([first, second])
  expect Journal.records[0].state is :submitting(_)
  expect sent() == ["first 4000"]
}

test "a fixed amount isn't held back" {
  BankApi.answers = [no_answer]
  _ = run([first, Plan { name: "rent", fixed: 500 }])
  expect sent() == ["first 4000", "rent 500"]
}

test "no surplus is swept while a transfer in another currency is unconfirmed" {
  BankApi.answers = [no_answer]
  _ = run([Plan { name: "euros", fixed: 1, currency: "EUR" }, second])
  expect sent() == ["euros 1"]
}

test "a transfer in the rule's own currency holds back only its amount" {
  BankApi.answers = [no_answer]
  _ = run([Plan { name: "euros", fixed: 1, currency: "EUR" }, Plan { ..second, currency: "EUR" }])
  expect sent() == ["euros 1", "second 3999"]
}

test "unconfirmed transfers may add up to more than an Int holds" {
  BankApi.answers = [no_answer, no_answer]
  most = Int.max_value()
  _ = run([Plan { name: "a", fixed: most }, Plan { name: "b", fixed: most }, second])
  expect sent() == ["a {most}", "b {most}"]
}

test "an unconfirmed transfer is held back for only 7 days after its own date" {
  BankApi.answers = [no_answer]
  _ = run([first, second], "2027-03-10 00:00:00")
  expect BankApi.executed.map(call => (call.transfer.date, call.transfer.amount))
    == [(date("2027-03-09"), 4000)]
}

test "no surplus is swept until the account's other records can be read" {
  sim.set_max_delay(0ms)
  BankApi.answers = [no_answer]
  _ = run([first], "2027-03-01 16:31:00")

  // The first read is of the rule's own records.
  Journal.read_sweep.answer_next(:records([], []))
  Journal.read_sweep.answer_next(each(:down("offline"), :timed_out))
  _ = run([second, first])
  expect sent() == ["first 4000"]
}

test "an unconfirmed transfer stays with its account, even if its rule is dropped or moved" {
  BankApi.answers = [no_answer]
  is_outcome_lost = each(false, true)
  if is_outcome_lost {
    for _ in 0..6 { Journal.update.answer_next(:down("offline")) }
  }

  _ = run([first], "2027-03-01 16:31:00")
  moved = Plan { ..first, account: "other" }
  others = if each(false, true) { [moved] } else { List<Plan>() }
  _ = run(others + [second, Plan { name: "third", account: "other" }])
  expect sent() == ["first 4000", "third 4000"]
}

test "only fixed amounts are swept until the date's records can be read" {
  sim.set_max_delay(0ms)
  BankApi.answers = [no_answer]
  _ = run([Plan { name: "dropped", fixed: 500 }], "2027-03-01 16:31:00")
  Journal.read_date.answer_next(each(:down("offline"), :timed_out))
  _ = run([second, Plan { name: "rent", fixed: 700 }])
  expect sent() == ["dropped 500", "rent 700", "second 2800"]
}

test "a read of the date's records that hangs doesn't cost the account its fixed sweeps" {
  with Journal = FaultyJournal { date_read_time: 1h } {
    expect run([second, Plan { name: "rent", fixed: 700 }]) is [:swept(..), :missed(none)]
  }
}

test "a run reads each date's records once a day, however many accounts it has" {
  plans = List.filled_by(50, number => Plan { name: "rule {number}", account: "{number}" })
  _ = run(plans, "2027-03-03 00:00:00")
  expect BankApi.executed.size == 50

  // The last read is the report's.
  expect Journal.read_date.calls.map(call => call.args.date.day) == [
    1, 28, 27, 26, 25, 24, 23, 22,
    2, 1, 28, 27, 26, 25, 24, 23,
    1,
  ]
}

// Returns how often the date is read, apart from the report, by a run that ends at `end`.
fn reads_of_damaged_date(accounts: Size, delay: Duration, end: Str) -> Int {
  plans = List.filled_by(accounts, number => Plan { name: "rule {number}", account: "{number}" })
  with Journal = FaultyJournal { date_read_time: delay, damaged_date: date("2027-03-01") } {
    expect run(plans, end) fails JournalUnreadable { .. }
  }

  Journal.read_date.calls.size - 1
}

test "accounts that fall due together share a read of the date that fails" {
  expect reads_of_damaged_date(50, 100ms, "2027-03-01 16:30:01") == 1
}

type AccountCount = Int where 1 <= it <= 40
type Milliseconds = Int where 0 <= it <= 3000

test "the cost of a date that can't be read doesn't grow with the number of accounts" (
  accounts: AccountCount,
  read_time: Milliseconds,
) {
  wait_until("2027-03-01 16:30:00")

  // Tries are 5 s apart, so 12 s has room for three, and only the last may finish late.
  expect 1 <= reads_of_damaged_date(accounts, 1ms * read_time, "2027-03-01 16:30:12") <= 3

  // The report reads the date once more.
  expect Clock.now() < utc("2027-03-01 16:30:13") + 2ms * read_time
}

// What the account holds if the bank executes all that it didn't refuse.
fn lowest_balance(refusals: Size) -> Int {
  5000 - BankApi.received[min(refusals, BankApi.received.size)..].sum(call => call.transfer.amount)
}

test "schedulers that start on different rules at once sweep the surplus once" {
  wait_until("2027-03-01 16:58:00")
  simulate(only: [], () => _ = tasks.all(() => run([first, second]), () => run([second, first])))
  expect lowest_balance(0) == 1000
}

test "whatever fails, schedulers that share a journal leave the reserve" {
  BankApi.answers = [busy]
  wait_until("2027-03-01 16:59:30")
  simulate(() => sim.with_crashes(() => {
    _ = tasks.all(() => run([first, second]), () => run([second, first])) catch _ { return }
  }))

  expect lowest_balance(1) >= 1000
}
