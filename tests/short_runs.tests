// A program calls `run_until` in a loop. Each call starts again from an account's first rule.

import sweeps { Account, AmountRule, FakeJournal, Journal, Rule, with_scheduler }
import ../helpers { london, sample_rule, utc, wait_until }
import ./fake_bank { BankApi, FakeBank, ask_balance, send }
import ./faulty_journal { FaultyJournal }

with Journal = FakeJournal {}, BankApi = FakeBank {}

// Runs this many fixed rules of one account until they've all been swept, or the cutoff has passed.
// A surplus rule needs whole dates, which never come, so it uses up time and makes no attempt.
fn run_in_a_loop(
  rule_count: Size,
  read_time: Duration,
  run_length: Duration,
  has_surplus_first: Bool = false,
) {
  wait_until("2027-03-01 16:30:00")
  with Journal = FaultyJournal { sweep_read_time: read_time, date_read_time: forever } {
    with_scheduler(scheduler => {
      scheduler.put_bank(london())
      from = Account { bank: "London", number: "main" }
      if has_surplus_first {
        amount = AmountRule.surplus(1000, ask_balance)
        scheduler.put_rule(Rule { ..sample_rule("surplus", send), from, amount })
      }

      for number in 0..rule_count {
        scheduler.put_rule(Rule { ..sample_rule("{number}", send), from })
      }

      while BankApi.executed.size < rule_count and Clock.now() < utc("2027-03-01 17:00:00") {
        scheduler.run_until(Clock.now() + run_length)
      }
    })
  }
}

test "runs of a second reach the last of an account's hundred rules" {
  run_in_a_loop(100, 20ms, 1s)
  expect BankApi.executed.size == 100
}

type RuleCount = Int where 1 <= it <= 12
type Milliseconds = Int where 1 <= it <= 2000

test "however short the runs are, each sweep is executed once and in order" (
  rule_count: RuleCount,
  read_time: Milliseconds,
  run_length: Milliseconds,
  has_surplus_first: Bool,
) {
  run_in_a_loop(rule_count, 1ms * read_time, 1ms * run_length, has_surplus_first)
  expect BankApi.executed.map(call => call.transfer.rule)
    == List.filled_by(rule_count, number => "{number}")
}
