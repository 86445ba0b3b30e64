// A program calls `run_until` in a loop. Each call starts again from an account's first rule.

import sweeps { Account, FakeJournal, Journal, Rule, with_scheduler }
import tasks
import time { Date }
import ../helpers { london, sample_rule, utc, wait_until }
import ./fake_bank { BankApi, FakeBank, send }

with Journal = FakeJournal {}, BankApi = FakeBank {}

// Takes time over each read, as a database across a network does.
type RemoteJournal { delay: Duration }

RemoteJournal is Journal {
  forward read_date, add, update

  fn read_sweep(self, rule: Str, date: Date) -> Journal.read_sweep {
    _ = tasks.sleep(@delay)
    :records(records) = Journal.read_sweep(rule, date) else return :down("no answer")
    :records(records)
  }
}

// Runs this many rules of one account until they've all been swept, or the cutoff has passed.
fn run_in_a_loop(rule_count: Size, read_time: Duration, run_length: Duration) {
  wait_until("2027-03-01 16:30:00")
  with Journal = RemoteJournal { delay: read_time } {
    with_scheduler(scheduler => {
      scheduler.put_bank(london())
      from = Account { bank: "London", number: "main" }
      for number in 0..rule_count {
        scheduler.put_rule(Rule { ..sample_rule("{number}", send), from })
      }

      while BankApi.executed.size < rule_count and Clock.now() < utc("2027-03-01 17:00:00") {
        scheduler.run_until(Clock.now() + run_length)
      }
    })
  }
}

test "runs of a second reach the last of an account's hundred rules" {
  run_in_a_loop(100, 20ms, 1s)
  expect BankApi.executed.size == 100
}
