// A sweep that has only failed stays in its date's report, whatever becomes of its rule.

import sweeps { FakeJournal, Journal, Rule, Sweep, with_scheduler }
import time { Date }
import ../helpers { date, london, sample_rule, utc, wait_until }

with Journal = FakeJournal {}

const monday = Date { year: 2027, month: 3, day: 15 }

fn loan() -> Rule {
  Rule { ..sample_rule("loan", _ => :failed("account closed")), first_date: date("2027-03-08") }
}

// Stands for a process that has only "loan", and runs on Monday until `end`.
fn run_loan_until(end: Str) {
  wait_until("2027-03-15 16:00:00")
  with_scheduler(scheduler => {
    scheduler.put_bank(london())
    scheduler.put_rule(loan())
    scheduler.run_until(utc("2027-03-15 {end}"))
  })
}

type Retirement = ended | postponed | dropped

test "a miss stays in the report when its rule is retired, until the date is made a holiday" {
  run_loan_until("17:00:00")
  with_scheduler(scheduler => {
    scheduler.put_bank(london())
    match each(Retirement.all) {
      :ended => scheduler.put_rule(Rule { ..loan(), last_date: date("2027-03-12") })
      :postponed => scheduler.put_rule(Rule { ..loan(), first_date: date("2027-03-16") })
      :dropped => {}
    }

    expect scheduler.report(monday)
      == [Sweep { rule: "loan", attempts: 11, status: :missed("account closed") }]

    scheduler.put_bank(london([monday]))
    expect scheduler.report(monday) == []
  })
}
