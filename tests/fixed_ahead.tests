// A surplus leaves enough for the reserve, and for every fixed sweep that's ahead of it that day.

import sim
import sweeps { Account, FakeJournal, Journal, Outcome, Rule, Sweep, Transfer, with_scheduler }
import zone
import ../helpers { date, london, sample_rule, utc, wait_until }
import ./fake_bank { BankApi, FakeBank, ask_balance, send }

with Journal = FakeJournal {}, BankApi = FakeBank { opening_balance: 5000 }

// A rule with no fixed amount sweeps the surplus over 1000.
data Plan {
  name: Text,
  fixed: Int? = none,
  lead: Int = 30,
  account: Text = "main",
  currency: Text = "GBP",
  last_date: Text = "2027-03-15",
  refusals: Int = 0,
  is_answered: Bool = true,  // once the refusals are over
}

const loan = Plan { name: "loan", fixed: 500 }
const rest = Plan { name: "rest" }

// The fake bank answers at once, so no other rule's transfer comes between these lines.
fn submit(plan: Plan, transfer: Transfer) -> Outcome {
  earlier = BankApi.received.count(call => call.transfer.rule == plan.name)
  if earlier < plan.refusals {
    BankApi.refusals_left = 1
  } else if not plan.is_answered {
    BankApi.silences_left = 1
  }

  send(transfer)
}

// Stands for a process that runs until `end` on Monday 2027-03-15, and then reports.
fn run(plans: [Plan], end: Str = "17:00:00") -> List<Sweep> {
  wait_until("2027-03-15 16:00:00")
  with_scheduler(scheduler => {
    scheduler.put_bank(london())
    for plan in plans {
      scheduler.put_rule(Rule {
        ..sample_rule(plan.name, transfer => submit(plan, transfer)),
        from: Account { bank: "London", number: plan.account },
        currency: plan.currency,
        amount: if plan.fixed is some(fixed) { :fixed(fixed) } else { :surplus(1000, ask_balance) },
        minutes_before_cutoff: plan.lead,
        last_date: date(plan.last_date),
      })
    }

    scheduler.run_until(utc("2027-03-15 {end}"))
    scheduler.report(date("2027-03-15"))
  })
}

fn executed() -> List<Text> {
  BankApi.executed.map(call => {
    "{zone.format("%T", call.at)} {call.transfer.rule} {call.transfer.amount}"
  })
}

test "a fixed sweep that's refused once doesn't take the account below its reserve" {
  sim.set_max_delay(0ms)
  _ = run([Plan { ..loan, refusals: 1 }, rest])
  expect executed() == ["16:30:00 rest 3500", "16:30:05 loan 500"]
}
