// Schedulers from before and after a rename share a journal, as during a deploy, while staff chase
// their sweeps. The rules are checked against what the bank saw.

import sim
import sweeps { Account, FakeJournal, Journal, Rule, Scheduler, Verdict, with_scheduler }
import tasks
import ../helpers { date, london, sample_rule, utc, wait_until }
import ./fake_bank { BankApi, FakeBank, ask_balance, busy, no_answer, send }

with Journal = FakeJournal {}, BankApi = FakeBank { answers: [busy, no_answer, no_answer] }

// The two rules pay different accounts, which is how the bank tells their transfers apart.
fn set_up(edit scheduler: Scheduler, is_renamed: Bool) {
  scheduler.put_bank(london())
  for name in ["loan", "rest"] {
    scheduler.put_rule(Rule {
      ..sample_rule(if is_renamed { "new {name}" } else { name }, send),
      former_names: if is_renamed { [name] } else { [] },
      from: Account { bank: "London", number: "main" },
      to: Account { bank: "Head office", number: name },
      amount: if name == "loan" { :fixed(500) } else { :surplus(1000, ask_balance) },
      minutes_before_cutoff: 2,
      last_date: date("2027-03-01"),
    })
  }
}

fn executed_to(account: Account) -> Int {
  BankApi.executed.count(call => call.transfer.to == account)
}

// Records the truth about each sweep, under the name that this scheduler lists.
fn chase(scheduler: Scheduler) {
  today = date("2027-03-01")
  for sweep in scheduler.unconfirmed(today, today) catch _ { [] } {
    was_executed = executed_to(sweep.transfer.to) > 0
    verdict: Verdict = if was_executed { :executed("ok") } else { :not_executed("lost") }
    scheduler.record_finding(sweep.rule, today, sweep.attempt, "desk", verdict) catch e {
      expect e is :journal_fault(_) | :already_found(_) | :not_unconfirmed
    }
  }
}

type Role = runs_old | runs_new | chases_new | chases_with_no_rules

fn play(role: Role) {
  cutoff = utc("2027-03-01 17:00:00")
  with_scheduler(scheduler => {
    if role != :chases_with_no_rules { set_up(edit scheduler, role != :runs_old) }
    if role is :runs_old | :runs_new { return scheduler.run_until(cutoff) }
    while Clock.now() < cutoff {
      _ = tasks.sleep(20s)
      chase(scheduler)
    }
  })
}

fn play_all() { _ = tasks.map(Role.all, role => play(role)) }

test "schedulers from before and after a rename make each sweep and each retry once" {
  wait_until("2027-03-01 16:58:00")
  simulate(only: [], play_all)
  expect BankApi.received.size == 5 and Journal.findings.size == 2

  // A rival's 500 that's still under way is held back, even if the balance already shows it.
  expect BankApi.executed.map(call => Int(call.transfer.amount)).sorted() is [500, 3500 | 3000]
}

test "whatever fails, they repeat no sweep, leave the reserve, and report the truth" {
  set_time_limit(120s)
  wait_until("2027-03-01 16:58:00")

  // A request that reaches the bank after it said that nothing had come makes that finding untrue.
  simulate(except: [:late_request], () => sim.with_crashes(() => play_all() catch e {
    panic("{e}")
  }))

  expect BankApi.executed.sum(call => call.transfer.amount) <= 4000

  // Once nothing is under way, one more round settles all that's left.
  _ = tasks.sleep(7m)
  with_scheduler(scheduler => {
    set_up(edit scheduler, true)
    chase(scheduler)
    sweeps = scheduler.report(date("2027-03-01"))
    expect sweeps.map(sweep => sweep.rule) == ["new loan", "new rest"]
    for sweep in sweeps {
      rule = scheduler.rule(sweep.rule) else panic("it was put")
      expect sweep.status is :swept(..) | :missed(_) | :nothing_to_sweep
      expect executed_to(rule.to) == if sweep.status is :swept(..) { 1 } else { 0 }
    }
  })
}
