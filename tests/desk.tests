// The setting that most tests share. It's Monday 2027-03-15 in London, where the cutoff is
// 17:00. "loan" is a fixed 500, and "rest" is a surplus that keeps 1000 in the same account.

import clock { FakeClock }
import sim
import sweeps {
  Account, Outcome, Record, Rule, Scheduler, State, Sweep, Transfer, Unconfirmed, Verdict,
  with_scheduler,
}
import time { Date }
import ../helpers { london, sample_rule, utc, wait_until }
import ./fake_bank { BankApi, FakeBank, ask_balance, busy, no_answer, send }

// This only lets the functions below reach the fields of the FakeBank that their test provides.
with BankApi = FakeBank {}

pub const friday = Date { year: 2027, month: 3, day: 12 }
pub const monday = Date { year: 2027, month: 3, day: 15 }
pub const tuesday = Date { year: 2027, month: 3, day: 16 }
pub const ref1 = Verdict.executed("REF1")
pub const never_arrived = Verdict.not_executed("never arrived")

// A rule with no fixed amount sweeps the surplus over 1000.
pub data Plan {
  name: Text,
  former_names: List<Text> = [],
  fixed: Int? = none,
  lead: Int = 30,
  account: Text = "main",
  currency: Text = "GBP",
  last_date: Date? = none,
  refusals: Int = 0,         // The bank refuses this many of the rule's transfers.
  is_answered: Bool = true,  // once the refusals are over
}

pub const loan = Plan { name: "loan", fixed: 500 }
pub const term_loan = Plan { ..loan, name: "term loan", former_names: ["loan"] }
pub const senior_loan = Plan { ..loan, name: "senior loan", former_names: ["term loan"] }
pub const rest = Plan { name: "rest" }

// "loan" as staff renamed it before a rule could give its former names.
pub const bare_term_loan = Plan { ..loan, name: "term loan" }

pub fn Plan.rule(self) -> Rule {
  plan = copy self
  Rule {
    ..sample_rule(@name, transfer => submit(plan, transfer)),
    former_names: @former_names,
    from: Account { bank: "London", number: @account },
    currency: @currency,
    amount: if @fixed is some(fixed) { :fixed(fixed) } else { :surplus(1000, ask_balance) },
    minutes_before_cutoff: @lead,
    last_date: @last_date,
  }
}

// The fake bank answers at once, so no other rule's transfer comes between these lines.
fn submit(plan: Plan, transfer: Transfer) -> Outcome {
  if plan.refusals > 0
      and BankApi.received.count(call => call.transfer.rule == plan.name) < plan.refusals {
    BankApi.answers = [busy]
  } else if not plan.is_answered {
    BankApi.answers = [no_answer]
  }

  send(transfer)
}

// A record of one of Monday's sweeps, from the time that their rules start.
pub fn record_of(rule: Str, attempt: Int, take state: State) -> Record {
  Record { rule, date: monday, attempt, at: march("15 16:30:00"), state }
}

// A time is a day of March and a time of day, such as "15 16:30:00".
pub fn march(time: Str) -> Moment { utc("2027-03-{time}") }
pub fn at(time: Str) { wait_until("2027-03-{time}") }

// Unlike the default clock, it's exactly on the second, so rules can tie.
pub fn monday_afternoon() -> FakeClock { FakeClock { ms: march("15 16:00:00").ms() } }

// Goes to Monday afternoon, with every task on time. The bank's first answers will be these.
pub fn begin(answers: [Outcome]) {
  sim.set_max_delay(0ms)
  BankApi.answers.extend(answers)
  at("15 16:00:00")
}

// Each of the rest stands for a new process.

pub fn with_plans<R: Owned, E>(plans: [Plan], work: scope fn(edit Scheduler) -> R fails E) -> R {
  with_scheduler(scheduler => {
    scheduler.put_bank(london())
    for plan in plans { scheduler.put_rule(plan.rule()) }
    work(edit scheduler)
  })
}

pub fn run(plans: [Plan], end: Str = "15 17:00:00") {
  with_plans(plans, scheduler => scheduler.run_until(march(end)))
}

pub fn report(plans: [Plan] = [], date: Date = monday) -> List<Sweep> {
  with_plans(plans, scheduler => scheduler.report(date))
}

pub fn run_and_report(plans: [Plan], end: Str = "15 17:00:00") -> List<Sweep> {
  with_plans(plans, scheduler => {
    scheduler.run_until(march(end))
    scheduler.report(monday)
  })
}

pub fn to_chase(first: Date, last: Date) -> List<Unconfirmed> {
  with_scheduler(scheduler => scheduler.unconfirmed(first, last))
}

// Records a finding about one of Monday's attempts, from a scheduler with no banks or rules.
pub fn find(rule: Str, attempt: Int, verdict: Verdict, name: Str = "desk 1") {
  with_scheduler(scheduler => scheduler.record_finding(rule, monday, attempt, name, verdict))
}

// The next two are like those, from a scheduler that has these rules.

pub fn chased_by(plans: [Plan]) -> List<Unconfirmed> {
  with_plans(plans, scheduler => scheduler.unconfirmed(monday, monday))
}

pub fn find_as(plans: [Plan], rule: Str, attempt: Int, verdict: Verdict) {
  with_plans(plans, scheduler => scheduler.record_finding(rule, monday, attempt, "desk 1", verdict))
}
