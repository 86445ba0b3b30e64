// Checks the rules against what the bank saw, whatever is lost, delayed, canceled or restarted.

import sim
import sweeps { FakeJournal, Journal, Outcome, Rule, Scheduler, Transfer, Verdict, with_scheduler }
import tasks
import ../helpers { date, london, sample_rule, utc, wait_until }
import ./desk { Plan, at, run_and_report }
import ./fake_bank { BankApi, FakeBank, ask_balance, busy, no_answer, send }
import ./faulty_journal { FaultyJournal }

with Journal = FakeJournal {}, BankApi = FakeBank { answers: [busy, busy] }

fn set_up(edit scheduler: Scheduler) {
  scheduler.put_bank(london())
  scheduler.put_rule(Rule { ..sample_rule("fixed", send), minutes_before_cutoff: 1 })
  scheduler.put_rule(Rule {
    ..sample_rule("surplus", send),
    amount: :surplus(1000, ask_balance),
    minutes_before_cutoff: 2,
  })
}

fn run_past_cutoff() {
  with_scheduler(scheduler => {
    set_up(edit scheduler)
    scheduler.run_until(utc("2027-03-01 17:02:00"))
  })
}

fn expect_a_true_report() {
  wait_until("2027-03-01 17:30:00")
  sweeps = with_scheduler(scheduler => {
    set_up(edit scheduler)
    scheduler.report(date("2027-03-01"))
  })

  expect sweeps.size == 2
  for sweep in sweeps {
    executed = BankApi.executed.map(call => call.transfer).filter(sent => sent.rule == sweep.rule)
    match sweep.status {
      :swept(transfer, _) => expect executed == [transfer]
      :unconfirmed(transfer, _) => expect executed == [] or executed == [transfer]
      :missed(_) | :nothing_to_sweep => expect executed == []
      :pending | :under_way(_) => panic("the cutoff passed long ago")
    }
  }
}

test "whatever fails, no sweep is executed twice, and the report is true" {
  wait_until("2027-03-01 16:57:00")
  simulate(() => sim.with_crashes(() => run_past_cutoff() catch e { panic("{e}") }))
  expect_a_true_report()
}

test "three schedulers that share a journal execute each sweep once" {
  wait_until("2027-03-01 16:57:00")
  simulate(only: [], () => tasks.each_index(3, _ => run_past_cutoff()))
  expect BankApi.executed.map(call => call.transfer.rule).sorted() == ["fixed", "surplus"]
  expect_a_true_report()
}

// Stands for staff who tell the truth. Every 20 s they ask the bank about what there is to chase,
// and then record all that they've ever been told, however old it is.
fn chase_until(end: Moment) {
  today = date("2027-03-01")
  var replies = List<(Text, Int, Verdict)>()
  with_scheduler(scheduler => {
    while Clock.now() < end {
      for sweep in scheduler.unconfirmed(today, today) catch _ { [] } {
        rule = sweep.transfer.rule
        was_executed = BankApi.executed.any(call => call.transfer.rule == rule)
        verdict: Verdict = if was_executed { :executed("ok") } else { :not_executed("lost") }
        replies.push_unique((rule, sweep.attempt, verdict))
      }

      _ = tasks.sleep(20s)
      for (rule, attempt, verdict) in replies {
        scheduler.record_finding(rule, today, attempt, "desk", verdict) catch e {
          expect e is :journal_fault(_) | :already_found(_) | :not_unconfirmed
        }
      }
    }
  })
}

// The time is checked here and not at the bank, since the clock may jump while a call is on its
// way.
fn send_before_cutoff(transfer: Transfer) -> Outcome {
  expect Clock.now() < london().cutoff_on(transfer.date)
  send(transfer)
}

// Both rules draw on one account, and start in time for a crashed attempt to be found and retried.
// They end on Monday, since a clock that jumps a day would rightly bring Tuesday's sweeps too.
fn run_shared_account() {
  with_scheduler(scheduler => {
    scheduler.put_bank(london())
    fixed = Rule {
      ..sample_rule("fixed", send_before_cutoff),
      minutes_before_cutoff: 8,
      last_date: date("2027-03-01"),
    }

    scheduler.put_rule(fixed)
    scheduler.put_rule(Rule { ..fixed, name: "surplus", amount: :surplus(1000, ask_balance) })
    scheduler.run_until(utc("2027-03-01 17:02:00"))
  })
}

fn run_rivals_and_staff() {
  tasks.each_index(4, role => {
    if role < 2 { run_shared_account() } else { chase_until(utc("2027-03-01 17:02:00")) }
  })
}

test "whatever fails, true findings repeat no sweep, make none late, and leave the reserve" {
  set_time_limit(120s)
  BankApi.answers = [no_answer, no_answer, no_answer]
  wait_until("2027-03-01 16:52:00")

  // A request that reaches the bank after it said that nothing had come makes that finding untrue.
  simulate(except: [:late_request], () => sim.with_crashes(() => run_rivals_and_staff() catch e {
    panic("{e}")
  }))

  expect Set.of(BankApi.executed.map(call => call.transfer.rule)).size == BankApi.executed.size
  expect BankApi.executed.sum(call => call.transfer.amount) <= 4000

  // Once nothing is under way, one more round settles all that's left.
  _ = tasks.sleep(6m)
  chase_until(Clock.now() + 1s)
  expect with_scheduler(scheduler => scheduler.unconfirmed(date("2027-03-01"), date("2027-03-01")))
    == []
  expect_a_true_report()
}

test "rival schedulers make each retry once, when several staff record its finding" {
  BankApi.answers = [no_answer, no_answer, no_answer]
  wait_until("2027-03-01 16:52:00")
  simulate(only: [], run_rivals_and_staff)
  expect BankApi.received.size == 5 and Journal.findings.size == 3
  expect BankApi.executed.map(call => Int(call.transfer.amount)).sorted() == [500, 3500]
}

// What the account holds if the bank executes all that it didn't refuse.
fn lowest_balance(refusals: Size) -> Int {
  5000 - BankApi.received[min(refusals, BankApi.received.size)..].sum(call => call.transfer.amount)
}

fn run_rival_surpluses() {
  (first, second) = (Plan { name: "first" }, Plan { name: "second" })
  _ = tasks.all(() => run_and_report([first, second]), () => run_and_report([second, first]))
}

test "schedulers that start on different rules at once sweep the surplus once" {
  BankApi.answers = []
  at("15 16:58:00")
  simulate(only: [], run_rival_surpluses)
  expect lowest_balance(0) == 1000
}

test "whatever fails, schedulers that share a journal leave the reserve" {
  BankApi.answers = [busy]
  at("15 16:59:30")
  simulate(() => sim.with_crashes(() => run_rival_surpluses() catch _ {}))
  expect lowest_balance(1) >= 1000
}

test "a run that's canceled at any point can be taken up again" {
  wait_until("2027-03-01 16:58:00")
  simulate(only: [], () => {
    tasks.limit_waits(1ms * Sim.below(40), run_past_cutoff) catch _ {}
    run_past_cutoff()
  })

  expect Journal.records.all(record => record.state is not :submitting(_))
  expect_a_true_report()
}

// The cutoff can pass between the decision and the submission.
test "a slow journal never makes a submission late" {
  sim.set_max_delay(0ms)
  BankApi.answers = []
  delay = each(9999ms, 10s, 20s)
  wait_until("2027-03-01 16:59:50")
  with Journal = FaultyJournal { add_time: delay } { run_past_cutoff() }

  expect BankApi.received.size == if delay < 10s { 2 } else { 0 }
  expect_a_true_report()
}

test "an attempt's 5 minutes to start don't include its wait for a turn to write" {
  BankApi.answers = []
  with Journal = FaultyJournal { add_time: 25s } {
    with_scheduler(scheduler => {
      scheduler.put_bank(london())
      for number in 0..250 { scheduler.put_rule(sample_rule("rule {number}", send)) }
      scheduler.run_until(utc("2027-03-01 16:30:01"))
    })
  }

  expect Clock.now() > utc("2027-03-01 16:36:00") and BankApi.executed.size == 250
}

// Refuses a write if 40 are under way, as a journal does when it runs out of open files.
type CrampedJournal {}

shared port Writes = WriteCount { enter, leave }

type WriteCount { under_way: Int = 0 }

fn WriteCount.enter(edit self) -> Bool {
  @under_way += 1
  @under_way <= 40
}

fn WriteCount.leave(edit self) { @under_way -= 1 }

fn has_room() -> Bool {
  is_allowed = Writes.enter()
  _ = tasks.sleep(1s)
  Writes.leave()
  is_allowed
}

CrampedJournal is Journal {
  forward read_sweep, read_date, add_finding

  fn add(self, record: sweeps.Record) -> Journal.add {
    if has_room() and Journal.add(record) is :added { :added } else { :down("no room") }
  }

  fn update(self, record: sweeps.Record) -> Journal.update {
    if has_room() and Journal.update(record) is :updated { :updated } else { :down("no room") }
  }
}

test "rules that fall due together don't overwhelm the journal" {
  BankApi.answers = []
  wait_until("2027-03-01 16:59:30")
  with Writes = WriteCount {}, Journal = CrampedJournal {} {
    with_scheduler(scheduler => {
      scheduler.put_bank(london())
      for number in 0..300 { scheduler.put_rule(sample_rule("rule {number}", send)) }
      scheduler.run_until(utc("2027-03-01 17:00:00"))
      expect scheduler.report(date("2027-03-01")).count(sweep => sweep.status is :swept(..)) == 300
    })
  }
}
