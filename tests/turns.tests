// An account's rules get their turns in the order that they fell due, however the day is cut into
// runs.

import clock { FakeClock }
import sim
import sweeps { FakeJournal, Journal, Outcome, Record, Rule, Transfer, with_scheduler }
import tasks
import ../helpers { date, london, sample_rule, utc, wait_until }
import ./desk { Plan, at, begin, loan, march, rest, run, with_plans }
import ./fake_bank { BankApi, FakeBank, ask_balance, busy, send, sent }
import ./faulty_journal { FaultyJournal }

with Clock = FakeClock.new(), Journal = FakeJournal {}, BankApi = FakeBank {}

test "rules for one account take turns, in order, so its surplus is swept once" {
  wait_until(each("2027-03-01 16:00:00", "2027-03-01 16:45:00"))
  with_scheduler(scheduler => {
    scheduler.put_bank(london())
    rule = Rule { ..sample_rule("first", send), amount: :surplus(1000, ask_balance) }
    scheduler.put_rule(rule)
    scheduler.put_rule(Rule { ..rule, name: "second" })
    scheduler.put_rule(Rule {
      ..rule,
      name: "early",
      amount: :fixed(500),
      minutes_before_cutoff: 40,
    })

    scheduler.run_until(utc("2027-03-01 18:00:00"))
  })

  expect BankApi.executed.map(call => "{call.transfer.rule} {call.transfer.amount}")
    == ["early 500", "first 3500"]
}

test "an account's rules keep their order after the machine has slept into the next day" {
  wait_until("2027-03-01 16:25:00")
  Clock.jump_after(30s, 24h + 20m)
  with_scheduler(scheduler => {
    scheduler.put_bank(london())
    rule = Rule { ..sample_rule("rent", send), minutes_before_cutoff: 40 }
    scheduler.put_rule(rule)
    scheduler.put_rule(Rule {
      ..rule,
      name: "surplus",
      amount: :surplus(1000, ask_balance),
      minutes_before_cutoff: 30,
    })

    scheduler.run_until(utc("2027-03-02 17:00:00"))
  })

  expect BankApi.executed.map(call => "{call.transfer.rule} {call.transfer.amount}")
    == ["rent 500", "rent 500", "surplus 3000"]
}

type Minutes = Int where 1 <= it <= 30

test "whenever a day is slept through, the longest lead goes first, and then the first added" (
  leads: [Minutes; 4],
  minutes_left_at_sleep: Minutes,
  minutes_left_at_waking: Minutes,
) {
  sim.set_max_delay(0ms)
  wait_until("2027-03-01 16:00:00")

  // The jump comes just before a minute is up, which is when the scheduler next looks.
  Clock.jump_after(
    1h - 1m * minutes_left_at_sleep - 1s,
    24h + 1m * (minutes_left_at_sleep - minutes_left_at_waking),
  )

  with_scheduler(scheduler => {
    scheduler.put_bank(london())
    rule = sample_rule("daily", send)
    for index, lead in leads {
      scheduler.put_rule(Rule { ..rule, name: "{index}", minutes_before_cutoff: lead })
    }

    scheduler.run_until(utc("2027-03-02 17:00:00"))
  })

  on_tuesday = BankApi.executed.filter(call => call.transfer.date == date("2027-03-02"))
  expect on_tuesday.map(call => call.transfer.rule)
    == [0, 1, 2, 3].sorted_by(index => (-leads[index], index)).map(index => "{index}")
}

// A rule whose bank takes this long to refuse it, every time.
data Refused { delay: Duration, lead: Int = 30 }

fn refuse_after(delay: Duration, transfer: Transfer) -> Outcome {
  BankApi.answers = [busy]
  answer = send(transfer)
  _ = tasks.sleep(delay)
  answer
}

// Puts these rules, named by their places, and then `plans`. Runs follow one another until `end`.
fn run_in_a_loop(refused: [Refused], plans: [Plan], length: Duration, end: Str = "15 17:00:00") {
  with_plans([], scheduler => {
    for place, rule in refused {
      delay = rule.delay
      scheduler.put_rule(Rule {
        ..Plan { ..loan, name: "{place}", lead: rule.lead }.rule(),
        submit: transfer => refuse_after(delay, transfer),
      })
    }

    for plan in plans { scheduler.put_rule(plan.rule()) }
    while Clock.now() < march(end) { scheduler.run_until(min(Clock.now() + length, march(end))) }
  })
}

test "a rule behind eight slow refusals is swept before any of them is retried" {
  begin([])
  run_in_a_loop(List.filled(8, Refused { delay: 50s }), [loan], each(1h, 5m, 1m))
  expect sent()[8] == "15 16:36:40 loan 500"
}

test "runs of a minute reach the rule behind a hundred refusals" {
  begin([])
  run_in_a_loop(List.filled(100, Refused { delay: 3s }), [loan], 1m, "15 16:40:00")
  expect sent()[100] == "15 16:35:00 loan 500"
  expect sent()[..100].map(line => copy line[12..]) == List.filled_by(100, place => "{place} 500")
}

test "a retry that fell due earlier goes first, unless that could cost a rule its first attempt" {
  begin([])

  // The crowd's retries follow one another from 16:10, and 11 of them are overdue at 16:30.
  (lead, sent_at) = each((30, "16:39:10"), (2, "16:58:20"))
  crowd = List.filled(12, Refused { delay: 50s, lead: 60 })
  run_in_a_loop(crowd, [Plan { ..loan, lead }], each(1h, 1m))
  expect sent().filter(line => line.contains("loan")) == ["15 {sent_at} loan 500"]
}

type Seconds = Int where 0 <= it <= 59
type Lead = Int where 1 <= it <= 8
type RunLength = Int where 1 <= it <= 400

// Returns when a rule that's always refused is next due, after these attempts by all the rules.
fn due_after(earlier: [Record], place: Size, lead: Int) -> Moment {
  own = earlier.filter(record => record.rule == "{place}")
  last = own.last() else return march("15 17:00:00") - 1m * lead
  last.at + min(5s * 2.pow(own.size - 1), 5m)
}

test "no retry goes ahead of a rule that fell due before it, however long the runs are" (
  rules: [(Seconds, Lead); 5],
  length: RunLength,
) {
  begin([])
  at("15 16:51:00")
  run_in_a_loop(rules.map(((delay, lead)) => Refused { delay: 1s * delay, lead }), [], 1s * length)

  records = Journal.records
  for index, record in records {
    if record.attempt == 1 { continue }

    // Of rules that fall due together, the longest lead goes first, and then the first added.
    first_due = [0, 1, 2, 3, 4].min_by(
      place => (due_after(records[..index], place, rules[place].1), -rules[place].1, place)
    )
    expect record.rule == "{first_due else panic("there are rules")}"
  }
}

type Crowd = Int where 1 <= it <= 20
type Few = Int where 1 <= it <= 4

// This one looks only at the harm. The first attempts alone would all be made in time.
test "however many retries are overdue, each rule gets its first attempt" (
  crowd: Crowd,
  delay: Seconds,
  latecomers: Few,
  lead: Lead,
  length: RunLength,
) {
  set_time_limit(120s)
  begin([])
  early = List.filled(crowd, Refused { delay: 1s * delay, lead: 60 })
  late = List.filled(latecomers, Refused { delay: 1s * delay, lead: latecomers + lead })
  run_in_a_loop(early + late, [], 1s * length)
  expect Journal.records.count(record => record.attempt == 1) == crowd + latecomers
}

// Runs this many fixed rules until they've all been swept, or the cutoff has passed. A surplus rule
// needs whole dates, which never come, so it uses up time and makes no attempt.
fn sweep_with_slow_reads(
  rule_count: Size,
  read_time: Duration,
  run_length: Duration,
  has_surplus_first: Bool = false,
) {
  at("15 16:30:00")
  fixed = List.filled_by(rule_count, number => Plan { ..loan, name: "{number}" })
  with Journal = FaultyJournal { sweep_read_time: read_time, date_read_time: forever } {
    with_plans(if has_surplus_first { [rest] + fixed } else { fixed }, scheduler => {
      while BankApi.executed.size < rule_count and Clock.now() < march("15 17:00:00") {
        scheduler.run_until(Clock.now() + run_length)
      }
    })
  }
}

test "runs of a second reach the last of an account's hundred rules" {
  sweep_with_slow_reads(100, 20ms, 1s)
  expect BankApi.executed.size == 100
}

type RuleCount = Int where 1 <= it <= 12
type Milliseconds = Int where 1 <= it <= 2000

test "however short the runs are, each sweep is executed once and in order" (
  rule_count: RuleCount,
  read_time: Milliseconds,
  run_length: Milliseconds,
  has_surplus_first: Bool,
) {
  sweep_with_slow_reads(rule_count, 1ms * read_time, 1ms * run_length, has_surplus_first)
  expect BankApi.executed.map(call => call.transfer.rule)
    == List.filled_by(rule_count, number => "{number}")
}

// The rest are about a run whose end has already come. Each account that was due gets one turn.

test "a caller that keeps asking for a run until the present gets its sweep" {
  begin([])
  at("15 16:00:05")
  with_plans([loan], scheduler => {
    while Clock.now() < march("15 17:01:00") {
      scheduler.run_until(Clock.now())
      _ = tasks.sleep(10s)
    }
  })

  expect sent() == ["15 16:30:05 loan 500"]
}

test "a run whose end has passed sends only what was due before it" {
  begin([])
  at("15 16:40:00")
  run([loan], "15 16:20:00")
  expect sent() == []
  run([loan], "15 16:35:00")
  expect sent() == ["15 16:40:00 loan 500"]
}

test "a run whose end has passed sends nothing at the cutoff, or for the day before" {
  begin([])
  at(each("15 17:00:00", "16 16:40:00"))
  run([loan], "15 16:35:00")
  expect sent() == []
}

// These count from 16:59:00, when the rule's one minute begins.
type Tick = Int where -2 <= it <= 13
type Refusals = Int where 0 <= it <= 3

fn moment_of(tick: Int) -> Moment { march("15 16:59:00") + 5s * tick }

test "whenever a run is called, it makes an attempt exactly if one fell due before its end" (
  refusals: Refusals,
  call: Tick,
  end: Tick,
  is_surplus: Bool,
) {
  begin(List.filled(refusals, busy))
  due = moment_of([0, 1, 3, 7][refusals])
  plan = if is_surplus { rest } else { loan }
  with_plans([Plan { ..plan, lead: 1 }], scheduler => {
    if refusals > 0 {
      scheduler.run_until(moment_of([0, 1, 3][refusals - 1]) + 1ms)
    }

    _ = tasks.sleep(moment_of(call) - Clock.now())
    is_owed = due < moment_of(end) and Clock.now() < march("15 17:00:00")
    scheduler.run_until(moment_of(end))
    expect sent().size == refusals + if is_owed { 1 } else { 0 }
  })
}

test "an attempt that couldn't be recorded isn't the one that an account is owed" {
  begin([])
  at("15 16:40:00")
  with Journal = FaultyJournal { refused_name: "fees" } {
    run([Plan { ..loan, name: "fees" }, loan], each("15 16:40:00", "15 16:35:00"))
  }

  expect sent() == ["15 16:40:00 loan 500"]
}

test "each run whose end has passed gives each account one turn, in order" {
  begin([])
  at("15 16:40:00")
  plans = [
    loan,
    Plan { ..loan, name: "tax", lead: 40 },
    Plan { ..loan, name: "fees", account: "other" },
  ]
  run(plans, "15 16:35:00")
  expect sent().sorted() == ["15 16:40:00 fees 500", "15 16:40:00 tax 500"]
  for _ in 0..2 {
    run(plans, "15 16:35:00")
    expect sent()[2..] == ["15 16:40:00 loan 500"]
  }
}
