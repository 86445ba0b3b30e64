// An account's rules get their turns in the order that they fell due, however the day is cut into
// runs.

import clock { FakeClock }
import sweeps { FakeJournal, Journal, Outcome, Record, Rule, Transfer }
import tasks
import ./desk { Plan, at, begin, loan, march, with_plans }
import ./fake_bank { BankApi, FakeBank, busy, send, sent }

with Clock = FakeClock.new(), Journal = FakeJournal {}, BankApi = FakeBank {}

// A rule whose bank takes this long to refuse it, every time.
data Refused { delay: Duration, lead: Int = 30 }

fn refuse_after(delay: Duration, transfer: Transfer) -> Outcome {
  BankApi.answers = [busy]
  answer = send(transfer)
  _ = tasks.sleep(delay)
  answer
}

// Puts these rules, named by their places, and then `plans`. Runs follow one another until `end`.
fn run_in_a_loop(refused: [Refused], plans: [Plan], length: Duration, end: Str = "15 17:00:00") {
  with_plans([], scheduler => {
    for place, rule in refused {
      delay = rule.delay
      scheduler.put_rule(Rule {
        ..Plan { ..loan, name: "{place}", lead: rule.lead }.rule(),
        submit: transfer => refuse_after(delay, transfer),
      })
    }

    for plan in plans { scheduler.put_rule(plan.rule()) }
    while Clock.now() < march(end) { scheduler.run_until(min(Clock.now() + length, march(end))) }
  })
}

test "a rule behind eight slow refusals is swept before any of them is retried" {
  begin([])
  run_in_a_loop(List.filled(8, Refused { delay: 50s }), [loan], each(1h, 5m, 1m))
  expect sent()[8] == "15 16:36:40 loan 500"
}

test "runs of a minute reach the rule behind a hundred refusals" {
  begin([])
  run_in_a_loop(List.filled(100, Refused { delay: 3s }), [loan], 1m, "15 16:40:00")
  expect sent()[100] == "15 16:35:00 loan 500"
  expect sent()[..100].map(line => copy line[12..]) == List.filled_by(100, place => "{place} 500")
}

test "a retry that fell due earlier goes first, unless that could cost a rule its first attempt" {
  begin([])

  // The crowd's retries follow one another from 16:10, and 11 of them are overdue at 16:30.
  (lead, sent_at) = each((30, "16:39:10"), (2, "16:58:20"))
  crowd = List.filled(12, Refused { delay: 50s, lead: 60 })
  run_in_a_loop(crowd, [Plan { ..loan, lead }], each(1h, 1m))
  expect sent().filter(line => line.contains("loan")) == ["15 {sent_at} loan 500"]
}

type Seconds = Int where 0 <= it <= 59
type Lead = Int where 1 <= it <= 8
type RunLength = Int where 1 <= it <= 400

// Returns when a rule that's always refused is next due, after these attempts by all the rules.
fn due_after(earlier: [Record], place: Size, lead: Int) -> Moment {
  own = earlier.filter(record => record.rule == "{place}")
  last = own.last() else return march("15 17:00:00") - 1m * lead
  last.at + min(5s * 2.pow(own.size - 1), 5m)
}

test "no retry goes ahead of a rule that fell due before it, however long the runs are" (
  rules: [(Seconds, Lead); 5],
  length: RunLength,
) {
  begin([])
  at("15 16:51:00")
  run_in_a_loop(rules.map(((delay, lead)) => Refused { delay: 1s * delay, lead }), [], 1s * length)

  records = Journal.records
  for index, record in records {
    if record.attempt == 1 { continue }

    // Of rules that fall due together, the longest lead goes first, and then the first added.
    first_due = [0, 1, 2, 3, 4].min_by(
      place => (due_after(records[..index], place, rules[place].1), -rules[place].1, place)
    )
    expect record.rule == "{first_due else panic("there are rules")}"
  }
}

type Crowd = Int where 1 <= it <= 20
type Few = Int where 1 <= it <= 4

// This one looks only at the harm. The first attempts alone would all be made in time.
test "however many retries are overdue, each rule gets its first attempt" (
  crowd: Crowd,
  delay: Seconds,
  latecomers: Few,
  lead: Lead,
  length: RunLength,
) {
  set_time_limit(120s)
  begin([])
  early = List.filled(crowd, Refused { delay: 1s * delay, lead: 60 })
  late = List.filled(latecomers, Refused { delay: 1s * delay, lead: latecomers + lead })
  run_in_a_loop(early + late, [], 1s * length)
  expect Journal.records.count(record => record.attempt == 1) == crowd + latecomers
}
