// An account's rules get their turns in the order that they fell due, however the day is cut into
// runs.

import clock { FakeClock }
import sweeps { FakeJournal, Journal, Outcome, Rule, Transfer }
import tasks
import ./desk { FakeTeller, Plan, Teller, begin, loan, march, with_plans }

with Clock = FakeClock.new(), Journal = FakeJournal {}, Teller = FakeTeller.new()

// A rule whose bank takes this long to refuse it, every time.
data Refused { delay: Duration, lead: Int = 30 }

fn refuse_after(delay: Duration, transfer: Transfer) -> Outcome {
  _ = Teller.answer(transfer, Clock.now())
  _ = tasks.sleep(delay)
  :failed("busy")
}

// Puts these rules, named by their places, and then `plans`. Runs follow one another until `end`.
fn run_in_a_loop(refused: [Refused], plans: [Plan], length: Duration, end: Str = "15 17:00:00") {
  with_plans([], scheduler => {
    for place, rule in refused {
      delay = rule.delay
      scheduler.put_rule(Rule {
        ..Plan { ..loan, name: "{place}", lead: rule.lead }.rule(),
        submit: transfer => refuse_after(delay, transfer),
      })
    }

    for plan in plans { scheduler.put_rule(plan.rule()) }
    while Clock.now() < march(end) { scheduler.run_until(min(Clock.now() + length, march(end))) }
  })
}

test "a rule behind eight slow refusals is swept before any of them is retried" {
  begin([])
  run_in_a_loop(List.filled(8, Refused { delay: 50s }), [loan], each(1h, 5m, 1m))
  expect Teller.sent()[8] == "15 16:36:40 loan 500"
}

test "runs of a minute reach the rule behind a hundred refusals" {
  begin([])
  run_in_a_loop(List.filled(100, Refused { delay: 3s }), [loan], 1m, "15 16:40:00")
  expect Teller.sent()[100] == "15 16:35:00 loan 500"
  expect Teller.sent()[..100].map(line => copy line[12..]) == List.filled_by(100, at => "{at} 500")
}
