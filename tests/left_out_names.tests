// A transfer is the sweep of each rule that gives the name it was sent with, even if that rule
// leaves out the name that it's recorded under.

import clock { FakeClock }
import sweeps { FakeJournal, Journal, Outcome, Sweep, Transfer, Unconfirmed }
import tasks
import ../helpers { sample_transfer }
import ./desk {
  Plan, at, bare_term_loan, begin, chased_by, find_as, loan, march, never_arrived, record_of,
  report, rest, run, senior_loan, term_loan, with_plans,
}
import ./fake_bank { BankApi, FakeBank, busy, no_answer, sent }
import ./faulty_journal { FaultyJournal }

with Clock = FakeClock.new(), Journal = FakeJournal {}, BankApi = FakeBank { stated_balance: 5000 }

test "a restart without the oldest name doesn't repeat the sweep, or report it as missed" {
  begin([:accepted("REF1")])
  heir = each(senior_loan, bare_term_loan)
  run([term_loan], "15 16:40:00")
  if each(true, false) { run([heir], "15 18:00:00") } else { at("16 09:00:00") }
  first = report([heir])
  expect first is [Sweep { rule, attempts: 1, status: :swept(_, "REF1"), .. }] and rule == heir.name

  run([heir], "16 18:00:00")
  expect report([heir]) == first
  expect sent() == ["15 16:30:00 term loan 500", "16 16:30:00 {heir.name} 500"]
}

test "an unconfirmed transfer is chased, found and retried by the rule that gives its name" {
  begin([no_answer])
  run([term_loan], "15 16:40:00")
  _ = tasks.all(
    () => run([senior_loan], "15 17:00:00"),
    () => {
      at("15 16:45:00")
      expect chased_by([senior_loan]) is [Unconfirmed { rule: "senior loan", attempt: 1, .. }]
      find_as([senior_loan], "senior loan", 1, never_arrived)
    },
  )

  expect sent() == ["15 16:30:00 term loan 500", "15 16:45:05 senior loan 500"]
  expect report([senior_loan])
    is [Sweep { rule: "senior loan", attempts: 2, status: :swept(..), findings: [_] }]
}

test "a surplus holds a fixed sweep back once, though its rule has left out its oldest name" {
  outcome = each(Outcome.accepted("ok"), no_answer, busy)
  begin([outcome])
  run([term_loan], "15 16:30:01")
  if outcome is :accepted(_) { BankApi.stated_balance = 4500 }
  run([each(senior_loan, bare_term_loan), rest], "15 16:30:02")
  expect sent() is [_, "15 16:30:01 rest 3500"]
}

type Letter = a | b | c | d
type Answer = accepted | refused | lost | lost_and_found

// A process with one rule, which is up for long enough to make one attempt.
data Restart { name: Letter, former_names: [Letter?; 2], answer: Answer }

fn Restart.plan(self) -> Plan {
  Plan { ..loan, name: @name.name, former_names: @former_names.filter_map(name => "{try name}") }
}

fn Plan.gives(self, name: Str) -> Bool { name == @name or @former_names.has(name) }

test "whatever names its rules give, a transfer is the sweep of each that gives its name" (
  restarts: [Restart; 5],
) {
  begin([])

  // These sent the transfers that were, or may have been, made.
  var senders = List<Plan>()
  for index, restart in restarts {
    at("15 16:{30 + 5 * index}:01")
    plan = restart.plan()
    has_sent = senders.any(sender => plan.gives(sender.name))
    is_new =
      not senders.any(sender => (sender.former_names + [sender.name]).any(name => plan.gives(name)))
    earlier = sent().size
    outcome: Outcome = match restart.answer {
      :accepted => :accepted("ok")
      :refused => busy
      :lost | :lost_and_found => no_answer
    }

    BankApi.answers = [outcome]
    with_plans([plan], scheduler => scheduler.run_until(Clock.now()))

    if sent().size == earlier {
      expect not is_new
    } else if restart.answer == :lost_and_found {
      expect not has_sent

      // It's chased and found by a rule that gives no other name.
      heir = Plan { ..loan, name: "heir", former_names: [plan.name] }
      [doubt] =
        chased_by([heir]).filter(sweep => sweep.rule == "heir") else panic("it's not listed")
      find_as([heir], "heir", doubt.attempt, never_arrived)
      expect chased_by([plan]).all(sweep => sweep.rule != plan.name)
    } else {
      expect not has_sent
      if restart.answer != :refused { senders.push(plan) }
    }
  }

  at("16 09:00:00")
  for restart in restarts {
    plan = restart.plan()
    reported = report([plan]).filter(sweep => sweep.rule == plan.name)
    for sender in senders.filter(sender => plan.gives(sender.name)) {
      expect reported.any(
        sweep => sweep.status is :swept(sent, _) | :unconfirmed(sent, _)
          and sent.rule == sender.name
      )
    }
  }
}

test "a rule that leaves out the oldest name carries on with the sweep's count and wait" {
  begin([busy, busy, no_answer, no_answer])
  run([loan], "15 16:30:06")
  run([term_loan], "15 16:40:00")
  find_as([bare_term_loan], "term loan", 3, never_arrived)
  run([bare_term_loan], "15 16:45:00")

  // A repeat of that finding doesn't settle the retry.
  find_as([bare_term_loan], "term loan", 3, never_arrived)
  run([bare_term_loan], "15 17:00:00")
  expect sent()[2..] == ["15 16:30:15 term loan 500", "15 16:40:20 term loan 500"]
  expect chased_by([bare_term_loan]) is [Unconfirmed { attempt: 4, .. }]
  expect report([bare_term_loan]) is [Sweep { attempts: 4, findings: [_], .. }]
}

test "where two rules could own a transfer, neither sends again, and it's chased once" {
  begin([no_answer])
  run([term_loan], "15 16:40:00")
  plans = each([loan, senior_loan], [senior_loan, loan])
  run(plans, "15 17:00:00")
  expect sent().size == 1
  expect report(plans).map(sweep => sweep.status is :unconfirmed(..)) == [true, true]
  expect chased_by(plans) is [Unconfirmed { rule: "senior loan", .. }]
}

test "a rule that gives no name that a transfer was sent or recorded under is a new one" {
  begin([])
  run([Plan { ..senior_loan, former_names: ["loan", "term loan"] }], "15 16:40:00")
  run([bare_term_loan], "15 17:00:00")
  expect sent() == ["15 16:30:00 senior loan 500", "15 16:40:00 term loan 500"]
}

test "an attempt isn't sent if its link can't be stored, and is then retried" {
  begin([])
  with Journal = FaultyJournal { refuses_links_until: march("15 17:00:00") } {
    run([term_loan], "15 16:30:01")
  }

  run([term_loan], "15 17:00:00")
  expect sent() == ["15 16:30:05 term loan 500"]
  expect report([senior_loan]) is [Sweep { attempts: 2, status: :swept(..), .. }]
}

// The folder journal is busy while another process is saving a record with the same key.
test "a link that meets a busy journal is tried again, and doesn't cost the attempt" {
  begin([])
  with Journal = FaultyJournal { refuses_links_until: march("15 16:30:00.3") } {
    run([term_loan], "15 17:00:00")
  }

  expect report([senior_loan]) is [Sweep { attempts: 1, status: :swept(..), .. }]
}

test "of rivals' attempts with one number, a finding goes to the one that was sent with its name" {
  begin([])
  for (recorded_as, sent_as) in [("loan", "term loan"), ("term loan", "loan")] {
    transfer = Transfer { ..sample_transfer(), rule: sent_as }
    _ = Journal.add(record_of(recorded_as, 1, :settled(transfer, no_answer)))
    _ = Journal.add(record_of(sent_as, 2, :link(recorded_as, 1)))
  }

  (named, other) = each(("loan", "term loan"), ("term loan", "loan"))
  for _ in 0..2 { find_as([term_loan], named, 1, never_arrived) }
  expect chased_by([term_loan]) is [doubt] and doubt.transfer.rule == other
  expect find_as([term_loan], "term loan", 2, never_arrived) fails :no_such_attempt
}
