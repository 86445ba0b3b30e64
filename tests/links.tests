// A link makes a transfer the sweep of each rule that gives the name it was sent with, even if that
// rule leaves out the name that it's recorded under.

import clock { FakeClock }
import sweeps { FakeJournal, Journal, Outcome, Sweep, Unconfirmed }
import tasks
import ./desk {
  Plan, at, bare_term_loan, begin, chased_by, find_as, loan, march, monday, never_arrived, report,
  rest, run, senior_loan, term_loan, with_plans,
}
import ./fake_bank { BankApi, FakeBank, busy, no_answer, sent }
import ./faulty_journal { FaultyJournal }

with Clock = FakeClock.new(), Journal = FakeJournal {}, BankApi = FakeBank { stated_balance: 5000 }

test "a restart without the oldest name doesn't repeat the sweep, or report it as missed" {
  begin([:accepted("REF1")])
  successor = each(senior_loan, bare_term_loan)
  run([term_loan], "15 16:40:00")
  if each(true, false) { run([successor], "15 18:00:00") } else { at("16 09:00:00") }
  first = report([successor])
  expect first is [Sweep { rule, attempts: 1, status: :swept(_, "REF1"), .. }]
    and rule == successor.name

  run([successor], "16 18:00:00")
  expect report([successor]) == first
  expect sent() == ["15 16:30:00 term loan 500", "16 16:30:00 {successor.name} 500"]
}

test "an unconfirmed transfer is chased, found and retried by the rule that gives its name" {
  begin([no_answer])
  run([term_loan], "15 16:40:00")
  _ = tasks.all(
    () => run([senior_loan], "15 17:00:00"),
    () => {
      at("15 16:45:00")
      expect chased_by([senior_loan]) is [Unconfirmed { rule: "senior loan", attempt: 1, .. }]
      find_as([senior_loan], "senior loan", 1, never_arrived)
    },
  )

  expect sent() == ["15 16:30:00 term loan 500", "15 16:45:05 senior loan 500"]
  expect report([senior_loan])
    is [Sweep { rule: "senior loan", attempts: 2, status: :swept(..), findings: [_] }]
}

test "a surplus holds a fixed sweep back once, though its rule has left out its oldest name" {
  outcome = each(Outcome.accepted("ok"), no_answer, busy)
  begin([outcome])
  run([term_loan], "15 16:30:01")
  if outcome is :accepted(_) { BankApi.stated_balance = 4500 }
  run([each(senior_loan, bare_term_loan), rest], "15 16:30:02")
  expect sent() is [_, "15 16:30:01 rest 3500"]
}

type Letter = a | b | c | d
type Answer = accepted | refused | lost | lost_and_found

// A process with one rule, which is up for long enough to make one attempt.
data Restart { name: Letter, former_names: [Letter?; 2], answer: Answer }

fn Restart.plan(self) -> Plan {
  Plan { ..loan, name: @name.name, former_names: @former_names.filter_map(name => "{try name}") }
}

fn Plan.gives(self, name: Str) -> Bool { name == @name or @former_names.has(name) }

test "whatever names its rules give, a transfer is the sweep of each that gives its name" (
  restarts: [Restart; 5],
) {
  begin([])

  // These sent the transfers that were, or may have been, made.
  var have_sent = List<Plan>()
  for index, restart in restarts {
    at("15 16:{30 + 5 * index}:01")
    plan = restart.plan()
    has_sent = have_sent.any(other => plan.gives(other.name))
    is_new =
      not have_sent.any(other => (other.former_names + [other.name]).any(name => plan.gives(name)))
    earlier = sent().size
    outcome: Outcome = match restart.answer {
      :accepted => :accepted("ok")
      :refused => busy
      :lost | :lost_and_found => no_answer
    }

    BankApi.answers = [outcome]
    with_plans([plan], scheduler => scheduler.run_until(Clock.now()))

    if sent().size == earlier {
      expect not is_new
    } else if restart.answer == :lost_and_found {
      expect not has_sent

      // It's chased and found by a rule that gives no other name.
      successor = Plan { ..loan, name: "successor", former_names: [plan.name] }
      [doubt] = chased_by([successor]).filter(sweep => sweep.rule == "successor")
        else panic("it's not listed")
      find_as([successor], "successor", doubt.attempt, never_arrived)
      expect chased_by([plan]).all(sweep => sweep.rule != plan.name)
    } else {
      expect not has_sent
      if restart.answer != :refused { have_sent.push(plan) }
    }
  }

  at("16 09:00:00")
  for restart in restarts {
    plan = restart.plan()
    reported = report([plan]).filter(sweep => sweep.rule == plan.name)
    for other in have_sent.filter(other => plan.gives(other.name)) {
      expect reported.any(
        sweep => sweep.status is :swept(sent, _) | :unconfirmed(sent, _) and sent.rule == other.name
      )
    }
  }
}

test "a rule that leaves out the oldest name carries on with the sweep's count and wait" {
  begin([busy, busy, no_answer, no_answer])
  run([loan], "15 16:30:06")
  run([term_loan], "15 16:40:00")
  find_as([bare_term_loan], "term loan", 3, never_arrived)
  run([bare_term_loan], "15 16:45:00")

  // A repeat of that finding doesn't settle the retry.
  find_as([bare_term_loan], "term loan", 3, never_arrived)
  run([bare_term_loan], "15 17:00:00")
  expect sent()[2..] == ["15 16:30:15 term loan 500", "15 16:40:20 term loan 500"]
  expect chased_by([bare_term_loan]) is [Unconfirmed { attempt: 4, .. }]
  expect report([bare_term_loan]) is [Sweep { attempts: 4, findings: [_], .. }]
}

test "a sweep stays under the name that has its attempts, and not one that only links to them" {
  begin([busy])
  run([Plan { name: "spare", former_names: ["rest"] }], "15 16:30:01")

  // Its oldest name is the one with the link. What it finds is recorded with no link at all.
  BankApi.stated_balance = 1000
  run([Plan { ..rest, former_names: ["spare"] }], "15 16:31:00")
  BankApi.stated_balance = 5000
  run([rest])
  expect sent() == ["15 16:30:00 spare 4000"]
}

test "an attempt isn't sent if its link can't be stored, and is then retried" {
  begin([])
  with Journal = FaultyJournal { refuses_links_until: march("15 17:00:00") } {
    run([term_loan], "15 16:30:01")
  }

  run([term_loan], "15 17:00:00")
  expect sent() == ["15 16:30:05 term loan 500"]
  expect report([senior_loan]) is [Sweep { attempts: 2, status: :swept(..), .. }]
}

// The folder journal is busy while another process is saving a record with the same key.
test "a link that meets a busy journal is tried again, and doesn't cost the attempt" {
  begin([])
  with Journal = FaultyJournal { refuses_links_until: march("15 16:30:00.3") } {
    run([term_loan], "15 17:00:00")
  }

  expect report([senior_loan]) is [Sweep { attempts: 1, status: :swept(..), .. }]
}

test "a replacement that leaves out the oldest name doesn't repeat or lose the day's sweep" {
  begin([no_answer])
  successor = each(bare_term_loan, senior_loan)
  with_plans([term_loan], scheduler => {
    scheduler.run_until(march("15 16:40:00"))
    scheduler.put_rule(successor.rule())
    expect scheduler.rule(successor.name)?.former_names == successor.former_names

    scheduler.run_until(march("16 16:40:00"))
    scheduler.record_finding(successor.name, monday, 1, "desk 1", :executed("REF1"))
    expect scheduler.report(monday) is [Sweep { rule, status: :swept(_, "REF1"), .. }]
      and rule == successor.name
  })

  // Nor does a restart on a later day.
  run([successor], "16 17:00:00")
  expect sent() == ["15 16:30:00 term loan 500", "16 16:30:00 {successor.name} 500"]
}

test "a name that was left out can be given to a new rule, whose sweeps are its own" {
  begin([])
  run([term_loan, bare_term_loan, Plan { ..loan, lead: 40 }], "15 17:00:00")
  expect sent() == ["15 16:20:00 loan 500", "15 16:30:00 term loan 500"]
}
