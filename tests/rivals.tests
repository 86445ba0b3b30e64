// Schedulers that share a journal, and attempt one sweep or one surplus at the same time.

import clock { FakeClock }
import sim
import sweeps {
  Account, AmountRule, FakeJournal, Journal, Outcome, Rule, Sweep, Transfer, with_scheduler,
}
import tasks
import ../helpers { london, sample_rule, sample_transfer, utc }
import ./desk {
  Plan, at, bare_term_loan, begin, chased_by, find_as, loan, march, monday, never_arrived,
  record_of, report, rest, run, run_and_report, term_loan, with_plans,
}
import ./fake_bank { BankApi, FakeBank, ask_balance, busy, no_answer, send, sent }
import ./faulty_journal { FaultyJournal, slow_to_write }

with Clock = FakeClock.new(), Journal = FakeJournal {}, BankApi = FakeBank { stated_balance: 5000 }

test "schedulers from before and after a rename make each attempt once" {
  begin([busy, busy])
  senior = Plan { ..loan, name: "senior loan", former_names: ["loan", "term loan"] }
  at("15 16:59:00")
  simulate(only: [], () => {
    _ = tasks.map([loan, term_loan, senior], plan => run([plan], "15 17:00:00"))
  })

  expect sent().size == 3
  expect report([each(loan, term_loan, senior)]) is [Sweep { attempts: 3, status: :swept(..), .. }]
}

test "renamed surpluses that see each other don't both give way" {
  begin([no_answer])

  // Their present names sort the other way round from their oldest.
  plans = [Plan { name: "z", former_names: ["a"] }, Plan { name: "b", former_names: ["y"] }]
  at("15 16:59:50")
  simulate(only: [], () => {
    _ = tasks.all(() => run(plans, "15 17:00:00"), () => run(plans.reversed(), "15 17:00:00"))
  })

  expect sent().size == 1
}

test "schedulers that each have the other's name as their oldest sweep once" {
  begin([])
  rivals = [term_loan, Plan { ..loan, former_names: ["term loan"] }]
  with Journal = slow_to_write(each(5ms, 0ms, 3s)) {
    _ = tasks.map(rivals, plan => run([plan], "16 00:00:00"))
  }

  expect sent().size == 1
  for plan in rivals { expect report([plan]) is [Sweep { status: :swept(..), .. }] }
}

// In each set, every rule gives the names that the others send with.
fn rival_plans() -> List<Plan> {
  each(
    [term_loan, bare_term_loan],
    [term_loan, Plan { ..loan, former_names: ["term loan"] }],
    [
      Plan { ..loan, former_names: ["x", "term loan"] },
      Plan { ..term_loan, former_names: ["y", "loan"] },
    ],
  )
}

test "rivals that give each other's names see a sweep through, in whatever order they go" {
  begin([busy])
  rivals = rival_plans()
  at("15 16:58:00")
  simulate(only: [], () => _ = tasks.map(rivals, plan => run([plan], "15 17:00:00")))
  expect sent().size == 2
  for plan in rivals {
    expect report([plan]).filter(sweep => sweep.rule == plan.name)
      is [Sweep { status: :swept(..), .. }]
  }
}

test "whatever fails, rivals that give each other's names repeat no sweep, and hide none" {
  begin([busy])
  rivals = rival_plans()
  at("15 16:59:30")
  simulate(() => sim.with_crashes(() => {
    _ = tasks.map(rivals, plan => run([plan], "15 17:00:00") catch _ {})
  }))

  expect sent().size <= 2
  at("15 17:30:00")
  for plan in rivals {
    expect sent().size < 2
      or report([plan])
        .any(sweep => sweep.rule == plan.name and sweep.status is :swept(..) | :unconfirmed(..))
  }
}

test "a rival that gave way doesn't shorten the wait after a refusal, or give a miss its reason" {
  begin([busy])
  rivals = [term_loan, Plan { ..loan, former_names: ["term loan"] }]
  at("15 16:59:49.5")
  with Journal = slow_to_write(5ms) { _ = tasks.map(rivals, plan => run([plan], "15 17:00:00")) }

  expect sent() == ["15 16:59:50 term loan 500"]
  for plan in rivals {
    expect report([plan]) is [Sweep { status: :missed(some("busy")), .. }]
  }
}

test "a scheduler that stalls until a rival's attempt is settled sends nothing with its number" {
  begin([no_answer])
  _ = tasks.all(
    () => {
      with Journal = slow_to_write(10s) { run([term_loan], "15 16:30:01") }
    },
    () => {
      run([bare_term_loan], "15 16:30:01")
      find_as([], "term loan", 1, never_arrived)
    },
  )

  expect sent() == ["15 16:30:00 term loan 500"]
}

test "an attempt gives way to a rival's with its number, even one that was refused" {
  begin([busy])
  _ = tasks.all(
    () => {
      with Journal = FaultyJournal { add_time: 10s } {
        expect run_and_report([term_loan], "15 16:30:05")
          == [Sweep { rule: "term loan", attempts: 2, status: :pending }]
      }
    },
    () => {
      at("15 16:30:01")
      run([bare_term_loan], "15 16:30:02")
    },
  )

  expect sent() == ["15 16:30:01 term loan 500"]
}

// Adds a rival's attempt while this scheduler's is being recorded, and refuses it after `delay`.
fn play_rival(name: Str, delay: Duration, reason: Str) {
  from = Account { bank: "London", number: "main" }
  transfer = Transfer { ..sample_transfer(), rule: name, date: monday, from }
  at("15 16:30:00.001")
  _ = Journal.add(record_of(name, 1, :submitting(transfer)))
  _ = tasks.sleep(delay)
  _ = Journal.update(record_of(name, 1, :settled(transfer, :failed(reason))))
}

fn run_slowly(plans: [Plan]) {
  with Journal = FaultyJournal { add_time: 5ms } { run(plans, "15 16:40:00") }
}

// The reason is written out, since other versions store it and look for it.
test "the first of two attempts at a sweep waits up to the time limit for the other to give way" {
  begin([])
  (delay, sent_at) = each((500ms, "16:30:01"), (59500ms, "16:31:00"), (61s, "16:31:10"))
  _ = tasks.all(
    () => run_slowly([term_loan]),
    () => play_rival("term loan", delay, "another scheduler was attempting the same sweep"),
  )

  expect sent() == ["15 {sent_at} term loan 500"]
}

test "a surplus waits just once for another scheduler's transfer, and only if its name is first" {
  begin([])
  (name, delay, sent_at) =
    each(("tax", 500ms, "16:30:01"), ("tax", 1500ms, "16:30:06"), ("loan", 500ms, "16:30:05"))

  // This scheduler has the rival's rule too, though it doesn't start here until the run is over.
  plans = [rest, Plan { ..loan, name, lead: 1 }]
  _ = tasks.all(() => run_slowly(plans), () => play_rival(name, delay, "busy"))
  expect sent() == ["15 {sent_at} rest 4000"]
}

// Stands for staff who ask the bank, and record its reply under the name on the transfer. They know
// that its first transfer got no answer, and wasn't executed.
fn chase_until_cutoff(plan: Plan) {
  while Clock.now() < march("15 17:00:00") {
    _ = tasks.sleep(20s)
    for doubt in chased_by([plan]) catch _ { [] } {
      if doubt.reason == "no answer" {
        find_as([plan], doubt.transfer.rule, doubt.attempt, never_arrived) catch _ {}
      }
    }
  }
}

fn play_with_staff(rivals: [Plan]) {
  tasks.each_index(3, role => {
    if role < 2 {
      run([rivals[role]], "15 17:00:00") catch _ {}
    } else {
      chase_until_cutoff(rivals[0])
    }
  })
}

test "rivals that give each other's names make a finding's retry once, whatever fails" {
  set_time_limit(120s)
  begin([no_answer])
  rivals = rival_plans()
  at("15 16:59:00")
  if each(false, true) {
    simulate(() => sim.with_crashes(() => play_with_staff(rivals)))
    expect sent().size <= 2
  } else {
    simulate(only: [], () => play_with_staff(rivals))
    expect sent().size == 2
  }
}

test "a rival that can't read the balance doesn't make a surplus give way" {
  begin([])
  _ = tasks.all(
    () => {
      with Journal = slow_to_write(5ms) {
        run([Plan { name: "spare", former_names: ["rest"] }], "15 17:00:00")
      }
    },
    () => with_plans([], scheduler => {
      amount = AmountRule.surplus(1000, _ => {
        _ = tasks.sleep(2ms)
        :unavailable("offline")
      })

      scheduler.put_rule(Rule { ..Plan { name: "spare" }.rule(), amount })
      scheduler.run_until(march("15 17:00:00"))
    }),
  )

  expect sent() == ["15 16:30:00 spare 4000"]
}

// The rest have one name for the sweep, and take over from one another.

fn send_slowly(transfer: Transfer) -> Outcome {
  _ = tasks.sleep(10s)
  send(transfer)
}

// Stands for a process whose start and end are in seconds after the window opens.
fn run_slow_rule(start: Int, end: Int, is_surplus: Bool = false) {
  opens = utc("2027-03-01 16:30:00")
  _ = tasks.sleep(opens + 1s * start - Clock.now())
  with_scheduler(scheduler => {
    scheduler.put_bank(london())
    scheduler.put_rule(Rule {
      ..sample_rule("daily", send_slowly),
      amount: if is_surplus { :surplus(1000, ask_balance) } else { :fixed(500) },
    })

    scheduler.run_until(opens + 1s * end)
  })
}

test "a scheduler that takes over during an attempt retries it if it fails" {
  BankApi.answers = [busy, busy]
  _ = tasks.all(() => run_slow_rule(-60, 5), () => run_slow_rule(4, 1800))
  expect BankApi.received.size == 3 and BankApi.executed.size == 1
}

type Second = Int where 0 <= it <= 60
type Refusals = Int where 0 <= it <= 4

test "however schedulers come and go, one that stays sees the sweep through" (
  visits: [(Second, Second); 3],
  arrival: Second,
  refusals: Refusals,
  is_surplus: Bool,
) {
  BankApi.answers = List.filled(refusals, busy)
  spans = visits.map(((start, length)) => (start, start + length)) + [(arrival, 1800)]
  _ = tasks.map(spans, ((start, end)) => run_slow_rule(start, end, is_surplus))
  expect BankApi.received.size == refusals + 1 and BankApi.executed.size == 1
}
