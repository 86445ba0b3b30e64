// A transfer is the sweep of each rule that gives the name it was sent with, even if that rule
// leaves out the name that it's recorded under.

import clock { FakeClock }
import sweeps { FakeJournal, Journal, Record, Sweep, Unconfirmed }
import tasks
import ./desk {
  FakeTeller, Plan, Teller, at, bare_term_loan, begin, loan, monday, never_arrived, no_answer,
  report, run, term_loan, with_plans,
}

with Clock = FakeClock.new(), Journal = FakeJournal {}, Teller = FakeTeller.new()

const senior_loan = Plan { ..loan, name: "senior loan", former_names: ["term loan"] }

fn chased_by(plans: [Plan]) -> List<Unconfirmed> {
  with_plans(plans, scheduler => scheduler.unconfirmed(monday, monday))
}

fn find_as(name: Str, attempt: Int, plans: [Plan]) {
  with_plans(plans, scheduler => {
    scheduler.record_finding(name, monday, attempt, "desk", never_arrived)
  })
}

test "a restart without the oldest name doesn't repeat the sweep, or report it as missed" {
  begin([:accepted("REF1")])
  heir = each(senior_loan, bare_term_loan)
  run([term_loan], "15 16:40:00")
  if each(true, false) { run([heir], "15 18:00:00") } else { at("16 09:00:00") }
  first = report([heir])
  expect first is [Sweep { rule, attempts: 1, status: :swept(_, "REF1"), .. }] and rule == heir.name

  run([heir], "16 18:00:00")
  expect report([heir]) == first
  expect Teller.sent() == ["15 16:30:00 term loan 500", "16 16:30:00 {heir.name} 500"]
}

test "an unconfirmed transfer is chased, found and retried by the rule that gives its name" {
  begin([no_answer])
  run([term_loan], "15 16:40:00")
  _ = tasks.all(
    () => run([senior_loan], "15 17:00:00"),
    () => {
      at("15 16:45:00")
      expect chased_by([senior_loan]) is [Unconfirmed { rule: "senior loan", attempt: 1, .. }]
      find_as("senior loan", 1, [senior_loan])
    },
  )

  expect Teller.sent() == ["15 16:30:00 term loan 500", "15 16:45:05 senior loan 500"]
  expect report([senior_loan])
    is [Sweep { rule: "senior loan", attempts: 2, status: :swept(..), findings: [_] }]
}

type SlowJournal { write_time: Duration }

SlowJournal is Journal {
  forward read_sweep, read_date, add_finding

  fn add(self, record: Record) -> Journal.add {
    _ = tasks.sleep(@write_time)
    if Journal.add(record) is :added { :added } else { :taken }
  }

  fn update(self, record: Record) -> Journal.update {
    _ = tasks.sleep(@write_time)
    if Journal.update(record) is :updated { :updated } else { :down("no answer") }
  }
}

test "schedulers that each have the other's name as their oldest sweep once" {
  begin([])
  rivals = [term_loan, Plan { ..loan, former_names: ["term loan"] }]
  with Journal = SlowJournal { write_time: each(5ms, 0ms, 3s) } {
    _ = tasks.map(rivals, plan => run([plan], "16 00:00:00"))
  }

  expect Teller.sent().size == 1
  for plan in rivals { expect report([plan]) is [Sweep { status: :swept(..), .. }] }
}
