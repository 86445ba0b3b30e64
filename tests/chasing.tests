// The list of unconfirmed sweeps that staff have to ask the bank about.

import clock { FakeClock }
import sweeps { FakeJournal, Journal, JournalUnreadable, Sweep, Transfer, Unconfirmed }
import tasks
import ../helpers { date, sample_transfer }
import ./desk {
  Plan, at, begin, find, loan, monday, never_arrived, record_of, report, run, to_chase, tuesday,
}
import ./fake_bank { BankApi, FakeBank, busy, no_answer, sent }

with Clock = FakeClock.new(), Journal = FakeJournal {}, BankApi = FakeBank {}

fn described(sweeps: [Unconfirmed]) -> List<Text> {
  sweeps.map(sweep => {
    "{sweep.transfer.date.day} {sweep.transfer.rule} {sweep.attempt} {sweep.reason}"
  })
}

test "an attempt that a crash left behind is under way, and then chased, and then retried" {
  begin([])
  transfer = Transfer { ..sample_transfer(), rule: "loan", date: monday }
  at("15 16:30:00")
  Journal.records = [record_of("loan", 1, :submitting(transfer))]

  _ = tasks.all(
    () => run([loan], "15 17:00:00"),
    () => {
      at("15 16:35:59")
      expect report([loan])[0].status == :under_way(transfer)
      expect to_chase(monday, monday) == []
      expect find("loan", 1, never_arrived) fails :under_way

      at("15 16:36:00")
      reason = "no outcome has been recorded"
      expect report([loan])[0].status == :unconfirmed(transfer, reason)
      expect to_chase(monday, monday)
        == [Unconfirmed { rule: "loan", transfer, attempt: 1, reason }]
      find("loan", 1, never_arrived)
      expect to_chase(monday, monday) == []
    },
  )

  expect sent() == ["15 16:36:05 loan 500"]
  expect report() is [Sweep { attempts: 2, status: :swept(..), .. }]
}

test "the list is by date and then rule name, and includes both its dates" {
  begin([no_answer, busy, :accepted("ok"), :abandoned("cut off")] + List.filled(6, no_answer))
  run([Plan { ..loan, name: "tax" }, loan, Plan { ..loan, name: "rent" }], "17 17:00:00")

  expect described(to_chase(date("2027-03-01"), tuesday)) == [
    "15 loan 2 cut off",
    "15 tax 1 no answer",
    "16 loan 1 no answer",
    "16 rent 1 no answer",
    "16 tax 1 no answer",
  ]
  expect to_chase(tuesday, tuesday).size == 3
  expect to_chase(tuesday, date("2028-01-01")).size == 6
  expect to_chase(tuesday, monday) == []

  find("tax", 1, :executed("REF1"))
  expect described(to_chase(monday, monday)) == ["15 loan 2 cut off"]
}

test "a retry that's unconfirmed is chased, even if the attempt before is accepted after all" {
  begin([no_answer, no_answer])
  run([loan], "15 16:40:00")
  find("loan", 1, never_arrived)
  run([loan], "15 17:00:00")
  Journal.records[0].state = :settled(sample_transfer(), :accepted("LATE"))

  expect report() is [Sweep { attempts: 2, status: :swept(_, "LATE"), findings: [_], .. }]
  expect described(to_chase(monday, monday)) == ["15 loan 2 no answer"]
}

test "the list fails if one of its dates can't be read" {
  Journal.read_date.answer_next(:records([], []))
  Journal.read_date.answer_next(each(:down("offline"), :timed_out))
  expect to_chase(monday, tuesday) fails JournalUnreadable { .. }
}
