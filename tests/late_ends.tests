// A run whose end has already come still makes an attempt that fell due before that end.

import clock { FakeClock }
import sweeps { FakeJournal, Journal }
import tasks
import ./desk { FakeTeller, Teller, at, begin, loan, march, run, with_plans }

with Clock = FakeClock.new(), Journal = FakeJournal {}, Teller = FakeTeller.new()

test "a caller that keeps asking for a run until the present gets its sweep" {
  begin([])
  at("15 16:00:05")
  with_plans([loan], scheduler => {
    while Clock.now() < march("15 17:01:00") {
      scheduler.run_until(Clock.now())
      _ = tasks.sleep(10s)
    }
  })

  expect Teller.sent() == ["15 16:30:05 loan 500"]
}

test "a run whose end has passed sends only what was due before it" {
  begin([])
  at("15 16:40:00")
  run([loan], "15 16:20:00")
  expect Teller.sent() == []
  run([loan], "15 16:35:00")
  expect Teller.sent() == ["15 16:40:00 loan 500"]
}

test "a run whose end has passed sends nothing at the cutoff, or for the day before" {
  begin([])
  at(each("15 17:00:00", "16 16:40:00"))
  run([loan], "15 16:35:00")
  expect Teller.sent() == []
}
