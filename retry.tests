import ./helpers { date, sample_transfer, utc }

fn at(clock_time: Str) -> Moment { utc("2027-03-01 {clock_time}") }

// Returns the time of the next attempt, in a window from 16:30 to 17:00.
fn next_after(states: [State], last_ended: Str, now: Str) -> Text? {
  day = date("2027-03-01")
  var history = List<Record>()
  for index, state in states {
    ended = if index == states.size - 1 { at(last_ended) } else { at("16:30:00") }
    history.push(Record { rule: "daily", date: day, attempt: index + 1, at: ended, state })
  }

  // A journal needn't list records in order.
  history.reverse()
  window = Window { date: day, opens: at("16:30:00"), cutoff: at("17:00:00") }
  next_attempt(history, window, Timing {}, at(now)).map(start => zone.format("%T", start))
}

fn failures(count: Size) -> List<State> {
  List.filled(count, State.settled(sample_transfer(), :failed("busy")))
}

test "the first attempt is due from the window's opening until just before the cutoff" {
  expect next_after([], "", "09:00:00") == "16:30:00"
  expect next_after([], "", "16:30:00") == "16:30:00"
  expect next_after([], "", "16:59:59.999999") == "16:59:59"
  expect next_after([], "", "17:00:00") is none
}

test "waits double up to the longest" {
  expect [1, 2, 3, 6, 7, 200].map(count => next_after(failures(count), "16:40:00", "16:40:00"))
    == ["16:40:05", "16:40:10", "16:40:20", "16:42:40", "16:45:00", "16:45:00"]
  expect next_after([:no_balance("offline")], "16:40:00", "16:40:00") == "16:40:05"
}

test "a retry that's overdue is due now" {
  expect next_after(failures(1), "16:40:00", "16:50:00") == "16:50:00"
}

test "there's no retry if the wait would last until the cutoff" {
  expect next_after(failures(1), "16:59:54", "16:59:54") == "16:59:59"
  expect next_after(failures(1), "16:59:55", "16:59:55") is none
}

test "only a failure is retried" {
  ending = each(
    State.submitting(sample_transfer()),
    State.settled(sample_transfer(), :accepted("ok")),
    State.settled(sample_transfer(), :abandoned("no answer")),
    State.no_surplus,
  )
  expect next_after(failures(2) + [ending], "16:40:00", "16:50:00") is none
  expect next_after([ending] + failures(2), "16:40:00", "16:50:00") is none
}
