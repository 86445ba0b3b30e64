// Decides from a sweep's records whether, and when, to attempt it.

part of sweeps

pub type Wait = Duration where it > 0s

pub data Timing {
  // The wait after a failure starts at the first of these, and doubles up to the second.
  first_wait: Wait = 5s,
  longest_wait: Wait = 5m,
  // How long a submission, a request for a balance, or one try at reading dates' records may take.
  // Schedulers that share a journal need the same one.
  time_limit: Wait = 1m,
} where first_wait <= longest_wait

internal fn Timing.wait_after(self, failures: Int) -> Duration {
  claim @first_wait <= result <= @longest_wait

  backoff.delay_after(failures, @first_wait, @longest_wait)
}

// Whether this is an attempt that moved no money, and so may be followed by another.
fn State.is_failure(self) -> Bool {
  match self {
    :settled(_, :failed(_)) | :no_balance(_) => true
    :submitting(_) | :settled(_, :accepted(_) | :abandoned(_)) | :no_surplus | :link(..) => false
  }
}

// Whether the bank has executed the transfer, or might have for all that the record shows.
spec fn may_have_swept(record: Record) -> Bool {
  match record.state {
    :submitting(_) => true
    :settled(_, outcome) => outcome is not :failed(_)
    :no_balance(_) | :no_surplus | :link(..) => false
  }
}

// Returns when the next attempt should start, which is `now` if it's due, or none if the sweep gets
// no more attempts.
fn next_attempt(attempts: [Record], window: Window, timing: Timing, now: Moment) -> Moment? {
  proved require attempts.all(record => record.state is not :link(..))

  claim if attempts.any(record => may_have_swept(record) or record.state is :no_surplus) {
    result is none
  }

  claim if result is some(start) { now <= start and window.opens <= start < window.cutoff }
  claim if attempts.is_empty() and window.opens <= now < window.cutoff { result == now }

  // A sweep that has only failed gets a full wait, and is given up only if that reaches the cutoff.
  spec wait = timing.wait_after(attempts.size)
  claim if attempts.max_by(record => (record.attempt, record.at)) is some(latest)
      and attempts.all(record => not may_have_swept(record) and record.state is not :no_surplus) {
    due = max(max(now, window.opens), latest.at + wait)
    if due < window.cutoff { result == due } else { result is none }
  }

  if not attempts.all(record => record.state.is_failure()) { return none }

  start = max(now, due_time(attempts, window, timing))
  if start < window.cutoff { start } else { none }
}

// Returns when the attempt after these falls due, which may be long past.
fn due_time(attempts: [Record], window: Window, timing: Timing) -> Moment {
  latest = attempts.max_by(record => (record.attempt, record.at)) else return window.opens
  max(window.opens, latest.at + timing.wait_after(attempts.size))
}
