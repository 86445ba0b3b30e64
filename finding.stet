// What the bank said about an unconfirmed attempt: recording it, and what it does to the attempt.

part of sweeps

// Why a finding wasn't recorded. Each is a refusal, except `journal_fault`, after which the finding
// may or may not be on record, and it's safe to try again.
pub type FindingError =
  | blank_name
  | blank_text
  | no_such_attempt
  | under_way
  | not_unconfirmed
  | already_found(Finding)
  | journal_fault(Text)

pub FindingError is Shown {
  fn text(self) -> Text {
    match self {
      :blank_name => "a finding needs the name of whoever records it"
      :blank_text => "a finding needs the bank's confirmation, or a reason"
      :no_such_attempt => "there's no such attempt"
      :under_way => "the attempt is still under way"
      :not_unconfirmed => "the attempt isn't unconfirmed"
      :already_found(earlier) => "{earlier.recorded_by} has already recorded a different finding"
      :journal_fault(reason) => "the journal didn't work, so try again: {reason}"
    }
  }
}

// Records what the bank said about an unconfirmed attempt, under any of its rule's names. If the
// rule isn't put, give the name that `unconfirmed` lists. It may be called while `run_until` is
// running. Giving the same verdict again changes nothing.
pub fn Scheduler.record_finding(
  self,
  rule: Str,
  date: Date,
  attempt: Int,
  recorded_by: Str,
  verdict: Verdict,
) fails FindingError uses Clock, Journal {
  claim never uses Journal.add
  claim never uses Journal.update
  claim before Journal.add_finding(given) {
    last Scheduler.names_holding(_, rule, date, attempt) returned names
      and names.has(given.rule)
      and (given.date, given.attempt) == (date, attempt)
      and (given.verdict, given.recorded_by) == (verdict, recorded_by)
  }

  // The clock comes first. Otherwise an attempt that was settled between the two reads could seem
  // to have run out of time.
  claim before read_clock { not refusal_under called }
  claim before refusal_under(_, day, number, time, timing) {
    last read_clock returned time and (day, number, timing) == (date, attempt, @timing)
  }

  claim before Journal.add_finding(given) { refusal_under(given.rule) returned none }

  // Unless it's blank, the finding is offered to the journal if the attempt can take it under the
  // name that's given, or under just one of the rule's names.
  claim Scheduler.names_holding called
    == not (recorded_by.is_blank() or verdict.detail().is_blank())
  claim not Scheduler.names_holding called
    or read_stored failed _
    or (last Scheduler.names_holding returned names
      and every name in names { refusal_under(name) returned _ })

  claim Journal.add_finding called
    or read_stored failed _
    or not refusal_under returned none
    or (not refusal_under(rule) returned none
      and refusal_under.calls.count(call => call.result is some(none)) > 1)

  // It succeeds exactly when the verdict that the journal keeps is this one.
  claim succeeds == (last Journal.add_finding returned :stored(kept) and kept.verdict == verdict)

  if recorded_by.is_blank() { fail :blank_name }
  if verdict.detail().is_blank() { fail :blank_text }

  now = read_clock()
  var candidates = List<Text>(), refusal = FindingError.no_such_attempt
  names = @names_holding(rule, date, attempt)
  for at, name in names {
    invariant every done in names[..at] { refusal_under(done) returned _ }
    invariant every refusal_under(asked) returned answer {
      answer is not none or candidates.has(asked)
    }

    invariant every held in candidates { names.has(held) and refusal_under(held) returned none }
    invariant candidates.size == refusal_under.calls.count(call => call.result is some(none))

    match refusal_under(name, date, attempt, now, @timing) {
      none => candidates.push(name)
      some(:no_such_attempt) => {}
      some(error) => refusal = error
    }
  }

  if candidates.is_empty() { fail refusal }
  recorded_as = name_meant(candidates, rule, date, attempt) else fail :no_such_attempt

  // A repeat goes to the journal too, since a finding that can be read may not be durable yet.
  finding = Finding { rule: recorded_as, date, attempt, verdict, recorded_by, at: Clock.now() }
  match Journal.add_finding(finding) {
    :stored(first) => if first.verdict != verdict { fail :already_found(first) }
    :down(reason) => fail :journal_fault(reason)
    :timed_out | :canceled | :malformed | :cut_short(_) => fail :journal_fault("no answer")
  }
}

fn read_stored(name: Str, date: Date) -> (Records, List<Finding>) fails FindingError {
  match Journal.read_sweep(name, date) {
    :records(records, findings) => (Records(records), findings)
    :down(reason) => fail :journal_fault(reason)
    :timed_out | :canceled | :malformed | :cut_short(_) => fail :journal_fault("no answer")
  }
}

// Returns why the attempt that's recorded under this name takes no finding, or none if it does.
fn refusal_under(name: Str, date: Date, attempt: Int, now: Moment, timing: Timing) -> FindingError?
    fails FindingError {
  claim succeeds == last Journal.read_sweep(name, date) returned :records(_, _)
  claim succeeds or fails :journal_fault(_)
  claim if succeeds and result is none {
    last Journal.read_sweep(name, date) returned :records(stored, found) and any record in stored {
      record.attempt == attempt
        and (is_unconfirmed(record, now, timing) or found.any(other => other.attempt == attempt))
    }
  }

  // An unconfirmed attempt is never refused.
  claim if succeeds and result is not none {
    not (last Journal.read_sweep returned :records(stored, _)
      and stored.any(record => record.attempt == attempt)
      and stored.all(record => record.attempt != attempt or is_unconfirmed(record, now, timing)))
  }

  (records, findings) = read_stored(name, date)
  target =
    records.attempts.first_where(record => record.attempt == attempt) else return :no_such_attempt
  if findings.any(finding => finding.attempt == attempt) { return none }
  match target.status(now, timing) {
    some(:unconfirmed(..)) => none
    some(:under_way(_)) => :under_way
    else => :not_unconfirmed
  }
}

fn Verdict.detail(self) -> Str {
  match self {
    :executed(text) | :not_executed(text) => text
  }
}

// Returns the records as they count, now that these findings have been made.
fn apply_findings(take records: List<Record>, findings: [Finding]) -> List<Record> {
  claim all_count_as(records, findings, result)

  if findings.is_empty() { return records }
  by_attempt = Map.of(findings, finding => (finding.key(), finding))
  records.map(record => {
    if by_attempt.get(record.key()) is some(finding) { record.settled_by(finding) } else { record }
  })
}

// The record may have been given an outcome since the finding, but only an acceptance overrules it.
fn Record.settled_by(self, finding: Finding) -> Record {
  outcome: Outcome = match finding.verdict {
    :executed(confirmation) => :accepted(confirmation)
    :not_executed(reason) => :failed(reason)
  }

  match @state {
    :submitting(transfer) | :settled(transfer, :abandoned(_) | :failed(_)) => Record {
      ..self,
      at: finding.at,
      state: :settled(transfer, outcome),
    }
    :settled(_, :accepted(_)) | :no_balance(_) | :no_surplus | :link(..) => self
  }
}

spec fn all_count_as(stored: [Record], findings: [Finding], counted: [Record]) -> Bool {
  counted.size == stored.size
    and every at, record in stored { counts_as(record, findings, counted[at]) }
}

// Whether a record that's stored counts as `counted`. Only a finding that names it can change it.
spec fn counts_as(stored: Record, findings: [Finding], counted: Record) -> Bool {
  if stored.state is :settled(_, :accepted(_))
      or transfer_of(stored) is none
      or not findings.any(finding => is_about(finding, stored)) {
    counted == stored
  } else {
    is_same_attempt(counted, stored)
      and transfer_of(counted) == transfer_of(stored)
      and findings.any(finding => is_about(finding, stored) and is_as_found(counted, finding))
  }
}

spec fn is_same_attempt(a: Record, b: Record) -> Bool {
  a.rule == b.rule and a.date == b.date and a.attempt == b.attempt
}

spec fn is_about(finding: Finding, record: Record) -> Bool {
  finding.rule == record.rule and finding.date == record.date and finding.attempt == record.attempt
}

spec fn is_as_found(record: Record, finding: Finding) -> Bool {
  record.at == finding.at and match finding.verdict {
    :executed(text) => record.state is :settled(_, :accepted(confirmation)) and confirmation == text
    :not_executed(text) => record.state is :settled(_, :failed(reason)) and reason == text
  }
}

spec fn is_known_not_swept(stored: Record, findings: [Finding]) -> Bool {
  if transfer_of(stored) is not none and findings.any(finding => is_about(finding, stored)) {
    stored.state is not :settled(_, :accepted(_))
      and findings.any(finding => is_about(finding, stored) and finding.verdict is :not_executed(_))
  } else {
    not may_have_swept(stored)
  }
}
