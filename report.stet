// Reports what became of each sweep. A missed one is worked out from the calendar and not from a
// record, so it's reported even if no scheduler was running that day.

part of sweeps

// - `swept` holds the bank's confirmation.
// - `missed` holds the reason for the last failure, if an attempt was made. No money moved.
// - `under_way` has no outcome on record yet, and its action may still be running.
// - `unconfirmed` may or may not have been executed, so ask the bank.
// - `pending` hasn't gone through yet, and its cutoff is still to come, or may be.
pub type Status =
  | swept(Transfer, Text)
  | nothing_to_sweep
  | missed(Text?)
  | under_way(Transfer)
  | unconfirmed(Transfer, Text)
  | pending

pub Status is Shown {
  fn text(self) -> Text {
    match self {
      :swept(transfer, confirmation) =>
        "swept {transfer.amount} minor units of {transfer.currency}, as {confirmation}"
      :nothing_to_sweep => "nothing to sweep"
      :missed(reason) => "MISSED: {reason else "never attempted"}"
      :under_way(transfer) => "under way, for {transfer.amount} minor units of {transfer.currency}"
      :unconfirmed(transfer, reason) => "UNCONFIRMED, so ask the bank about {transfer.amount} minor units of {transfer.currency}: {reason}"
      :pending => "pending"
    }
  }
}

// `findings` are in the order of their attempts.
pub data Sweep { rule: Text, attempts: Int, status: Status, findings: List<Finding> = [] }

pub data JournalUnreadable { reason: Text }

JournalUnreadable is Shown {
  fn text(self) -> Text { "couldn't read the journal: {@reason}" }
}

// Lists the sweeps of a business date, by their rules' present names. It may be called while
// `run_until` is running.
pub fn Scheduler.report(self, date: Date) -> List<Sweep> fails JournalUnreadable
    uses Clock, Journal {
  // The clock comes first. Otherwise a sweep that was made between the two reads would seem missed.
  claim before read_clock { not Journal.read_date called }
  claim before status_of(_, _, time, timing) { read_clock returned time and timing == @timing }
  claim before Journal.read_date(asked) { asked == date }
  claim succeeds == Journal.read_date returned :records(_, _)

  // While the banks are open, no attempt is left out, for any rule that owns it.
  claim if succeeds and every _, bank in @banks { bank.is_open(date) } {
    last read_records(date) returned answer and every record in answer.0.attempts {
      every name in @owners(record.key(), @linked_rules(answer.0.links)) {
        result.any(sweep => sweep.rule == name)
      }
    }
  }

  now = read_clock()
  (records, findings) = read_records(date)
  linked = @linked_rules(records.links)
  histories = @attempts_by_rule(records.attempts, linked)
  findings_by_rule = @findings_by_rule(findings, linked)

  var sweeps = List<Sweep>()
  for name, history in histories {
    invariant if every _, bank in @banks { bank.is_open(date) } {
      every done, attempts in histories {
        _rest.has(done) or attempts.is_empty() or sweeps.any(sweep => sweep.rule == done)
      }
    }

    own = @sweeps_of(name, history, findings_by_rule.get(name) else [], date, now)
    spec earlier = sweeps
    sweeps.append(own)
    prove if not history.is_empty() and every _, bank in @banks { bank.is_open(date) } {
      sweeps[earlier.size].rule == name
    }
  }

  sweeps.sorted_by(sweep => sweep.rule[..])
}

// Has each rule that's put, and any other that the journal knows of.
fn Scheduler.attempts_by_rule(
  self,
  records: [Record],
  linked: LinkedRules,
) -> Map<Text, List<Record>> {
  claim every record in records {
    every name in @owners(record.key(), linked) {
      result.get(name) is some(own) and not own.is_empty()
    }
  }

  var histories = Map<Text, List<Record>>()
  for rule in @rules { histories[rule.name] = [] }
  for record in records {
    add_to_each(edit histories, @owners(record.key(), linked), record)
  }

  histories
}

fn add_to_each<T: Copy + Owned>(edit lists: Map<Text, List<T>>, names: [Text], item: T) {
  claim every name: Text {
    (lists.get(name) is some(list) and not list.is_empty())
      == (names.has(name) or ((old lists).get(name) is some(earlier) and not earlier.is_empty()))
  }

  for name in names { lists.get_or_insert(name, []).push(item) }
}

fn Scheduler.findings_by_rule(
  self,
  findings: [Finding],
  linked: LinkedRules,
) -> Map<Text, List<Finding>> {
  var by_rule = Map<Text, List<Finding>>()
  for finding in findings.sorted_by(finding => finding.attempt) {
    add_to_each(edit by_rule, @owners(finding.key(), linked), finding)
  }

  by_rule
}

// Returns what a date's report says about one rule, if anything.
fn Scheduler.sweeps_of(
  self,
  name: Str,
  history: [Record],
  findings: [Finding],
  date: Date,
  now: Moment,
) -> List<Sweep> {
  claim every sweep in result { sweep.rule == name }
  claim if not history.is_empty() and every _, bank in @banks { bank.is_open(date) } {
    not result.is_empty()
  }

  var sweeps = List<Sweep>()
  for at, (own, found) in separate_sweeps(history, findings) {
    invariant if at > 0
        and not history.is_empty()
        and every _, bank in @banks { bank.is_open(date) } {
      not sweeps.is_empty()
    }

    status = status_of(own, @deadline(name, own, date), now, @timing) else continue
    sweeps.push(Sweep { rule: name, attempts: own.size, status, findings: found })
  }

  sweeps
}

// A rule's records for a date are nearly always one sweep. But one that was renamed without giving
// its former name may have been swept under each, and neither transfer may hide the other.
fn separate_sweeps(history: [Record], findings: [Finding]) -> List<(List<Record>, List<Finding>)> {
  claim not result.is_empty()
  claim history.is_empty() or result.all(sweep => not sweep.0.is_empty())

  ended = history.filter(record => not record.state.is_failure())
  if ended.all(record => record.rule == ended[0].rule) { return [(copy history, copy findings)] }

  names = Set.of(history.map(record => record.rule)).keys().sorted()
  names.map(
    name => (
      history.filter(record => record.rule == name),
      findings.filter(finding => finding.rule == name),
    )
  )
}

// Returns a date's records, with its findings applied, and those findings.
fn read_records(date: Date) -> (Records, List<Finding>) fails JournalUnreadable {
  claim if succeeds {
    last Journal.read_date(date) returned :records(stored, found)
      and last apply_findings returned counted
      and all_count_as(stored, found, counted)
      and result.0 == Records(counted)
      and result.1 == found
  }

  match Journal.read_date(date) {
    :records(records, findings) => (Records(apply_findings(records, findings)), findings)
    :down(reason) => fail JournalUnreadable { reason }
    :timed_out | :canceled | :malformed => fail JournalUnreadable { reason: "no answer" }
  }
}

// Returns none if there's nothing to report, since no sweep was made and none is owed.
fn status_of(history: [Record], deadline: Moment?, now: Moment, timing: Timing) -> Status? {
  claim (result is some(:missed(_)))
    == (deadline is some(cutoff)
      and now >= cutoff
      and not history.any(record => may_have_swept(record) or record.state is :no_surplus))
  claim if result is some(:swept(transfer, confirmation)) {
    history.any(record => record.state == :settled(transfer, :accepted(confirmation)))
  }

  claim if result is some(:unconfirmed(transfer, _)) {
    history.any(record => is_unconfirmed(record, now, timing) and transfer_of(record) == transfer)
  }

  claim if result is some(:under_way(transfer)) {
    history.any(
      record => record.state == :submitting(transfer) and not is_unconfirmed(record, now, timing)
    )
  }

  claim if result is some(:nothing_to_sweep) { history.any(record => record.state is :no_surplus) }

  // A sweep that has a deadline is never left out, or still pending after it.
  claim if deadline is not none { result is not none }
  claim if result is some(:pending) { deadline is some(cutoff) and now < cutoff }

  // Nor is money that may have moved. No sweep has both kinds of record, as either one ends it.
  claim if history.any(record => may_have_swept(record))
      and not history.any(record => record.state is :no_surplus) {
    result is some(:swept(..) | :under_way(_) | :unconfirmed(..))
  }

  var last_failure: Text? = none
  for record in history.sorted_by(record => (record.attempt, record.at)) {
    if record.status(now, timing) is some(status) { return status }
    if record.state is :settled(_, :failed(reason)) | :no_balance(reason) { last_failure = reason }
  }

  if now < (try deadline) { :pending } else { :missed(last_failure) }
}

// Returns the status that this attempt gives its sweep, or none if it failed.
fn Record.status(self, now: Moment, timing: Timing) -> Status? {
  claim (result is some(:unconfirmed(..))) == is_unconfirmed(self, now, timing)

  match @state {
    :settled(transfer, :accepted(confirmation)) => :swept(transfer, confirmation)
    :settled(transfer, :abandoned(reason)) => :unconfirmed(transfer, reason)
    :submitting(transfer) if now - @at < timing.time_limit + time_to_start => :under_way(transfer)
    :submitting(transfer) => :unconfirmed(transfer, "no outcome has been recorded")
    :no_surplus => :nothing_to_sweep
    :settled(_, :failed(_)) | :no_balance(_) | :link(..) => none
  }
}

spec fn is_unconfirmed(record: Record, now: Moment, timing: Timing) -> Bool {
  record.state is :settled(_, :abandoned(_))
    or (record.state is :submitting(_) and now - record.at >= timing.time_limit + 5m)
}

spec fn transfer_of(record: Record) -> Transfer? {
  if record.state is :submitting(transfer) | :settled(transfer, _) { transfer } else { none }
}
