// An attempt is recorded under one of its rule's names, which a later rule may leave out. So before
// it's sent, it gets a link under the rule's present name, and under its oldest. A rule's sweep is
// the attempts under its names, and those that the links under its names lead to.

part of sweeps

// The reason that's recorded for an attempt which wasn't sent because of a rival's.
const gave_way = "another scheduler was attempting the same sweep"

type RecordKey = (Text, Date, Int)

// Returns the key of the attempt that this links to, or none if it's an attempt itself.
fn Record.target(self) -> RecordKey? {
  if @state is :link(name, attempt) { (name, @date, attempt) } else { none }
}

// Returns the attempts that the links among these records lead to, apart from any that are among
// them too, or none if the journal can't be read.
fn follow_links(records: [Record]) -> List<Record>? {
  links = records.filter_map(record => record.target())
  if links.is_empty() { return [] }

  known = Set.of(records.map(record => record.key()))
  wanted = Set.of(links.filter(key => not known.has(key)))
  var attempts = List<Record>()
  for sweep in Set.of(wanted.keys().map(((rule, date, _)) => SweepKey { rule, date })) {
    history = try read_history(sweep.rule, sweep.date)
    attempts.append(history.filter(record => wanted.has(record.key())))
  }

  attempts
}

// Returns why an attempt that's on record mustn't be sent, or none if it may be.
//
// Schedulers that record a sweep under different names don't compete for one key. But each stores
// its links before it looks again, so at least one of them sees the other.
fn Rule.reason_to_give_way(self, attempt: Attempt, last_look: Moment) -> Str? {
  if not attempt.is_linked {
    return "the attempt couldn't be recorded under all its names"
  }

  // With one name, a rival's link would have taken this attempt's number.
  if @names().size == 1 { return none }

  loop {
    history = @read_attempts(attempt.transfer.date) else return "the journal couldn't be read"
    rivals = history.records.filter(record => record.is_rival_of(attempt))
    if rivals.is_empty() { return none }

    // Two attempts that see each other mustn't both give way, or they might do so until the cutoff.
    // So the one whose record's name comes first waits for the other to be settled.
    is_first =
      rivals.all(rival => rival.state is :submitting(_) and rival.rule > attempt.recorded_as)
    if not is_first or Clock.now() >= last_look or tasks.sleep(time_to_give_way) is not :woke {
      return gave_way
    }
  }
}

// Even a failure is a rival if its number is as high. Otherwise two transfers could be sent with
// one number, and a finding about one could settle the other.
fn Record.is_rival_of(self, attempt: Attempt) -> Bool {
  if (@rule, @attempt) == (attempt.recorded_as, attempt.number) { return false }
  if @state is :settled(_, :failed(reason)) and reason == gave_way { return false }
  not @state.can_retry() or @attempt >= attempt.number
}

// For each attempt, the present names of the rules that have a link to it.
type Heirs = Map<RecordKey, List<Text>>

fn Scheduler.heirs_among(self, records: [Record]) -> Heirs {
  var heirs = Heirs()
  for record in records {
    if record.target() is some(key) and @places.has(record.rule) {
      heirs.get_or_insert(key, []).push_unique(@present_name(record.rule))
    }
  }

  heirs
}

// Returns the names to report an attempt under. A name that no rule here has had is used only if no
// rule has a link to the attempt.
fn Scheduler.owners(self, key: RecordKey, heirs: Heirs) -> List<Text> {
  var names = copy (heirs.get(key) else [])
  if names.is_empty() or @places.has(key.0) { names.push_unique(@present_name(key.0)) }
  names
}
