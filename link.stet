// An attempt is recorded under one of its rule's names, which a later rule may leave out. So before
// it's sent, it gets a link under the rule's present name, and under its oldest. A rule's sweep is
// the attempts under its names, and those that the links under its names lead to.

part of sweeps

// The reason that's recorded for an attempt which wasn't sent because of a rival's.
const gave_way = "another scheduler was attempting the same sweep"

// Returns the key of the attempt that this links to, or none if it's an attempt itself.
fn Record.target(self) -> RecordKey? {
  if @state is :link(name, attempt) { RecordKey { rule: name, date: @date, attempt } } else { none }
}

fn Record.links_to(self, sweep: SweepKey) -> Bool {
  @state is :link(name, _) and (name, @date) == (sweep.rule, sweep.date)
}

// Returns the attempts that the links among these records lead to, apart from any that are among
// them too, or none if the journal can't be read.
fn follow_links(records: [Record]) -> List<Record>? {
  claim before read_sweeps(sweeps) {
    sweeps.all(sweep => records.any(link => link.links_to(sweep)))
  }

  // Each link is followed, and nothing else is returned.
  claim if result is some(attempts) {
    last read_sweeps(sweeps) returned some(stored) and every link in records {
      if link.target() is some(key) and not records.any(record => record.key() == key) {
        sweeps.has(key.sweep())
          and stored.all(record => record.key() != key or attempts.has(record))
      }
    }
  }

  claim if result is some(attempts) {
    last read_sweeps returned some(stored) and every record in attempts {
      stored.has(record) and records.any(link => link.target() == record.key())
    }
  }

  wanted = missing_targets(records)
  (try read_sweeps(sweeps_holding(wanted))).filter(record => wanted.has(record.key()))
}

fn missing_targets(records: [Record]) -> Set<RecordKey> {
  claim every key: RecordKey {
    result.has(key)
      == (records.any(link => link.target() == key)
        and not records.any(record => record.key() == key))
  }

  var targets = Set<RecordKey>()
  for link in records {
    if link.target() is some(key) { targets.add(key) }
  }

  if targets.is_empty() { return targets }
  for at, record in records {
    invariant every key: RecordKey {
      targets.has(key)
        == (records.any(link => link.target() == key)
          and not records[..at].any(seen => seen.key() == key))
    }

    _ = targets.swap_remove(record.key())
  }

  targets
}

fn sweeps_holding(keys: Set<RecordKey>) -> List<SweepKey> {
  claim every key in keys { result.has(key.sweep()) }
  claim every sweep in result {
    any key in keys { key.sweep() == sweep }
  }

  var sweeps = Set<SweepKey>()
  for key in keys { sweeps.add(key.sweep()) }
  sweeps.keys()
}

// Returns why an attempt that's on record mustn't be sent, or none if it may be.
//
// Schedulers that record a sweep under different names don't compete for one key. But each stores
// its links before it looks again, so at least one of them sees the other.
fn Rule.reason_to_give_way(self, attempt: Attempt, last_look: Moment) -> Str? {
  claim if result is none {
    attempt.is_linked
      and (@names().size == 1
        or (last Rule.read_history(_, attempt.transfer.date) returned some(history)
          and history.attempts.all(record => {
            not may_have_swept(record) or record.key() == attempt.key
          })))
  }

  if not attempt.is_linked {
    return "the attempt couldn't be recorded under all its names"
  }

  // With one name, a rival's link would have taken this attempt's number.
  if @names().size == 1 { return none }

  loop {
    history = @read_history(attempt.transfer.date) else return "the journal couldn't be read"
    rivals = history.attempts.filter(record => record.is_rival_of(attempt))
    if rivals.is_empty() { return none }

    // Two attempts that see each other mustn't both give way, or they might do so until the cutoff.
    // So the one whose record's name comes first waits for the other to be settled.
    is_first = rivals.all(rival => rival.state is :submitting(_) and rival.rule > attempt.key.rule)
    if not is_first or Clock.now() >= last_look or tasks.sleep(time_to_give_way) is not :woke {
      return gave_way
    }
  }
}

// Even a failure is a rival if its number is as high. Otherwise two transfers could be sent with
// one number, and a finding about one could settle the other.
fn Record.is_rival_of(self, attempt: Attempt) -> Bool {
  if @key() == attempt.key { return false }
  if @state is :settled(_, :failed(reason)) {
    reason != gave_way and @attempt >= attempt.key.attempt
  } else {
    not @state.can_retry()
  }
}

// For each attempt, the present names of the rules that have a link to it.
type Heirs = Map<RecordKey, List<Text>>

fn Scheduler.heirs_among(self, records: [Record]) -> Heirs {
  claim every record in records {
    if record.target() is some(key) and @places.has(record.rule) {
      result.get(key) is some(names) and names.has(@present_name(record.rule))
    }
  }

  claim every key, names in result {
    every name in names {
      records.any(record => record.target() == key and @present_name(record.rule) == name)
    }
  }

  var heirs = Heirs()
  for record in records {
    if record.target() is some(key) and @places.has(record.rule) {
      heirs.get_or_insert(key, []).push_unique(@present_name(record.rule))
    }
  }

  heirs
}

// Returns the names to report an attempt under. A name that no rule here has had is used only if no
// rule has a link to the attempt.
fn Scheduler.owners(self, key: RecordKey, heirs: Heirs) -> List<Text> {
  spec linked = heirs.get(key) else []
  claim not result.is_empty()
  claim every name: Text {
    result.has(name)
      == (linked.has(name)
        or (name == @present_name(key.rule) and (@places.has(key.rule) or linked.is_empty())))
  }

  var names = copy (heirs.get(key) else [])
  if names.is_empty() or @places.has(key.rule) { names.push_unique(@present_name(key.rule)) }
  names
}
