// Reads what has become of one rule's sweep on one date, and chooses where its next attempt goes.

part of sweeps

// `attempts` are those under the rule's names, and those that the links there lead to. The next one
// is to be recorded at `next_key`, with a link to it at each of `link_keys`.
type History { attempts: List<Record>, next_key: RecordKey, link_keys: List<RecordKey> }
  claim every record in @attempts { record.state is not :link(..) }

// Returns none if the journal can't be read.
fn Rule.read_history(self, date: Date) -> History? {
  // Every name is read, and nothing else counts but what its links lead to.
  claim if result is some(history) {
    last read_under_each(names, day) returned some(own)
      and (names, day) == (@names(), date)
      and last follow_links(own.0) returned some(linked)
      and history.attempts == own.0.attempts + linked
  }

  // The next attempt gets the first free key under one of the rule's names. If it's the sweep's
  // first, that's the oldest.
  claim if result is some(history) {
    key = history.next_key
    @has_name(key.rule)
      and key.date == date
      and is_first_free(key)
      and (key.rule == @oldest_name() or key.attempt > 1)
  }

  // It can be found by the name that it's sent with, and by the oldest.
  claim if result is some(history) {
    every name in [@name[..], @oldest_name()] {
      name == history.next_key.rule or history.link_keys.any(key => key.rule == name)
    }
  }

  claim if result is some(history) and history.attempts.all(record => not may_have_swept(record)) {
    every name in @names() { was_read_as_not_swept(name, date) }
  }

  (records, ends) = try read_under_each(@names(), date)
  linked = try follow_links(records)
  next_key = choose_next_key(ends)
  link_keys = @link_keys(ends, next_key)

  var attempts = take records.attempts
  attempts.append(linked)
  History { attempts, next_key, link_keys }
}

// Where one name's records for a date end.
type NameEnd { free_key: RecordKey, ends_in_link: Bool }
  claim if @ends_in_link { @free_key.attempt > 1 }

// Returns all these names' records, and where each name's end.
fn read_under_each(names: [Text], date: Date) -> (Records, List<NameEnd>)? {
  claim before read_sweep(sweep) { names.has(sweep.rule) and sweep.date == date }
  claim if result is some((all, _)) {
    is_all_that_was_read(all)
      and every name in names { read_sweep(SweepKey { rule: name, date }) returned some(_) }
  }

  claim if result is some((all, _)) and all.attempts.all(record => not may_have_swept(record)) {
    every name in names { was_read_as_not_swept(name, date) }
  }

  claim if result is some((_, ends)) {
    ends.size == names.size and every at, end in ends {
      (end.free_key.rule, end.free_key.date) == (names[at], date) and is_first_free(end.free_key)
    }
  }

  claim if result is some((_, ends)) {
    every name in names { ends.any(end => end.free_key.rule == name) }
  }

  var all = Records {}, ends = List<NameEnd>()
  for at, name in names {
    invariant if all.attempts.all(record => not may_have_swept(record)) {
      every done in names[..at] { was_read_as_not_swept(done, date) }
    }

    records = try read_sweep(SweepKey { rule: name, date })
    ends.push(NameEnd {
      free_key: RecordKey { rule: name, date, attempt: records.size() + 1 },
      ends_in_link: records.links.any(link => link.key.attempt == records.size()),
    })

    all.append(records)
  }

  (all, ends)
}

// `ends` has each of a rule's names, oldest first.
//
// A sweep begins under the oldest. Schedulers from before and after a rename both know that one, so
// they ask the journal for the same keys, and only one gets each. A sweep that was begun under
// another name carries on there, which is the name with the most records.
//
// Links count as records, so that name may tie with one that only links to it. A name that ends in
// a link loses the tie, to keep the attempts together. Some get no links, such as `no_surplus`, so
// a scheduler that has just their name would miss one that moved, and make the sweep after all.
fn choose_next_key(ends: [NameEnd]) -> RecordKey {
  require not ends.is_empty()
  claim ends.any(end => end.free_key == result)
  claim result == ends[0].free_key or result.attempt > 1

  var chosen = 0
  for at, end in ends {
    lead = end.free_key.attempt - ends[chosen].free_key.attempt
    if lead > 0 or (lead == 0 and ends[chosen].ends_in_link) { chosen = at }
  }

  ends[chosen].free_key
}

// Returns where the attempt at `next_key` needs links: under the present name, and the oldest.
fn Rule.link_keys(self, ends: [NameEnd], next_key: RecordKey) -> List<RecordKey> {
  claim every end in ends {
    name = end.free_key.rule
    result.has(end.free_key)
      == (name != next_key.rule and (name == @name or name == @oldest_name()))
  }

  var keys = List<RecordKey>()
  for end in ends {
    name = end.free_key.rule
    if name != next_key.rule and (name == @name or name == @oldest_name()) {
      keys.push(end.free_key)
    }
  }

  keys
}

// Returns a sweep's records, with their findings applied, or none if the journal can't be read.
fn read_sweep(sweep: SweepKey) -> Records? {
  claim if result is some(split) {
    last Journal.read_sweep(sweep.rule, sweep.date) returned :records(stored, found)
      and last apply_findings returned counted
      and all_count_as(stored, found, counted)
      and split == Records(counted)
  }

  claim if result is some(split) {
    last Journal.read_sweep(sweep.rule, sweep.date) returned :records(stored, found)
      and split.size() == stored.size
      and (split.attempts.any(record => may_have_swept(record))
        or stored.all(record => is_known_not_swept(record, found)))
  }

  answer = Journal.read_sweep(sweep.rule, sweep.date)
  :records(records, findings) = answer else {
    if answer is not :canceled {
      Log.line("couldn't read the records of {sweep.rule}: {answer}")
    }

    return none
  }

  Records(apply_findings(records, findings))
}

fn read_sweeps(sweeps: [SweepKey]) -> Records? {
  claim before read_sweep(asked) { sweeps.has(asked) }
  claim if result is some(records) {
    is_all_that_was_read(records) and every sweep in sweeps { read_sweep(sweep) returned some(_) }
  }

  var records = Records {}
  for sweep in sweeps { records.append(try read_sweep(sweep)) }
  records
}

spec fn is_all_that_was_read(records: Records) -> Bool {
  records.attempts == read_sweep.calls.flat_map(call => (call.result else none)?.attempts else [])
    and records.links == read_sweep.calls.flat_map(call => (call.result else none)?.links else [])
}

spec fn is_first_free(key: RecordKey) -> Bool {
  any Journal.read_sweep(name, date) returned :records(stored, _) {
    (name, date) == (key.rule, key.date) and key.attempt == stored.size + 1
  }
}

// Whether the journal has shown that this name's attempts moved no money, or were found not to
// have.
spec fn was_read_as_not_swept(name: Str, date: Date) -> Bool {
  any Journal.read_sweep(asked, day) returned :records(stored, findings) {
    (asked, day) == (name, date) and stored.all(record => is_known_not_swept(record, findings))
  }
}
