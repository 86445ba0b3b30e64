// An attempt is recorded under one of its rule's names, which a later rule may leave out. So before
// it's sent, it gets a link under the rule's present name, and under its oldest. A rule's sweep is
// the attempts under its names, and those that the links under its names lead to.

part of sweeps

// Returns the key of the attempt that this links to, or none if it's an attempt itself.
fn Record.target(self) -> RecordKey? {
  claim if @state is :link(name, attempt) {
    result is some(key) and (key.rule, key.date, key.attempt) == (name, @date, attempt)
  } else {
    result is none
  }

  if @state is :link(name, attempt) { RecordKey { rule: name, date: @date, attempt } } else { none }
}

// `key` is the link's own.
data Link { key: RecordKey, target: RecordKey }

// The journal keeps links among the records. What's read is split here, so that no other code
// can take a link for an attempt.
type Records { attempts: List<Record> = [], links: List<Link> = [] }
  claim every record in @attempts { record.state is not :link(..) }

fn Records.new(take stored: List<Record>) -> Records {
  claim result.attempts == stored.filter(record => record.state is not :link(..))
  claim every link: Link {
    result.links.has(link)
      == stored.any(record => record.key() == link.key and record.target() == link.target)
  }

  claim result.size() == stored.size

  links = stored.filter_map(record => {
    target = try record.target()
    Link { key: record.key(), target }
  })

  stored.retain(record => record.state is not :link(..))
  Records { attempts: stored, links }
}

fn Records.size(self) -> Int { @attempts.size + @links.size }

// Returns the sweeps that have an attempt or a link here.
fn Records.sweeps(self) -> Set<SweepKey> {
  claim every sweep: SweepKey {
    result.has(sweep)
      == (@attempts.any(record => (record.rule, record.date) == (sweep.rule, sweep.date))
        or @links.any(link => (link.key.rule, link.key.date) == (sweep.rule, sweep.date)))
  }

  var sweeps = Set<SweepKey>()
  for record in @attempts { sweeps.add(record.key().sweep()) }
  for link in @links { sweeps.add(link.key.sweep()) }
  sweeps
}

fn Records.append(edit self, take other: Records) {
  claim @attempts == old @attempts + other.attempts and @links == old @links + other.links
  claim @attempts.all(record => not may_have_swept(record))
    == ((old @attempts).all(record => not may_have_swept(record))
      and other.attempts.all(record => not may_have_swept(record)))

  @attempts.append(take other.attempts)
  @links.append(take other.links)
}

// Returns the attempts that these links lead to, apart from any that are here already, or none if
// the journal can't be read.
fn follow_links(records: Records) -> List<Record>? {
  claim before read_sweeps(sweeps) {
    sweeps.all(sweep => records.links.any(link => link.target.sweep() == sweep))
  }

  // Each link is followed, and nothing else is returned.
  claim if result is some(attempts) {
    last read_sweeps(sweeps) returned some(stored) and every link in records.links {
      if not records.attempts.any(record => record.key() == link.target) {
        sweeps.has(link.target.sweep())
          and stored.attempts.all(record => record.key() != link.target or attempts.has(record))
      }
    }
  }

  claim if result is some(attempts) {
    last read_sweeps returned some(stored) and every record in attempts {
      stored.attempts.has(record) and records.links.any(link => link.target == record.key())
    }
  }

  wanted = missing_targets(records)
  (try read_sweeps(sweeps_holding(wanted))).attempts.filter(record => wanted.has(record.key()))
}

fn missing_targets(records: Records) -> Set<RecordKey> {
  claim every key: RecordKey {
    result.has(key)
      == (records.links.any(link => link.target == key)
        and not records.attempts.any(record => record.key() == key))
  }

  var targets = Set<RecordKey>()
  for link in records.links { targets.add(link.target) }
  if targets.is_empty() { return targets }

  for record in records.attempts { _ = targets.swap_remove(record.key()) }

  targets
}

fn sweeps_holding(keys: Set<RecordKey>) -> List<SweepKey> {
  claim every key in keys { result.has(key.sweep()) }
  claim every sweep in result {
    any key in keys { key.sweep() == sweep }
  }

  var sweeps = Set<SweepKey>()
  for key in keys { sweeps.add(key.sweep()) }
  sweeps.keys()
}
