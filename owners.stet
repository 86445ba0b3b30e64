// Settles whose attempt it is, whatever names its rule has had.
//
// An attempt is recorded under one name, and sent with one that may differ, which then has a link
// to it. Its owners are the rules that have the name it's recorded under, or a name with a link to
// it. There's nearly always just one.
// - A run starts from a rule, and reads under every name that `with_all_names` gives it.
// - A report starts from an attempt, and lists it under each of its `owners`.
// - The list to chase has it once, under its `owner_to_chase`.
// - A finding starts from a name. It looks under `names_holding`, and `name_meant` breaks a tie.

part of sweeps

// Returns `name` itself if no rule here has had it.
fn Scheduler.present_name(self, name: Str) -> Str {
  claim every rule in @rules {
    if rule.has_name(name) { result == rule.name }
  }

  claim @places.has(name) or result == name

  if @places.get(name) is some(place) { @rules[place].name } else { name }
}

// Returns the names that may hold the records of the rule that has, or had, this name.
fn Scheduler.names_of(self, name: Str) -> List<Text> {
  claim result.has(name)
  claim every other in result { @present_name(other) == @present_name(name) }
  claim every rule in @rules {
    if rule.has_name(name) {
      every own in rule.names() { result.has(own) }
    }
  }

  if @places.get(name) is some(place) { @with_all_names(place).names() } else { [name] }
}

// Returns a rule with any names that it left out when it replaced another, since today's sweep may
// be recorded under one. They come last, so that a new sweep is recorded as it would be after a
// restart.
fn Scheduler.with_all_names(self, place: Size) -> Rule {
  require place < @rules.size
  claim every name: Text { result.has_name(name) == (@places.get(name) == place) }
  claim result.oldest_name() == @rules[place].oldest_name()
  claim identical(result, Rule { ..@rules[place], former_names: result.former_names })

  var rule = @rules[place]
  if @replaced_names.get(place) is some(names) {
    rule.former_names = rule.names() + names.keys().filter(name => @places.get(name) == place)
  }

  rule
}

// For each attempt, the present names of the rules that have a link to it.
type LinkedRules = Map<RecordKey, List<Text>>

fn Scheduler.linked_rules(self, links: [Link]) -> LinkedRules {
  claim every link in links {
    if @places.has(link.key.rule) {
      result.get(link.target) is some(names) and names.has(@present_name(link.key.rule))
    }
  }

  claim every key, names in result {
    every name in names {
      links.any(link => link.target == key and @present_name(link.key.rule) == name)
    }
  }

  var linked = LinkedRules()
  for link in links {
    if @places.get(link.key.rule) is some(place) {
      linked.get_or_insert(link.target, []).push_unique(@rules[place].name)
    }
  }

  linked
}

// Returns the names to report an attempt under. A name that no rule here has had is used only if no
// rule has a link to the attempt.
fn Scheduler.owners(self, key: RecordKey, linked: LinkedRules) -> List<Text> {
  spec by_link = linked.get(key) else []
  claim not result.is_empty()
  claim every name: Text {
    result.has(name)
      == (by_link.has(name)
        or (name == @present_name(key.rule) and (@places.has(key.rule) or by_link.is_empty())))
  }

  var names = copy (linked.get(key) else [])
  if names.is_empty() or @places.has(key.rule) { names.push_unique(@present_name(key.rule)) }
  names
}

// If two rules own an attempt, it's chased by the one that has the name it was sent with.
fn Scheduler.owner_to_chase(self, key: RecordKey, sent_with: Str, linked: LinkedRules) -> Text {
  owners = @owners(key, linked)
  preferred = @present_name(sent_with)
  if owners.has(preferred) { preferred } else { owners[owners.size - 1] }
}

// Returns the names that this rule's attempt may be recorded under. A scheduler that doesn't have
// the rule follows no links, as it lists each attempt under its record's own name.
fn Scheduler.names_holding(self, rule: Str, date: Date, attempt: Int) -> List<Text>
    fails FindingError {
  claim fails == read_stored failed _
  claim if succeeds {
    every name in @names_of(rule) { result.has(name) }
  }

  // Any other name is one that a link under the rule's names gives for this attempt.
  claim if succeeds {
    every name in result {
      @names_of(rule).has(name) or any read_stored(asked, day) returned answer {
        @names_of(rule).has(asked)
          and day == date
          and answer.0.links.any(link => (link.target.rule, link.target.attempt) == (name, attempt))
      }
    }
  }

  own = @names_of(rule)
  if not @places.has(rule) { return own }

  var names = own
  for name in own {
    for link in read_stored(name, date).0.links {
      if link.target.attempt == attempt { names.push_unique(link.target.rule) }
    }
  }

  names
}

// Each of `candidates` holds an attempt with this number that could take a finding. If there are
// several, the one that was sent with the `given` name is meant, or else the one that's under it.
fn name_meant(candidates: [Text], given: Str, date: Date, attempt: Int) -> Text?
    fails FindingError {
  claim if succeeds and result is some(name) { candidates.has(name) }
  claim if succeeds and result is none { candidates.size != 1 and not candidates.has(given) }

  if candidates is [only] { return only }

  var matches = List<Text>()
  for name in candidates {
    if was_sent_as(given, name, date, attempt) { matches.push(name) }
  }

  if matches is [only] { only } else if candidates.has(given) { given } else { none }
}

fn was_sent_as(name: Str, recorded_as: Str, date: Date, attempt: Int) -> Bool fails FindingError {
  read_stored(recorded_as, date).0.attempts.any(record => {
    record.attempt == attempt
      and record.state is :submitting(transfer) | :settled(transfer, _)
      and transfer.rule == name
  })
}
