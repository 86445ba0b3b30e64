// Submits cash sweeps before each bank's local cutoff, and reports what was swept and missed.

pub module

part bank
part chase
part deadline
part finding
part folder_journal
part history
part journal
part link
part outflow
part owners
part payers
part report
part retry
part rivals
part rule
part run
part surplus
part sweep
part turns

import backoff
import codec
import grants
import io
import json { Json }
import runs
import semaphore { Semaphore, with_permit }
import sha256
import tasks
import time { Date, TimeOfDay }
import tzdata
import zone { LocalTime, Zone }
import ./attempt {
  Adds, Attempt, Updates, add_record, max_writes_of_each_kind, read_clock, time_to_start,
}

// Holds the banks and the rules. What has happened to each sweep is in the Journal.
pub type Scheduler {
  timing: Timing,
  banks: Map<Text, Bank> = Map(),
  rules: List<Rule> = [],  // in the order that they were added
  // For each name, present or former, the place in `rules` of the last rule that had it.
  places: Map<Text, Size> = Map(),
  // For a place in `rules`, the names of the rules that have been replaced there.
  replaced_names: Map<Size, Set<Text>> = Map(),
}
  claim every rule in @rules { @banks.has(rule.from.bank) }
  claim every name, place in @places {
    place < @rules.size
      and (@rules[place].has_name(name)
        or (@replaced_names.get(place) is some(names) and names.has(name)))
  }

  // Each of a rule's names leads to it, so no two rules share one.
  claim every place, rule in @rules {
    @places.get(rule.name) == place
      and every name in rule.former_names { @places.get(name) == place }
  }

// Calls `work` with an empty scheduler. Rules hold actions, which can't outlast this call, so make
// them inside `work`. Provide the Journal, and the ports that the actions use, around the call.
pub fn with_scheduler<R: Owned, E>(
  timing: Timing = Timing {},
  work: scope fn(edit Scheduler) -> R fails E,
) -> R fails E {
  runs.keeping(() => {
    var scheduler = Scheduler { timing }
    work(edit scheduler)
  })
}

// Adds a bank, or replaces the one that has its name.
pub fn Scheduler.put_bank(edit self, take bank: Bank) { @banks[bank.name] = bank }

// Adds a rule, or replaces the one that's put under its present name or a former one, and takes
// that rule's place in the order. A sweep that's over isn't run again.
pub fn Scheduler.put_rule(edit self, take rule: Rule) fails SetupError {
  claim if fails { identical(self, old self) }

  // It takes the place of the one rule that's put under one of its names, and no other rule moves.
  claim if succeeds {
    every place, other in old @rules {
      identical(@rules[place], if rule.has_name(other.name) { rule } else { other })
    }
  }

  claim if succeeds {
    if (old @rules).any(other => rule.has_name(other.name)) {
      @rules.size == (old @rules).size
    } else {
      @rules.size == (old @rules).size + 1 and identical(@rules[@rules.size - 1], rule)
    }
  }

  // A name is refused only if it's in the way.
  claim if fails :name_in_use(name) { (old self).is_in_the_way(name, rule) }
  claim (succeeds or fails :name_in_use(_)) == (@banks.has(rule.from.bank) and rule.from != rule.to)

  if not @banks.has(rule.from.bank) { fail :unknown_bank(rule.from.bank) }
  if rule.from == rule.to { fail :same_account(rule.name) }

  place = @place_for(rule)
  if place < @rules.size {
    @replaced_names.get_or_insert(place, Set()).extend(@rules[place].names())
    prove every name, at in @places { at != place or @replaced_names[place].has(name) }
  }

  point_names_at(edit @places, rule, place)
  if place < @rules.size { @rules[place] = rule } else { @rules.push(rule) }
}

// Returns the place of the rule that this one replaces, or else the next that's free.
fn Scheduler.place_for(self, rule: Rule) -> Size fails SetupError {
  claim succeeds or (fails :name_in_use(name) and @is_in_the_way(name, rule))
  claim if succeeds {
    result == @rules.size or (result < @rules.size and rule.has_name(@rules[result].name))
  }

  claim if succeeds {
    every place, other in @rules {
      place == result
        or (not rule.has_name(other.name)
          and every name in other.former_names { not rule.has_name(name) })
    }
  }

  names = rule.names()
  replaced = names.first_where(name => @rule(name) is not none)
  place = if replaced is some(name) { @places[name] } else { @rules.size }
  if names.first_where(name => @rule(name) is not none and @places[name] != place) is some(second) {
    fail :name_in_use(second)
  }

  for name in names {
    if @places.get(name) is some(other) and other != place and @rules[other].has_name(name) {
      fail :name_in_use(name)
    }
  }

  place
}

// Whether this is the name of one of two rules that `rule` would replace, or a former name of one
// that it wouldn't.
spec fn Scheduler.is_in_the_way(self, name: Str, rule: Rule) -> Bool {
  rule.has_name(name) and any place, holder in @rules {
    if rule.has_name(holder.name) {
      holder.name == name and any at, other in @rules { at != place and rule.has_name(other.name) }
    } else {
      holder.former_names.has(name)
    }
  }
}

fn point_names_at(edit places: Map<Text, Size>, rule: Rule, place: Size) {
  claim places.get(rule.name) == place
  claim every name in rule.former_names { places.get(name) == place }
  claim every name: Text {
    places.get(name) == if rule.has_name(name) { place } else { (old places).get(name) }
  }

  for at, name in rule.former_names {
    invariant every other: Text {
      places.get(other)
        == if rule.former_names[..at].has(other) { place } else { (old places).get(other) }
    }

    places[name] = place
  }

  places[rule.name] = place
}

// Finds a rule by its present name.
pub fn Scheduler.rule(self, name: Str) -> read Rule? {
  rule = @rules[try @places.get(name)]
  if rule.name == name { rule } else { none }
}

fn Scheduler.bank_of(self, account: Account) -> read Bank {
  @banks.get(account.bank) else panic("a rule is stored only if its bank is")
}

// Why a bank or a rule was refused.
pub type SetupError =
  | unknown_zone(Text)
  | invalid_cutoff(Text)
  | unknown_bank(Text)
  | same_account(Text)
  | name_in_use(Text)

SetupError is Shown {
  fn text(self) -> Text {
    match self {
      :unknown_zone(name) =>
        "{name} isn't a known place's time zone: name a place, such as America/New_York"
      :invalid_cutoff(text) => "{text} isn't a cutoff: write a time after midnight, such as 17:30"
      :unknown_bank(name) => "no bank named {name} has been added"
      :same_account(rule) => "the rule {rule} sweeps an account into itself"
      :name_in_use(name) => "{name} is another rule's name, or one of its former names"
    }
  }
}
