// Submits cash sweeps before each bank's local cutoff, and reports what was swept and missed.

pub module

part bank, finding, folder_journal, journal, outflow, payers, report, retry, rule, run, sweep

import backoff
import codec
import grants
import io
import json { Json }
import runs
import semaphore { Semaphore, with_permit }
import sha256
import tasks
import time { Date, TimeOfDay }
import tzdata
import zone { LocalTime, Zone }
import ./attempt {
  Adds, Attempt, Updates, add_record, max_writes_of_each_kind, read_clock, time_to_start,
}

// Holds the banks and the rules. What has happened to each sweep is in the Journal.
pub type Scheduler {
  timing: Timing,
  banks: Map<Text, Bank> = Map(),
  rules: Map<Text, Rule> = Map(),
}
  claim every _, rule in @rules { @banks.has(rule.from.bank) }

// Calls `work` with an empty scheduler. Rules hold actions, which can't outlast this call, so make
// them inside `work`. Provide the Journal, and the ports that the actions use, around the call.
pub fn with_scheduler<R: Owned, E>(
  timing: Timing = Timing {},
  work: scope fn(edit Scheduler) -> R fails E,
) -> R fails E {
  runs.keeping(() => {
    var scheduler = Scheduler { timing }
    work(edit scheduler)
  })
}

// Adds a bank, or replaces the one that has its name.
pub fn Scheduler.put_bank(edit self, take bank: Bank) { @banks[bank.name] = bank }

// Adds a rule, or replaces the one that has its name. A sweep that's over isn't run again.
pub fn Scheduler.put_rule(edit self, take rule: Rule) fails SetupError {
  if not @banks.has(rule.from.bank) { fail :unknown_bank(rule.from.bank) }
  if rule.from == rule.to { fail :same_account(rule.name) }
  @rules[rule.name] = rule
}

pub fn Scheduler.rule(self, name: Str) -> read Rule? { @rules.get(name) }

fn Scheduler.bank_of(self, account: Account) -> read Bank {
  @banks.get(account.bank) else panic("a rule is stored only if its bank is")
}

// Why a bank or a rule was refused.
pub type SetupError =
  | unknown_zone(Text)
  | invalid_cutoff(Text)
  | unknown_bank(Text)
  | same_account(Text)

SetupError is Shown {
  fn text(self) -> Text {
    match self {
      :unknown_zone(name) =>
        "{name} isn't a known place's time zone: name a place, such as America/New_York"
      :invalid_cutoff(text) => "{text} isn't a cutoff: write a time after midnight, such as 17:30"
      :unknown_bank(name) => "no bank named {name} has been added"
      :same_account(rule) => "the rule {rule} sweeps an account into itself"
    }
  }
}
