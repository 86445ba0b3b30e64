import tasks
import time { Date }
import ./sweeps { Account, Bank, Outcome, Rule, Transfer }

pub fn date(text: Str) -> Date { Date.parse(text) else panic("not a date") }

// Reads a time in UTC, such as "2027-03-01 17:00:00".
pub fn utc(text: Str) -> Moment { time.parse("{text}Z") else panic("not a time") }

pub fn london(holidays: [Date] = []) -> Bank { Bank("London", "Europe/London", "17:00", holidays) }

// A rule that sweeps 500 from an account of its own, half an hour before the cutoff.
pub fn sample_rule(
  name: Str,
  take submit: later fn(Transfer) -> Outcome,
  bank: Str = "London",
) -> Rule {
  Rule {
    name,
    from: Account { bank, number: "{name} account" },
    to: Account { bank: "Head office", number: "pool" },
    currency: "GBP",
    amount: :fixed(500),
    minutes_before_cutoff: 30,
    first_date: date("2027-03-01"),
    submit,
  }
}

pub fn accept(_transfer: Transfer) -> Outcome { :accepted("ok") }

// What the sample rule named "daily" submits on its first date.
pub fn sample_transfer() -> Transfer {
  Transfer {
    rule: "daily",
    date: date("2027-03-01"),
    from: Account { bank: "London", number: "daily account" },
    to: Account { bank: "Head office", number: "pool" },
    currency: "GBP",
    amount: 500,
  }
}

pub fn wait_until(utc_time: Str) { _ = tasks.sleep(utc(utc_time) - Clock.now()) }
