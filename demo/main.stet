// Runs a business day at three pretend banks, whose cutoffs are all three seconds away. Run it
// again with the same folder, and nothing is swept twice, though Tokyo gets a new cutoff to try
// for.

import grants
import io
import sweeps { Account, AmountRule, Bank, FolderJournal, Journal, Outcome, Rule, Timing, Transfer }
import time { Date }

// Stands for the banks' APIs. London is busy at first, and Tokyo is down all day.
shared port Gateway = PretendGateway { send }

type PretendGateway { london_calls: Int = 0 }

fn PretendGateway.send(edit self, transfer: Transfer) -> Outcome {
  if transfer.from.bank == "Tokyo" { return :failed("down for maintenance") }
  @london_calls += 1
  if @london_calls <= 2 { :failed("busy") } else { :accepted("LDN-{@london_calls}") }
}

fn submit(transfer: Transfer) -> Outcome {
  outcome = Gateway.send(transfer)
  Console.print("  sent {transfer.rule}: {outcome}")
  outcome
}

// A real bank has a fixed cutoff, as in `Bank("London", "Europe/London", "17:00", holidays)`.
fn bank_closing_at(cutoff: Moment, name: Str, zone_name: Str) -> Bank {
  in_zone = Bank(name, zone_name, "12:00")
  Bank(name, zone_name, "{in_zone.zone.to_local(cutoff).time}", weekend: [])
}

fn one_day_rule(bank: Bank, date: Date, currency: Str, take amount: AmountRule) -> Rule {
  Rule {
    name: "{bank.name} to pool",
    from: Account { bank: bank.name, number: "operating" },
    to: Account { bank: "Head office", number: "{currency} pool" },
    currency,
    amount,
    minutes_before_cutoff: 30,
    first_date: date,
    last_date: date,
    submit,
  }
}

fn run_day(edit scheduler: sweeps.Scheduler) {
  cutoff = Clock.now() + 3s
  london = bank_closing_at(cutoff, "London", "Europe/London")
  tokyo = bank_closing_at(cutoff, "Tokyo", "Asia/Tokyo")
  var new_york = bank_closing_at(cutoff, "New York", "America/New_York")
  new_york.holidays.add(new_york.date_at(cutoff))

  scheduler.put_bank(london)
  scheduler.put_bank(tokyo)
  scheduler.put_bank(new_york)
  scheduler.put_rule(
    one_day_rule(london, london.date_at(cutoff), "GBP", :surplus(100_000, _ => :available(350_000)))
  )
  scheduler.put_rule(one_day_rule(tokyo, tokyo.date_at(cutoff), "JPY", :fixed(9_000_000)))
  scheduler.put_rule(one_day_rule(new_york, new_york.date_at(cutoff), "USD", :fixed(500_000)))

  Console.print("Running until the cutoffs. New York is closed for a holiday.")
  scheduler.run_until(cutoff)

  for date in new_york.date_at(cutoff).through(tokyo.date_at(cutoff)) {
    for sweep in scheduler.report(date) {
      Console.print(
        "{date} {sweep.rule}: {sweep.status} ({sweep.attempts.with_noun("attempt", "attempts")})"
      )
    }
  }
}

fn main() -> u8 {
  [folder] = Env.args() else {
    Log.line("give the folder to keep the journal in")
    return 2
  }

  // Making it here would pass a lost journal off as an empty one.
  if not io.exists("{folder}") {
    Log.line("the journal's folder is missing, so make it if this is the first run")
    return 1
  }

  with Journal = FolderJournal(grants.writable("{folder}")), Gateway = PretendGateway {} {
    sweeps.with_scheduler(Timing { first_wait: 200ms }, run_day)
  }

  0
}
