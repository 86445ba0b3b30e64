// A sweep that has only failed stays in its date's report, whatever becomes of its rule.

import sim
import sweeps {
  Account, Bank, FakeJournal, Journal, Record, Rule, Scheduler, State, Status, Sweep, Transfer,
  with_scheduler,
}
import tasks
import ../helpers { date, london, sample_rule, sample_transfer, utc, wait_until }
import ./desk { monday }

with Journal = FakeJournal {}

fn loan() -> Rule {
  Rule { ..sample_rule("loan", _ => :failed("account closed")), first_date: date("2027-03-08") }
}

// Stands for a process that has only "loan", and runs on Monday until `end`.
fn run_loan_until(end: Str) {
  wait_until("2027-03-15 16:00:00")
  with_scheduler(scheduler => {
    scheduler.put_bank(london())
    scheduler.put_rule(loan())
    scheduler.run_until(utc("2027-03-15 {end}"))
  })
}

type Retirement = ended | postponed | dropped

test "a miss stays in the report when its rule is retired, until the date is made a holiday" {
  run_loan_until("17:00:00")
  with_scheduler(scheduler => {
    scheduler.put_bank(london())
    match each(Retirement.all) {
      :ended => scheduler.put_rule(Rule { ..loan(), last_date: date("2027-03-12") })
      :postponed => scheduler.put_rule(Rule { ..loan(), first_date: date("2027-03-16") })
      :dropped => {}
    }

    expect scheduler.report(monday)
      == [Sweep { rule: "loan", attempts: 11, status: :missed("account closed") }]

    scheduler.put_bank(london([monday]))
    expect scheduler.report(monday) == []
  })
}

test "a miss stays listed when its rule moves to a bank that was closed, until its own is too" {
  run_loan_until("17:00:00")
  with_scheduler(scheduler => {
    scheduler.put_bank(london())
    scheduler.put_bank(Bank("Dublin", "Europe/Dublin", "17:00", [monday]))
    scheduler.put_rule(Rule { ..loan(), from: Account { bank: "Dublin", number: "main" } })
    expect scheduler.report(monday)
      == [Sweep { rule: "loan", attempts: 11, status: :missed("account closed") }]

    scheduler.put_bank(london([monday]))
    expect scheduler.report(monday) == []
  })
}

test "a dropped rule's sweep is pending until its bank's cutoff, and only on its own date" {
  sim.set_max_delay(0ms)
  run_loan_until("16:40:00")
  with_scheduler(scheduler => {
    scheduler.put_bank(london())
    wait_until("2027-03-15 16:59:59")
    expect scheduler.report(monday) is [Sweep { rule: "loan", status: :pending, .. }]
    wait_until("2027-03-15 17:00:00")
    expect scheduler.report(monday) is [Sweep { status: :missed(some("account closed")), .. }]
    wait_until("2027-03-16 18:00:00")
    expect scheduler.report(date("2027-03-16")) == []
  })
}

test "a dropped rule's sweep that names no bank is pending until 12:00 UTC on the next day" {
  sim.set_max_delay(0ms)
  wait_until("2027-03-15 16:00:00")
  with_scheduler(scheduler => {
    scheduler.put_bank(london())
    scheduler.put_rule(Rule {
      ..loan(),
      name: "rest",
      amount: :surplus(1000, _ => :unavailable("offline")),
    })

    scheduler.run_until(utc("2027-03-15 17:00:00"))
  })

  with_scheduler(scheduler => {
    scheduler.put_bank(london())
    wait_until("2027-03-16 11:59:59")
    expect scheduler.report(monday) == [Sweep { rule: "rest", attempts: 11, status: :pending }]
    wait_until("2027-03-16 12:00:00")
    expect scheduler.report(monday)
      == [Sweep { rule: "rest", attempts: 11, status: :missed("offline") }]
  })
}

test "a sweep that names no bank is reported even on the last date that there is" {
  last = date("9999-12-31")
  Journal.records = [
    Record { rule: "rest", date: last, attempt: 1, at: Clock.now(), state: :no_balance("offline") },
  ]
  expect with_scheduler(scheduler => scheduler.report(last)) is [Sweep { status: :pending, .. }]
}

// The rest draws a sweep's failures, and the banks and the rule that are put when it's reported.

// Each closes at 17:00, which `cutoff` gives in UTC.
table City | zone: Str          | cutoff: Str {
  tokyo    | "Asia/Tokyo"       | "2027-03-15 08:00:00"
  honolulu | "Pacific/Honolulu" | "2027-03-16 03:00:00"
}

const noon_on_tuesday = "2027-03-16 12:00:00"

type Failure = no_balance | refused(City)
type BankToday = open | on_holiday | on_weekend | not_put
type Dates = current | ended | postponed

data Story { failures: [Failure?; 3], tokyo: BankToday, honolulu: BankToday, rule: (City, Dates)? }

fn Story.bank(self, city: City) -> BankToday {
  if city == :tokyo { @tokyo } else { @honolulu }
}

fn Story.attempts(self) -> List<Failure> { @failures.filter_map(failure => failure) }

// A rule can't be put without its bank.
fn Story.rule_put(self) -> (City, Dates)? {
  rule = try @rule
  if @bank(rule.0) == :not_put { none } else { rule }
}

// Returns when the sweep becomes a miss, or none if it isn't to be listed.
fn Story.expected_limit(self) -> Moment? {
  if @attempts().is_empty() and @rule_put() is not some((_, :current)) { return none }

  var judge: City? = none
  for failure in @attempts() {
    if failure is :refused(city) { judge = city }
  }

  is_refuser_open = judge is some(refuser) and @bank(refuser) == :open
  if @rule_put() is some((city, _)) and (@bank(city) == :open or not is_refuser_open) {
    judge = city
  }

  city = judge else return utc(noon_on_tuesday)
  match @bank(city) {
    :open => utc(city.cutoff)
    :not_put => utc(noon_on_tuesday)
    :on_holiday | :on_weekend => none
  }
}

fn Story.records(self) -> List<Record> {
  var records = List<Record>()
  for index, failure in @attempts() {
    reason = "failure {index + 1}"
    state: State = match failure {
      :no_balance => :no_balance(reason)
      :refused(city) => {
        from = Account { bank: city.name, number: "main" }
        :settled(
          Transfer { ..sample_transfer(), rule: "loan", date: monday, from },
          :failed(reason),
        )
      }
    }

    at = utc("2027-03-15 07:30:00")
    records.push(Record { rule: "loan", date: monday, attempt: index + 1, at, state })
  }

  records
}

fn Story.set_up(self, edit scheduler: Scheduler) {
  for city in City.all {
    var bank = Bank(city.name, city.zone, "17:00")
    match @bank(city) {
      :open => {}
      :on_holiday => bank.holidays.add(monday)
      :on_weekend => bank.weekend = [:monday]
      :not_put => continue
    }

    scheduler.put_bank(bank)
  }

  (city, dates) = @rule_put() else return
  var rule = Rule { ..loan(), from: Account { bank: city.name, number: "main" } }
  if dates == :ended { rule.last_date = date("2027-03-12") }
  if dates == :postponed { rule.first_date = date("2027-03-16") }
  scheduler.put_rule(rule)
}

test "whatever became of its rule and its banks, a failed sweep is pending and then missed" (
  story: Story,
  is_listed_backward: Bool,
) {
  sim.set_max_delay(0ms)
  Journal.records = if is_listed_backward { story.records().reversed() } else { story.records() }
  attempts = story.attempts().size
  missed = Status.missed(if attempts > 0 { "failure {attempts}" } else { none })

  with_scheduler(scheduler => {
    story.set_up(edit scheduler)
    for moment in [City.tokyo.cutoff, City.honolulu.cutoff, noon_on_tuesday] {
      for now in [utc(moment) - 1ms, utc(moment)] {
        _ = tasks.sleep(now - Clock.now())
        expect scheduler.report(monday)
          == if story.expected_limit() is some(limit) {
            [Sweep { rule: "loan", attempts, status: if now < limit { :pending } else { missed } }]
          } else {
            List<Sweep>()
          }
      }
    }
  })
}
