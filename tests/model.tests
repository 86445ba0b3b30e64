// Runs generated banks, rules, outages, renames and findings from a Friday to a Monday, and
// compares every submission and report with a plain model of the spec. The model counts seconds
// from the start of March 2027 in UTC, and uses none of the package's calendar code.

import sim
import sweeps {
  Account, Bank, FakeJournal, Journal, Outcome, Rule, Scheduler, Status, Timing, Transfer, Verdict,
  with_scheduler,
}
import tasks
import time { Date }
import ../helpers { sample_rule, utc }

// Neither zone changes its clocks.
table City | zone: Str          | hours_ahead: Int {
  tokyo    | "Asia/Tokyo"       | 9
  honolulu | "Pacific/Honolulu" | -10
}

table Closing | shown: Str | minute: Int {
  early       | "00:10"    | 10
  noon        | "12:00"    | 720
  late        | "23:59"    | 1439
}

table Span | seconds: Int {
  moment   | 20
  minute   | 60
  hour     | 3600
  two_days | 172_800
}

// March 5 is a Friday.
type Day = Int where 5 <= it <= 8
type Refusals = Int where 0 <= it <= 15

data Calendar { closing: Closing, holiday: Day?, is_open_on_saturday: Bool }

// On each date, the bank refuses the rule this many times. Then it accepts, or doesn't answer.
// Staff may end the rule before its reports are made.
data Plan {
  city: City,
  lead: Span,
  refusals: Refusals,
  is_answered: Bool,
  reply: Reply?,
  is_retired: Bool,
  renames: [Suffix?; 3],  // one for each restart
}

type Suffix = a | b

// Returns the rule's names after this many restarts, oldest first. They change nothing else.
fn Plan.names(self, index: Size, restarts: Size) -> List<Text> {
  ["rule {index}"] + @renames[..restarts].filter_map(suffix => "{try suffix} {index}")
}

fn Plan.name(self, index: Size, restarts: Size = 3) -> Text {
  @names(index, restarts).last() else panic("it has its first name")
}

// Staff record this some time after an attempt that got no answer. The bank accepts any retry.
data Reply { delay: Span, is_executed: Bool }

// No scheduler runs from some time before one of the cutoffs.
data Outage { city: City, day: Day, before_cutoff: Span, length: Span }

data World { tokyo: Calendar, honolulu: Calendar, plans: [Plan; 3], outages: [Outage; 3] }

const day_seconds = 86_400
const first_second = 3 * day_seconds
const last_second = 9 * day_seconds

fn World.calendar(self, city: City) -> Calendar {
  if city == :tokyo { @tokyo } else { @honolulu }
}

fn midnight(city: City, day: Day) -> Int { (day - 1) * day_seconds - city.hours_ahead * 3600 }

fn World.cutoff(self, city: City, day: Day) -> Int {
  midnight(city, day) + @calendar(city).closing.minute * 60
}

// Each outage's start and end, in order of their starts.
fn World.downtimes(self) -> List<(Int, Int)> {
  @outages
    .map(outage => {
      start = @cutoff(outage.city, outage.day) - outage.before_cutoff.seconds
      (start, start + outage.length.seconds)
    })
    .sorted()
}

fn World.next_second_up(self, from: Int) -> Int {
  var second = max(from, first_second)
  for (start, end) in @downtimes() {
    if start <= second < end { second = end }
  }

  second
}

// Returns the seconds at which the rule should be submitted, or none if its bank is closed.
fn World.expected_attempts(self, plan: Plan, day: Day) -> List<Int>? {
  calendar = @calendar(plan.city)
  if calendar.holiday == day or day == 7 or (day == 6 and not calendar.is_open_on_saturday) {
    return none
  }

  cutoff = @cutoff(plan.city, day)
  var attempts = List<Int>(), wait = 7
  var second = @next_second_up(max(cutoff - 60 * lead_minutes(plan), midnight(plan.city, day)))
  while second < cutoff and attempts.size <= plan.refusals {
    attempts.push(second)
    if attempts.size > plan.refusals and not plan.is_answered and plan.reply is some(reply) {
      retry = @next_second_up(second + reply.delay.seconds + wait)
      if not reply.is_executed and retry < cutoff { attempts.push(retry) }
    }

    second = @next_second_up(second + wait)
    wait = min(2 * wait, 100)
  }

  attempts
}

fn lead_minutes(plan: Plan) -> Int { plan.lead.seconds.ceil_div(60) }

// The rest runs the real scheduler.

data Submission { rule: Text, date: Date, second: Int }

type Inbox { submissions: List<Submission> = [] }

shared port Banks = Inbox { receive, seconds_of, count }

fn Inbox.receive(edit self, take submission: Submission) { @submissions.push(submission) }
fn Inbox.count(self) -> Int { @submissions.size }

fn Inbox.seconds_of(self, rule: Str, date: Date) -> List<Int> {
  @submissions.filter(sent => sent.rule == rule and sent.date == date).map(sent => sent.second)
}

fn at(second: Int) -> Moment { utc("2027-03-01 00:00:00") + 1s * second }
fn march(day: Day) -> Date { Date { year: 2027, month: 3, day } }

// The bank counts a rule's submissions under its first name, whichever they came with.
fn submit(plan: Plan, index: Size, restarts: Size, transfer: Transfer) -> Outcome {
  expect transfer.rule == plan.name(index, restarts)
  second = (Clock.now() - at(0)).seconds()
  Banks.receive(Submission { rule: "rule {index}", date: transfer.date, second })
  count = Banks.seconds_of("rule {index}", transfer.date).size
  if count <= plan.refusals { return :failed("refusal {count}") }
  if plan.is_answered or count > plan.refusals + 1 {
    :accepted("ok")
  } else {
    :abandoned("no answer")
  }
}

fn World.set_up(self, edit scheduler: Scheduler, restarts: Size = 3) {
  for city in City.all {
    calendar = @calendar(city)
    var bank = Bank(city.name, city.zone, calendar.closing.shown)
    if calendar.holiday is some(day) { bank.holidays.add(march(day)) }
    if calendar.is_open_on_saturday { bank.weekend = [:sunday] }
    scheduler.put_bank(bank)
  }

  for index, plan in @plans {
    other_city = if plan.city == :tokyo { City.honolulu } else { City.tokyo }
    var former_names = plan.names(index, restarts)
    name = former_names.pop() else panic("it has its first name")
    scheduler.put_rule(Rule {
      ..sample_rule(name, transfer => submit(plan, index, restarts, transfer), plan.city.name),
      former_names,
      to: Account { bank: other_city.name, number: "pool" },
      minutes_before_cutoff: lead_minutes(plan),
      first_date: march(5),
      last_date: march(8),
    })
  }
}

// Each call stands for a new process.
fn World.run_until(self, end: Int, restarts: Size) {
  with_scheduler(Timing { first_wait: 7s, longest_wait: 100s }, scheduler => {
    @set_up(edit scheduler, restarts)
    scheduler.run_until(at(end))
  })
}

// Stands for staff, who record each reply from a process of their own, even during an outage.
fn World.record_reply(self, index: Size, day: Day) {
  plan = @plans[index]
  reply = plan.reply else return
  unanswered = @expected_attempts(plan, day)?.get(plan.refusals) else return
  if plan.is_answered { return }

  _ = tasks.sleep(at(unanswered + reply.delay.seconds) - Clock.now())
  verdict: Verdict = if reply.is_executed { :executed("REF") } else { :not_executed("lost") }
  with_scheduler(scheduler => {
    if plan.renames.any(suffix => suffix is not none) { @set_up(edit scheduler) }
    scheduler.record_finding(plan.name(index), march(day), plan.refusals + 1, "desk", verdict)
  })
}

fn World.run_between_outages(self) {
  for restarts, (start, end) in @downtimes() {
    // Outages may overlap, and then no scheduler comes up between them.
    if at(start) > Clock.now() { @run_until(start, restarts) }
    _ = tasks.sleep(at(end) - Clock.now())
  }

  @run_until(last_second, 3)
}

fn World.reported(self, rule: Str, plan: Plan, day: Day) -> (Int, Status)? {
  report = with_scheduler(scheduler => {
    @set_up(edit scheduler)
    if plan.is_retired {
      current = scheduler.rule(rule) else panic("each plan has a rule")
      scheduler.put_rule(Rule { ..current, last_date: Date { year: 2027, month: 3, day: 4 } })
    }

    scheduler.report(march(day))
  })

  present_names = List.filled_by(3, index => @plans[index].name(index))
  expect report.all(sweep => present_names.has(sweep.rule))
  expect report.count(sweep => sweep.rule == rule) <= 1
  report.first_where(sweep => sweep.rule == rule).map(sweep => (sweep.attempts, sweep.status))
}

test "submissions and reports agree with a plain model" (world: World) {
  set_time_limit(120s)
  sim.set_max_delay(0ms)
  with Journal = FakeJournal {}, Banks = Inbox {} {
    _ = tasks.sleep(at(first_second) - Clock.now())
    _ = tasks.all(
      () => world.run_between_outages(),
      () => tasks.each_index(3 * 4, number => world.record_reply(number / 4, 5 + number % 4)),
    )

    var total = 0
    for index, plan in world.plans {
      for day in 5..=8 {
        reported = world.reported(plan.name(index), plan, day)
        attempts = world.expected_attempts(plan, day) else {
          expect reported is none
          continue
        }

        total += attempts.size
        expect Banks.seconds_of("rule {index}", march(day)) == attempts
        if plan.is_retired and attempts.is_empty() {
          expect reported is none
          continue
        }

        (count, status) = reported else panic("a sweep that was due isn't in the report")
        expect count == attempts.size
        if count <= plan.refusals {
          expect status == :missed(if count > 0 { "refusal {count}" } else { none })
        } else if plan.is_answered or count > plan.refusals + 1 {
          expect status is :swept(_, "ok")
        } else if plan.reply is some(reply) {
          expect if reply.is_executed {
            status is :swept(_, "REF")
          } else {
            status == :missed("lost")
          }
        } else {
          expect status is :unconfirmed(..)
        }
      }
    }

    expect Banks.count() == total
  }
}
