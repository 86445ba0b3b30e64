// Runs the rules as their times come. Each source account has a task, so a slow bank holds up no
// other. An account's rules take turns, so that two of them can't sweep the same surplus.

part of sweeps

// A sleep doesn't notice the clock being set, or the machine being suspended.
const clock_check_interval = 1m

// The task that was running the scheduler was canceled, or passed its deadline.
pub data Canceled {}

// Makes attempts as they fall due, until `end`, and returns once those under way have been settled.
// A later call carries on from there, even in another process. An account that had attempts due
// before `end` gets one, even if `end` has already come, unless the cutoff has too, or the journal
// doesn't answer in time.
pub fn Scheduler.run_until(self, end: Moment) fails Canceled uses Clock, Journal, Log, tasks {
  // An attempt is submitted, and a record changed, only by way of the steps that have claims.
  claim never uses Attempt.submit except [Rule.advance]
  claim never uses Journal.update except [Attempt.settle]
  claim never uses Journal.add_finding

  start = Clock.now()
  var by_account = Map<Account, List<Size>>()
  for place, rule in @rules { by_account.get_or_insert(rule.from, []).push(place) }

  with Adds = Semaphore.new(max_writes_of_each_kind),
      Updates = Semaphore.new(max_writes_of_each_kind),
      Payers = PayerCache {},
      DateReads = Semaphore.new(1) {
    _ = tasks.map(
      by_account.keys(),
      account => @run_account(account, by_account[account], start, end),
    )
  }

  // With no rules, there was no task to wait for.
  while not tasks.is_canceled() and Clock.now() < end { sleep_toward(end) }
  if tasks.is_canceled() { fail Canceled {} }
}

fn sleep_toward(moment: Moment) {
  _ = tasks.sleep(min(moment - Clock.now(), clock_check_interval))
}

fn Scheduler.run_account(self, account: Account, places: [Size], start: Moment, end: Moment) {
  claim before Rule.advance(_, calendar) { identical(calendar, @banks[account.bank]) }

  bank = @bank_of(account)

  // After a late start, several rules are due at once. They keep the order that they'd have had.
  rules = places
    .sorted_by(place => -@rules[place].minutes_before_cutoff)
    .map(place => @with_all_names(place))
  names = rules.flat_map(rule => rule.names())

  var turns = Turns(rules, bank, start), previous = start, has_attempted = false
  while not tasks.is_canceled() {
    now = Clock.now()

    // Turns that were worked out on another date, or before the clock was set back, no longer hold.
    if now < previous or bank.date_at(now) != bank.date_at(previous) {
      turns = Turns(rules, bank, now)
    }

    previous = now

    turn = turns.pop(now, end, @timing)

    // Each run has to read the records again, so a series of short ones that all ended on time
    // might never make an attempt.
    if now >= end and (has_attempted or turn.at >= end) { return }

    if turn.at > now {
      turns.push(turn)
      sleep_toward(min(turn.at, end))
      continue
    }

    // Only today's sweep is ever looked at, so a missed one can't be carried over.
    today = bank.date_at(now)
    progress = rules[turn.place].advance(bank, today, @timing, names, rules[..turn.place], turn.at)
    if progress is :attempted(_) { has_attempted = true }
    next = match progress {
      :waiting(moment) | :following(moment) | :attempted(moment) => moment
      :over => bank.next_day(today, now)
    }

    turns.push(Turn { ..turn, at: next, is_first: turn.is_first and progress is :waiting(_) })
  }
}

// Returns when to expect the date after `today`. Where clocks go back across midnight, that date
// may have begun once already.
fn Bank.next_day(self, today: Date, now: Moment) -> Moment {
  // No more than a minute of that date is slept through.
  claim result <= now + 1m
    or (today.plus_days(1) is some(next) and result == @zone.start_of_day(next))

  if today.plus_days(1) is some(tomorrow) and @zone.start_of_day(tomorrow) > now {
    return @zone.start_of_day(tomorrow)
  }

  now + clock_check_interval
}
