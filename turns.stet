// Chooses which of an account's rules goes next. It's the one that fell due first, unless retries
// could then use up the time that's left for first attempts.

part of sweeps

// When to look at a rule next. That's no later than its next attempt falls due, unless the journal
// has failed. `place` is its place among its account's rules, and breaks a tie.
data Turn { at: Moment, place: Size, is_first: Bool }

fn is_sooner(a: Turn, b: Turn) -> Bool { (a.at, a.place) < (b.at, b.place) }

// `firsts` has the rules that may still be owed today's first attempt, and `others` has the rest.
type Turns { firsts: Heap<Turn> = Heap(), others: Heap<Turn> = Heap(), cutoff: Moment }

// A rule's turn counts from when its window opened, whenever the run began. If it has been
// attempted since, that turn only finds out when it's due.
fn Turns.new(rules: [Rule], bank: Bank, now: Moment) -> Turns {
  today = bank.date_at(now)
  var turns = Turns { cutoff: bank.cutoff_on(today) }
  for place, rule in rules {
    opens = rule.window(bank, today)?.opens
    turns.push(Turn { at: opens else now, place, is_first: opens is not none })
  }

  turns
}

fn Turns.push(edit self, turn: Turn) {
  edit line = if turn.is_first { @firsts } else { @others }
  line.push(turn, is_sooner)
}

// Removes and returns the next turn, which may not have come yet.
fn Turns.pop(edit self, now: Moment, end: Moment, timing: Timing) -> Turn {
  edit line = if @is_first_next(now, end, timing) { @firsts } else { @others }
  line.pop(is_sooner) else panic("each rule always has a turn")
}

fn Turns.is_first_next(self, now: Moment, end: Moment, timing: Timing) -> Bool {
  first = @firsts.peek() else return false
  other = @others.peek() else return true
  if first.at <= other.at { return is_sooner(first, other) }
  if first.at > now or first.at >= end { return false }

  // An attempt may take the time limit to read a balance, and again to submit.
  @cutoff - now <= timing.time_limit * 2 * @firsts.unordered().count(turn => turn.at <= now)
}
