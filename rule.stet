// A sweep rule: what it moves, when it may run, and the action that submits it.

part of sweeps

// Money is counted in the currency's smallest unit, such as cents or yen.
pub type Amount = Int where it > 0
pub type Reserve = Int where it >= 0

pub type Minutes = Int where it > 0

pub data Account { bank: Text, number: Text }

pub data Rule {
  name: Text,
  // Oldest first. Past attempts are found by these too, so keep them all.
  former_names: List<Text> = [],
  from: Account,  // The rule follows the calendar of this account's bank.
  to: Account,
  currency: Text,
  amount: AmountRule,
  minutes_before_cutoff: Minutes,
  first_date: Date,
  last_date: Date? = none,
  submit: later fn(Transfer) -> Outcome,
}

// `surplus` sweeps all that's above the reserve, less the account's unconfirmed transfers of that
// date and the 7 before, and the fixed sweeps ahead of it that are still to be made. It asks for
// the balance before each attempt.
pub type AmountRule = fixed(Amount) | surplus(Reserve, later fn(Account) -> Balance)
pub type Balance = available(Int) | unavailable(Text)

// What a rule's action is asked to submit.
pub data Transfer {
  rule: Text,
  date: Date,
  from: Account,
  to: Account,
  currency: Text,
  amount: Amount,
}

// How a submission ended.
// - `accepted` holds the bank's confirmation.
// - `failed` says why the transfer certainly wasn't made. It's retried.
// - `abandoned` says why nobody knows whether it was made, as after a timeout. It's retried only
//   after a finding that it wasn't.
pub type Outcome = accepted(Text) | failed(Text) | abandoned(Text)

// Returns each of the rule's names once, oldest first.
fn Rule.names(self) -> List<Text> {
  claim every name: Text { result.has(name) == @has_name(name) }
  claim result.size > 0 and result[0] == @oldest_name()

  var names = List<Text>()
  for at, name in @former_names {
    invariant if at == 0 { names.is_empty() } else { names.size > 0 and names[0] == @oldest_name() }

    names.push_unique(name)
  }

  names.push_unique(@name)
  names
}

fn Rule.oldest_name(self) -> Str { @former_names.first() else @name }
fn Rule.has_name(self, name: Str) -> Bool { name == @name or @former_names.has(name) }

// The time in which a rule's attempts may start on one date. It includes `opens`, but not `cutoff`.
data Window { date: Date, opens: Moment, cutoff: Moment }

// Returns none if the rule has no sweep on that date.
fn Rule.window(self, bank: Bank, date: Date) -> Window? {
  claim (result is not none)
    == (bank.is_open(date)
      and date >= @first_date
      and not (@last_date is some(last) and date > last))
  claim if result is some(window) {
    window.date == date and window.cutoff == bank.cutoff_on(date)
  }

  claim if result is some(window) {
    window.opens >= bank.zone.start_of_day(date)
      and window.opens >= window.cutoff - 1m * @minutes_before_cutoff
      and (window.opens == bank.zone.start_of_day(date)
        or window.opens == window.cutoff - 1m * @minutes_before_cutoff)
  }

  if not bank.is_open(date) or date < @first_date { return none }
  if @last_date is some(last) and date > last { return none }

  // A long lead mustn't reach back into the day before, when the bank may be closed.
  cutoff = bank.cutoff_on(date)
  opens = max(cutoff - 1m * @minutes_before_cutoff, bank.zone.start_of_day(date))
  Window { date, opens, cutoff }
}

fn Rule.transfer(self, date: Date, amount: Amount) -> Transfer {
  Transfer { rule: @name, date, from: @from, to: @to, currency: @currency, amount }
}
