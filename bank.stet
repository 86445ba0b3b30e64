// A bank's calendar: the dates on which it's open, and the instant of each date's cutoff.

part of sweeps

pub type Weekday = monday | tuesday | wednesday | thursday | friday | saturday | sunday

// 00:00 is refused, since people mean the day's end by it, and it would be read as the day's start.
pub type Cutoff = TimeOfDay where it.ms_since_midnight() > 0

pub data Bank {
  name: Text,
  zone: Zone,
  cutoff: Cutoff,  // as the bank's own clocks show it
  holidays: Set<Date>,
  weekend: List<Weekday>,
}

// Takes a place's IANA name such as "Europe/London", or "UTC", and a cutoff such as "17:30". The
// zone's rules come from the copy that's built into the program. To use newer ones, or a zone that
// has no such name, set the bank's `zone`.
pub fn Bank.new(
  name: Str,
  zone_name: Str,
  cutoff: Str,
  holidays: [Date] = [],
  weekend: [Weekday] = [:saturday, :sunday],
) -> Bank fails SetupError {
  local_cutoff = TimeOfDay.parse(cutoff) else fail :invalid_cutoff(cutoff)
  if not is_place_or_utc(zone_name) { fail :unknown_zone(zone_name) }
  Bank {
    name,
    zone: tzdata.load(zone_name) else fail :unknown_zone(zone_name),
    cutoff: Cutoff.of(local_cutoff) else fail :invalid_cutoff(cutoff),
    holidays: Set.of(holidays),
    weekend,
  }
}

// "EST" and "Etc/GMT+5" have no summer time, so they'd put New York's cutoffs an hour late.
fn is_place_or_utc(zone_name: Str) -> Bool {
  zone_name is "UTC" | "Etc/UTC" or (zone_name.has('/') and not zone_name.starts_with("Etc/"))
}

pub fn Bank.is_open(self, date: Date) -> Bool {
  claim result == not (@holidays.has(date) or @weekend.has(weekday_of(date)))

  // Weekday counts Monday as 0, and Date counts it as 1.
  not @holidays.has(date) and not @weekend.any(day => Int(day) + 1 == date.weekday())
}

spec fn weekday_of(date: Date) -> Weekday {
  match date.weekday() {
    1 => :monday
    2 => :tuesday
    3 => :wednesday
    4 => :thursday
    5 => :friday
    6 => :saturday
    else => :sunday
  }
}

// Returns the first instant at which the bank's clocks show this date's cutoff or a later time. So
// a cutoff in a repeated hour passes the first time round, and one that's skipped passes at the
// jump.
pub fn Bank.cutoff_on(self, date: Date) -> Moment {
  match @zone.to_moment(LocalTime { date, time: @cutoff }) {
    :unique(moment) | :ambiguous(moment, _) => moment
    :skipped(before_jump, _) =>
      @zone.next_change(before_jump) else panic("only a clock change can skip a time")
  }
}

// Returns the date that the bank's clocks show at `moment`.
pub fn Bank.date_at(self, moment: Moment) -> Date { @zone.to_local(moment).date }
