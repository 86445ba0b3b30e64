import ./helpers { date, utc }

fn cutoff_in_utc(zone_name: Str, cutoff: Str, day: Str) -> Text {
  zone.format("%F %R", Bank("bank", zone_name, cutoff).cutoff_on(date(day)))
}

test cutoff_in_utc {
  // New York's clocks go forward two weeks before London's.
  "America/New_York", "17:00", "2027-03-12" => "2027-03-12 22:00"
  "America/New_York", "17:00", "2027-03-15" => "2027-03-15 21:00"
  "Europe/London", "17:00", "2027-03-15"    => "2027-03-15 17:00"
  "Europe/London", "17:00", "2027-03-29"    => "2027-03-29 16:00"

  // The bank's date needn't be UTC's.
  "Pacific/Auckland", "11:00", "2027-03-01" => "2027-02-28 22:00"
  "Pacific/Honolulu", "16:00", "2027-03-01" => "2027-03-02 02:00"
  "Asia/Kathmandu", "15:00", "2027-03-01"   => "2027-03-01 09:15"

  // 02:30 is skipped, as the clocks jump from 02:00 to 03:00. 01:30 comes twice.
  "America/New_York", "02:30", "2027-03-14" => "2027-03-14 07:00"
  "America/New_York", "01:30", "2027-11-07" => "2027-11-07 05:30"

  "Europe/London", "17:00", "9999-12-31"    => "9999-12-31 17:00"
}

test "in every zone, a cutoff passes when the clocks first reach it" {
  for zone_name in tzdata.names() {
    var bank = Bank("bank", "UTC", "17:00")
    bank.zone = tzdata.load(zone_name) else panic("the database lists it")
    var change = utc("2027-01-01 00:00:00")
    for _ in 0..2 {
      change = bank.zone.next_change(change) else break
      for day in [bank.date_at(change - 1s), bank.date_at(change)] {
        for quarter in 1..96 {
          bank.cutoff = TimeOfDay.from_ms_since_midnight(quarter * 15 * 60_000)
          cutoff = bank.cutoff_on(day)
          expect shows_cutoff_or_later(bank, day, cutoff)
          for earlier in [1ms, 30m, 1h, 2h] {
            expect not shows_cutoff_or_later(bank, day, cutoff - earlier)
          }
        }
      }
    }
  }
}

fn shows_cutoff_or_later(bank: Bank, day: Date, moment: Moment) -> Bool {
  shown = bank.zone.to_local(moment)
  (shown.date, shown.time)
    >= (day, TimeOfDay.from_ms_since_midnight(bank.cutoff.ms_since_midnight()))
}

fn open_days(bank: Bank) -> List<Int> {
  // March 1 is a Monday.
  date("2027-03-01")
    .through(date("2027-03-07"))
    .filter(day => bank.is_open(day))
    .map(day => day.day)
}

test "a bank is closed on its own weekend and holidays" {
  expect open_days(Bank("bank", "Europe/London", "17:00")) == [1, 2, 3, 4, 5]
  expect open_days(Bank("bank", "Europe/London", "17:00", holidays: [date("2027-03-03")]))
    == [1, 2, 4, 5]
  expect open_days(Bank("bank", "Asia/Riyadh", "14:00", weekend: [:friday, :saturday]))
    == [1, 2, 3, 4, 7]
}

test "a bank needs a real zone and a cutoff after midnight" {
  expect Bank("bank", "Europe/Londres", "17:00") fails :unknown_zone("Europe/Londres")
  cutoff = each("", "5pm", "24:00", "00:00")
  expect Bank("bank", "Europe/London", cutoff) fails :invalid_cutoff(_)
}

test "a zone that has no summer time can't stand in for New York" {
  zone_name = each("EST", "Etc/GMT+5")
  expect Bank("bank", zone_name, "17:00") fails :unknown_zone(_)
}

// The database files each place under one of these.
const regions: List<Text> = [
  "Africa", "America", "Antarctica", "Arctic", "Asia", "Atlantic", "Australia", "Brazil", "Canada",
  "Chile", "Europe", "Indian", "Mexico", "Pacific", "US",
]

fn is_accepted(zone_name: Str) -> Bool {
  _ = Bank("bank", zone_name, "17:00") catch _ { return false }
  true
}

test is_accepted {
  "EST"              => false
  "GMT"              => false
  "CET"              => false
  "EST5EDT"          => false
  "Singapore"        => false
  "Etc/GMT+5"        => false
  "etc/GMT+5"        => false
  "/"                => false
  ""                 => false

  "America/New_York" => true
  "US/Eastern"       => true
  "Asia/Singapore"   => true
  "UTC"              => true
  "Etc/UTC"          => true
}

test "a zone that's refused gets a message that says to name a place" {
  expect "{SetupError.unknown_zone("EST")}"
    == "EST isn't a known place's time zone: name a place, such as America/New_York"
}

test "a program can still set a zone that names no place" {
  var bank = Bank("bank", "America/New_York", "17:00")
  expect bank.cutoff_on(date("2027-07-12")) == utc("2027-07-12 21:00:00")
  bank.zone = tzdata.load("EST") else panic("the database has it")
  expect bank.cutoff_on(date("2027-07-12")) == utc("2027-07-12 22:00:00")
}

test "of all the names in the database, only the places and UTC are accepted" {
  misjudged = tzdata.names().filter(name => {
    is_place = regions.any(region => name.starts_with("{region}/"))
    is_accepted(name) != (is_place or name == "UTC" or name == "Etc/UTC")
  })

  expect misjudged == []
}
