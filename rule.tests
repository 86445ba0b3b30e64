import runs
import ./helpers { accept, date, london, sample_rule, utc }

fn window_on(bank: Bank, day: Str, minutes_before_cutoff: Minutes = 30) -> Window? {
  runs.keeping(() => {
    rule = Rule {
      ..sample_rule("daily", accept),
      minutes_before_cutoff,
      last_date: date("2027-12-30"),
    }

    rule.window(bank, date(day))
  })
}

test "a window runs from the rule's minutes before the cutoff" {
  window = window_on(london(), "2027-03-01")
  expect window?.opens == utc("2027-03-01 16:30:00")
  expect window?.cutoff == utc("2027-03-01 17:00:00")
}

test "the minutes are elapsed ones, even across a clock change" {
  bank = Bank("London", "Europe/London", "02:15", weekend: [])
  expect window_on(bank, "2027-03-28")?.opens == utc("2027-03-28 00:45:00")
}

test "a window never opens on the day before" {
  minutes = each(17 * 60 + 1, Int.max_value())
  expect window_on(london(), "2027-06-07", minutes)?.opens == utc("2027-06-06 23:00:00")
}

test "there's no window on a closed date, or outside the rule's dates" {
  bank = london([date("2027-03-26")])
  expect window_on(bank, each("2027-03-06", "2027-03-26", "2027-02-26", "2027-12-31")) is none
  expect window_on(bank, "2027-12-30") is not none
}
