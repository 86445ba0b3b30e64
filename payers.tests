import ./helpers { date, london, sample_transfer, utc }

test "a date's payers are kept for as long as some bank may hold that date back" {
  account = sample_transfer().from
  today = date("2027-03-11")
  var cache = PayerCache {}
  for day in ["01", "02", "11", "03"] {
    payers: DatePayers = Map.of_pairs([(account, ["rule {day}"])])
    cache.put(date("2027-03-{day}"), :found(utc("2027-03-11 09:00:00"), payers))
  }

  expect cache.get(account, date("2027-03-01"), london(), today) is none
  expect cache.get(account, date("2027-03-02"), london(), today) is some(["rule 02"])
  expect cache.get(sample_transfer().to, today, london(), today) is some([])
}
