import ./helpers { date, sample_transfer }

test "a date's payers are kept for as long as it may be some bank's date" {
  account = sample_transfer().from
  var cache = PayerCache {}
  for day in ["01", "02", "04", "03"] {
    cache.put(date("2027-03-{day}"), :found(Map.of_pairs([(account, ["rule {day}"])])))
  }

  expect cache.get(account, date("2027-03-01")) is none
  expect cache.get(account, date("2027-03-02")) is some(["rule 02"])
  expect cache.get(sample_transfer().to, date("2027-03-04")) is some([])
}
