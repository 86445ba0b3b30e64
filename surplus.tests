test surplus {
  1500, 1000            => 500
  1001, 1000            => 1
  1000, 1000            => none
  Int.min_value(), 1000 => none
  Int.max_value(), 0    => Int.max_value()
}
