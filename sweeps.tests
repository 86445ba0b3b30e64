import ./helpers { accept, london, sample_rule }

test "a rule needs a known bank and two different accounts" {
  with_scheduler(scheduler => {
    rule = sample_rule("daily", accept)
    expect scheduler.put_rule(rule) fails :unknown_bank("London")
    scheduler.put_bank(london())
    expect scheduler.put_rule(Rule { ..rule, to: rule.from }) fails :same_account("daily")
    expect scheduler.rule("daily") is none

    scheduler.put_rule(rule)
    expect scheduler.rule("daily")?.minutes_before_cutoff == 30
  })
}
