import ./helpers { accept, london, sample_rule }

test "a rule needs a known bank and two different accounts" {
  with_scheduler(scheduler => {
    rule = sample_rule("daily", accept)
    expect scheduler.put_rule(rule) fails :unknown_bank("London")
    scheduler.put_bank(london())
    expect scheduler.put_rule(Rule { ..rule, to: rule.from }) fails :same_account("daily")
    expect scheduler.rule("daily") is none

    scheduler.put_rule(rule)
    expect scheduler.rule("daily")?.minutes_before_cutoff == 30
  })
}

fn named(name: Str, former_names: [Text] = []) -> Rule {
  Rule { ..sample_rule(name, accept), former_names }
}

fn Scheduler.put_names(self) -> List<(Text, List<Text>)> {
  @rules.map(rule => (rule.name, rule.former_names))
}

test "a rule replaces the one that's put under any of its names, and keeps its place" {
  with_scheduler(scheduler => {
    scheduler.put_bank(london())
    for name in ["tax", "loan", "rest"] { scheduler.put_rule(named(name)) }

    scheduler.put_rule(named("term loan", ["loan"]))
    expect scheduler.put_names() is [("tax", []), ("term loan", ["loan"]), ("rest", [])]
    expect scheduler.rule("loan") is none and scheduler.rule("term loan")?.name == "term loan"

    // The rename is undone, and then that rule is put again.
    for _ in 0..2 {
      scheduler.put_rule(named("loan", ["loan", "term loan"]))
      expect scheduler.put_names() is [("tax", []), ("loan", ["loan", "term loan"]), ("rest", [])]
    }
  })
}

test "a rule is refused if another rule has one of its names" {
  with_scheduler(scheduler => {
    scheduler.put_bank(london())
    scheduler.put_rule(named("term loan", ["loan"]))
    scheduler.put_rule(named("rest"))

    expect scheduler.put_rule(named("loan")) fails :name_in_use("loan")
    expect scheduler.put_rule(named("other", ["loan"])) fails :name_in_use("loan")
    expect scheduler.put_rule(named("all", ["term loan", "rest"])) fails :name_in_use("rest")
    expect scheduler.put_rule(named("rest", ["loan"])) fails :name_in_use("loan")
    expect scheduler.put_names() is [("term loan", ["loan"]), ("rest", [])]

    scheduler.put_rule(named("fees", ["charges"]))
    expect scheduler.put_names() is [_, _, ("fees", ["charges"])]
  })
}

test "a rule that would replace two is refused for a present name, and not a former one of theirs" {
  with_scheduler(scheduler => {
    scheduler.put_bank(london())
    scheduler.put_rule(named("e", ["b"]))
    scheduler.put_rule(named("d"))
    expect scheduler.put_rule(named("e", ["d", "b"])) fails :name_in_use("e")
  })
}

test "a refusal prints as words" {
  with_scheduler(scheduler => {
    loan = named("loan")
    expect scheduler.put_rule(loan) fails e and "{e}" == "no bank named London has been added"
    scheduler.put_bank(london())
    expect scheduler.put_rule(Rule { ..loan, to: loan.from }) fails e
      and "{e}" == "the rule loan sweeps an account into itself"
    scheduler.put_rule(named("term loan", ["loan"]))
    expect scheduler.put_rule(loan) fails e
      and "{e}" == "loan is another rule's name, or one of its former names"
  })
}

type Letter = a | b | c | d | e

// The model searches a plain list, where the scheduler has an index of names.
test "putting rules agrees with a plain model" (puts: [(Letter, [Letter?; 2]); 8]) {
  with_scheduler(scheduler => {
    scheduler.put_bank(london())
    var model = List<(Text, List<Text>)>()
    for (letter, former_letters) in puts {
      name: Text = letter.name
      former: List<Text> = former_letters.filter_map(other => "{try other}")
      own = former + [name]
      replaced = model.filter(put => own.has(put.0)).map(put => put.0)
      taken = model.filter(put => not own.has(put.0)).flat_map(put => put.1)
      in_the_way = own.filter(one => taken.has(one) or (replaced.size > 1 and replaced.has(one)))

      if in_the_way.is_empty() {
        scheduler.put_rule(named(name, former))
        if model.find_where(put => own.has(put.0)) is some(place) {
          model[place] = (name, former)
        } else {
          model.push((name, former))
        }
      } else {
        expect scheduler.put_rule(named(name, former)) fails :name_in_use(given)
          and in_the_way.has(given)
      }

      expect scheduler.put_names() == model
    }
  })
}
