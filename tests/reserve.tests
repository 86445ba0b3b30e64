// A sweep of a surplus never takes the balance that was to be kept, even if the bank goes on to
// execute every transfer that it didn't answer.

import sim
import sweeps { FakeJournal, Journal }
import ../helpers { date }
import ./desk { Plan, monday_afternoon, run, run_and_report }
import ./fake_bank { BankApi, FakeBank, busy, no_answer }

with Clock = monday_afternoon(), Journal = FakeJournal {}, BankApi = FakeBank {}

const first = Plan { name: "first" }
const second = Plan { name: "second" }

fn amounts_sent() -> List<Text> {
  BankApi.received.map(call => "{call.transfer.rule} {call.transfer.amount}")
}

test "a surplus that an unconfirmed transfer may yet take isn't swept again" {
  BankApi.answers = [no_answer]
  if each(false, true) { run([first, second], "15 16:30:01") }
  expect run_and_report([first, second]).map(sweep => sweep.status)
    is [:unconfirmed(..), :missed(some("an unconfirmed transfer may take the surplus"))]
  expect amounts_sent() == ["first 4000"]
}

test "what's above both the reserve and the unconfirmed transfers is still swept" {
  BankApi.answers = [no_answer, no_answer]
  run([Plan { name: "rent", fixed: 500 }, Plan { name: "tax", fixed: 700 }, second])
  expect amounts_sent() == ["rent 500", "tax 700", "second 2800"]
}

test "a transfer that was refused holds nothing back" {
  BankApi.answers = [busy]
  run([first, second])
  expect amounts_sent() == ["first 4000", "second 4000"]
  expect BankApi.executed.size == 1
}

test "a transfer whose outcome couldn't be recorded is held back too" {
  BankApi.answers = [no_answer]
  for _ in 0..6 { Journal.update.answer_next(:down("offline")) }
  run([first, second])
  expect Journal.records[0].state is :submitting(_)
  expect amounts_sent() == ["first 4000"]
}

test "a fixed amount isn't held back" {
  BankApi.answers = [no_answer]
  run([first, Plan { name: "rent", fixed: 500 }])
  expect amounts_sent() == ["first 4000", "rent 500"]
}

test "no surplus is swept while a transfer in another currency is unconfirmed" {
  BankApi.answers = [no_answer]
  run([Plan { name: "euros", fixed: 1, currency: "EUR" }, second])
  expect amounts_sent() == ["euros 1"]
}

test "a transfer in the rule's own currency holds back only its amount" {
  BankApi.answers = [no_answer]
  run([Plan { name: "euros", fixed: 1, currency: "EUR" }, Plan { ..second, currency: "EUR" }])
  expect amounts_sent() == ["euros 1", "second 3999"]
}

test "unconfirmed transfers may add up to more than an Int holds" {
  BankApi.answers = [no_answer, no_answer]
  most = Int.max_value()
  run([Plan { name: "a", fixed: most }, Plan { name: "b", fixed: most }, second])
  expect amounts_sent() == ["a {most}", "b {most}"]
}

test "an unconfirmed transfer is held back for only 7 days after its own date" {
  BankApi.answers = [no_answer]
  run([first, second], "24 00:00:00")
  expect BankApi.executed.map(call => (call.transfer.date, call.transfer.amount))
    == [(date("2027-03-23"), 4000)]
}

test "no surplus is swept until the account's other records can be read" {
  sim.set_max_delay(0ms)
  BankApi.answers = [no_answer]
  run([first], "15 16:31:00")

  // The first read is of the rule's own records.
  Journal.read_sweep.answer_next(:records([], []))
  Journal.read_sweep.answer_next(each(:down("offline"), :timed_out))
  run([second, first])
  expect amounts_sent() == ["first 4000"]
}

test "an unconfirmed transfer stays with its account, even if its rule is dropped or moved" {
  BankApi.answers = [no_answer]
  is_outcome_lost = each(false, true)
  if is_outcome_lost {
    for _ in 0..6 { Journal.update.answer_next(:down("offline")) }
  }

  run([first], "15 16:31:00")
  moved = Plan { ..first, account: "other" }
  others = if each(false, true) { [moved] } else { List<Plan>() }
  run(others + [second, Plan { name: "third", account: "other" }])
  expect amounts_sent() == ["first 4000", "third 4000"]
}
