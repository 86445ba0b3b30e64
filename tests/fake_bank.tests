// Stands for all the banks, and keeps its own account of what they were sent.

import sim
import sweeps { Account, Balance, Outcome, Transfer }
import zone

pub const busy = Outcome.failed("busy")
pub const no_answer = Outcome.abandoned("no answer")

// Only a simulation's faults give this, so a test can tell it from an answer that it asked for.
const lost = Outcome.abandoned("the call was lost")

pub port BankApi {
  send(transfer: Transfer) within 20s -> Outcome
  get_balance(account: Account) within 20s -> Int
}

pub data Call { at: Moment, transfer: Transfer }

pub shared type FakeBank {
  // It gives these in order, and then accepts. It executes only what it accepts.
  pub answers: List<Outcome> = [],
  pub opening_balance: Int = 5000,  // of each account
  pub stated_balance: Int? = none,  // If there's one, it's given whatever has been executed.
  pub received: List<Call> = [],
  pub executed: List<Call> = [],
}

pub FakeBank is BankApi {
  fn send(edit self, transfer: Transfer) -> BankApi.send {
    call = Call { at: Clock.now(), transfer }
    @received.push(call)
    if @answers.is_empty() and sim.should_fail("answer a transfer") { return :ok(lost) }

    answer = if @answers.is_empty() { Outcome.accepted("ok") } else { @answers.remove(0) }
    if answer is :accepted(_) { @executed.push(call) }
    :ok(answer)
  }

  fn get_balance(self, account: Account) -> BankApi.get_balance {
    if @stated_balance is some(balance) { return :ok(balance) }
    paid = @executed.filter(call => call.transfer.from == account).sum(call => call.transfer.amount)
    :ok(@opening_balance - paid)
  }
}

pub fn send(transfer: Transfer) -> Outcome {
  match BankApi.send(transfer) {
    :ok(answer) => answer
    :cut_short(:ok(:accepted(confirmation))) => :accepted(confirmation)
    else => lost
  }
}

pub fn ask_balance(account: Account) -> Balance {
  if BankApi.get_balance(account) is :ok(balance) {
    :available(balance)
  } else {
    :unavailable("no answer")
  }
}

// This only lets the functions below reach the fields of the FakeBank that their test provides.
with BankApi = FakeBank {}

// These give the day of the month, the time, the rule and the amount of each transfer.
pub fn sent() -> List<Text> { BankApi.received.map(call => call.line()) }
pub fn executed() -> List<Text> { BankApi.executed.map(call => call.line()) }

fn Call.line(self) -> Text {
  "{zone.format("%d %T", @at)} {@transfer.rule} {@transfer.amount}"
}
