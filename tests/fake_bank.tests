// Stands for all the banks, and keeps its own account of what they were sent.

import sim
import sweeps { Account, Balance, Outcome, Transfer }

pub port BankApi {
  send(transfer: Transfer) within 20s -> executed | refused | silent
  get_balance(account: Account) within 20s -> Int
}

pub data Call { at: Moment, transfer: Transfer }

pub shared type FakeBank {
  pub refusals_left: Int = 0,
  // After the refusals, this many transfers get no answer. The bank may execute them at any time.
  pub silences_left: Int = 0,
  pub opening_balance: Int = 0,  // of each account
  pub received: List<Call> = [],
  pub executed: List<Call> = [],
}

pub FakeBank is BankApi {
  fn send(edit self, transfer: Transfer) -> BankApi.send {
    call = Call { at: Clock.now(), transfer }
    @received.push(call)
    if @refusals_left > 0 {
      @refusals_left -= 1
      return :refused
    }

    if @silences_left > 0 {
      @silences_left -= 1
      return :silent
    }

    if sim.should_fail("answer a transfer") { return :silent }
    @executed.push(call)
    :executed
  }

  fn get_balance(self, account: Account) -> BankApi.get_balance {
    paid = @executed.filter(call => call.transfer.from == account).sum(call => call.transfer.amount)
    :ok(@opening_balance - paid)
  }
}

pub fn send(transfer: Transfer) -> Outcome {
  match BankApi.send(transfer) {
    :executed | :cut_short(:executed) => :accepted("ok")
    :refused => :failed("refused")
    else => :abandoned("no answer")
  }
}

pub fn ask_balance(account: Account) -> Balance {
  if BankApi.get_balance(account) is :ok(balance) {
    :available(balance)
  } else {
    :unavailable("no answer")
  }
}
