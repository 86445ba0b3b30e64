// Stands for all the banks, and keeps its own account of what they were sent.

import sweeps { Account, Balance, Outcome, Transfer }

pub port BankApi {
  send(transfer: Transfer) within 20s -> executed | refused
  get_balance(account: Account) within 20s -> Int
}

pub data Call { at: Moment, transfer: Transfer }

pub shared type FakeBank {
  pub refusals_left: Int = 0,
  pub balance: Int = 0,
  pub received: List<Call> = [],
  pub executed: List<Call> = [],
}

pub FakeBank is BankApi {
  fn send(edit self, transfer: Transfer) -> BankApi.send {
    call = Call { at: Clock.now(), transfer }
    @received.push(call)
    if @refusals_left > 0 {
      @refusals_left -= 1
      return :refused
    }

    @executed.push(call)
    @balance -= transfer.amount
    :executed
  }

  fn get_balance(self, _account: Account) -> BankApi.get_balance { :ok(@balance) }
}

pub fn send(transfer: Transfer) -> Outcome {
  match BankApi.send(transfer) {
    :executed | :cut_short(:executed) => :accepted("ok")
    :refused => :failed("refused")
    else => :abandoned("no answer")
  }
}

pub fn ask_balance(account: Account) -> Balance {
  if BankApi.get_balance(account) is :ok(balance) {
    :available(balance)
  } else {
    :unavailable("no answer")
  }
}
