// Time that mustn't be counted when it shows up in what a process has reaped.
import ./sample { ProcessId }

// It's been counted already, or it's from before the first sample. The process pays it off with the
// time that it reaps, and only what's left over is new.
pub type Debt =
  | known(Duration)
  // The readings don't tell how much it is, so no amount of time pays it off.
  | unknown

pub const no_debt: Debt = :known(0s)

pub fn Debt.plus(self, other: Debt) -> Debt {
  if self is :known(time) and other is :known(more) { :known(time + more) } else { :unknown }
}

pub fn Debt.at_most(self, limit: Debt) -> Debt {
  :known(time) = self else return limit
  if limit is :known(most) { :known(min(time, most)) } else { self }
}

// Returns what's still owed after this payment.
pub fn Debt.after(self, payment: Duration) -> Debt {
  if self is :known(time) { :known(max(time - payment, 0s)) } else { :unknown }
}

// Returns what's left of this payment once the debt is paid.
pub fn Debt.surplus(self, payment: Duration) -> Duration {
  if self is :known(time) { max(payment - time, 0s) } else { 0s }
}

pub type Debts = Map<ProcessId, Debt>

pub fn debt_of(debts: Debts, id: ProcessId) -> Debt { debts.get(id) else no_debt }

pub fn charge(edit debts: Debts, id: ProcessId, debt: Debt) {
  debts[id] = debt_of(debts, id).plus(debt)
}

test "a payment goes to the debt first" {
  debt = Debt.known(3s)
  expect debt.after(1s) == :known(2s) and debt.surplus(1s) == 0s
  expect debt.after(5s) == no_debt and debt.surplus(5s) == 2s
}

test "an unknown debt is never paid off, and is more than any other" {
  (unknown, known) = (Debt.unknown, Debt.known(3s))
  expect unknown.after(1h) == unknown and unknown.surplus(1h) == 0s
  expect unknown.plus(known) == unknown and known.plus(unknown) == unknown
  expect unknown.at_most(known) == known and known.at_most(unknown) == known
}
