// How an amount is read from the command line.
import ./totals { Amount, amount_limit }

// It's any Amount, and only differs in what a refusal says. A plain Amount's would give its decimal
// places, but not its limit.
pub type AmountOption = Amount where true

pub AmountOption is Shown {
  fn text(self) -> Text { Amount(self).text() }
}

pub AmountOption is FromText {
  misfit = "has to be a number with at most 6 decimal places and within {amount_limit} of 0"

  fn read(text: Str) -> AmountOption? { Amount.read(text) }
}
