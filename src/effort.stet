// Effort is an exact count of waits and presses, each multiplied by a weight that she chooses.

pub type Effort = Decimal(3)

// Only the ratio of the two weights matters, so the limit costs nothing, and it keeps the effort of
// any board that fits in memory from overflowing.
pub type Weight = Effort where 0 <= it <= 1_000_000, "must be from 0 to 1000000"

pub data Weights { wait: Weight = 1, press: Weight = 1 }

// A wait is one step of the highlight.
pub data Count { waits: Size = 0, presses: Size = 0 }

pub fn Count.plus(self, more: Count) -> Count {
  Count { waits: @waits + more.waits, presses: @presses + more.presses }
}

pub fn Weights.effort(self, count: Count) -> Effort { @wait * count.waits + @press * count.presses }

pub fn show(effort: Effort) -> Text { effort.text().without_trailing_zeros() }

// Many uses of many favorites can add up to more than an Effort holds.
pub type Thousandths = i128 where it >= 0

pub fn show_thousandths(amount: Thousandths) -> Text {
  "{amount / 1000}.{Int(amount % 1000).zero_pad(3)}".without_trailing_zeros()
}

expect show_thousandths(0) == "0" and show_thousandths(10_050) == "10.05"
expect show_thousandths(100_000_000_000_000_000_001) == "100000000000000000.001"

test "weights multiply exactly" {
  weights = Weights { wait: 0.1, press: 2.5 }
  expect show(weights.effort(Count { waits: 3, presses: 4 })) == "10.3"
  expect show(weights.effort(Count { presses: 4 })) == "10"
  expect show(weights.effort(Count {})) == "0"
}
