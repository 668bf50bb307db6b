// The processor time that a row has added up.
import ./usage { Hundredths }

const hundredth = 10ms

pub data Tally {
  // What its column shows. That includes the time passed to it by rows that have gone.
  total: Hundredths = 0,
  // What the latest sample found for this process alone.
  latest: Hundredths = 0,
  // What's been found but not counted. It's negative if the kernel's count has slipped back, so
  // that catching up isn't taken for more work.
  carry: Duration = 0s,
}

pub fn Tally.after(self, used: Duration) -> Tally {
  claim result.total == @total + result.latest

  found = @carry + used
  latest = if found > 0s { found / hundredth } else { 0 }
  Tally { total: @total + latest, latest, carry: found - hundredth * latest }
}

test "nothing is lost to rounding" { expect Tally {}.after(14ms).after(3ms).after(3ms).total == 2 }

test "a count that slips back lowers nothing, and isn't counted again" {
  slipped = Tally {}.after(1s).after(-20ms)
  expect slipped.total == 100 and slipped.after(10ms).after(20ms).total == 101
}
