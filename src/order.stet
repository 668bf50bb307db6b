// When rows trade places by themselves.
import ./usage { Amount, Measure }

// Samples are at least a second apart, so a spike of up to two seconds shows in at most three.
const sustained_samples = 4

// A row's latest amounts, with the oldest first.
pub type Trend { pub readonly amounts: List<Amount> = [] }
  claim @amounts.size <= sustained_samples

pub fn Trend.new() -> Trend { Trend {} }

pub fn Trend.record(edit self, amount: Amount) {
  claim @amounts == (old @amounts).last_items(3) + [amount]

  if @amounts.size == sustained_samples { _ = @amounts.remove(0) }
  @amounts.push(amount)
}

// True if `trend` is `earlier` with one more amount recorded.
pub spec fn has_one_more(trend: Trend, earlier: Trend) -> Bool {
  trend.amounts.last() is some(amount) and trend.amounts == earlier.amounts.last_items(3) + [amount]
}

// Smaller differences are noise. Processor time is only counted to 1% of a second. No lead in
// total time is enough, since one spike's would last for good.
table noise(measure: Measure) -> Amount? {
  :cpu    => 20
  :memory => 10
  :time   => none
}

fn is_clearly_more(amount: Amount, other: Amount, measure: Measure) -> Bool {
  noise(measure) is some(ignored) and amount - other > max(ignored, other / 20)
}

fn Trend.outranks(self, other: Trend, measure: Measure) -> Bool {
  @amounts.size == sustained_samples
    and other.amounts.size == sustained_samples
    and every at in 0..sustained_samples {
      is_clearly_more(@amounts[at], other.amounts[at], measure)
    }
}

// True if `riser` was ahead in each of the last four samples, and so not just in a spike.
pub spec fn has_stayed_ahead(riser: Trend, passed: Trend) -> Bool {
  riser.amounts.size == 4
    and passed.amounts.size == 4
    and every at in 0..4 { riser.amounts[at] > passed.amounts[at] }
}

// True if each row in `order` that's above one that it was below has stayed ahead of that one.
pub spec fn passes_are_earned(order: [Size], trends: [Trend]) -> Bool {
  every lower in 0..order.size {
    every upper in 0..lower {
      order[upper] < order[lower] or has_stayed_ahead(trends[order[upper]], trends[order[lower]])
    }
  }
}

// True if no row in `order` is directly below one that it outranks.
spec fn is_settled(order: [Size], trends: [Trend], measure: Measure) -> Bool {
  every at in 1..order.size {
    not trends[order[at]].outranks(trends[order[at - 1]], measure)
  }
}

// True if no row has stayed ahead of one that's above it.
pub spec fn is_unchallenged(trends: [Trend]) -> Bool {
  every lower in 0..trends.size {
    every upper in 0..lower { not has_stayed_ahead(trends[lower], trends[upper]) }
  }
}

// Takes siblings' trends from the top down, and returns their positions in their new order.
//
// Two rows often don't outrank each other either way, so std's sorts can't be used: they might move
// a row past one that it hasn't beaten. An insertion sort compares each pair that it reverses.
pub fn steady_order(trends: [Trend], measure: Measure) -> List<Size> {
  claim is_permutation(result, range_list(0, trends.size))
  claim passes_are_earned(result, trends)
  claim is_settled(result, trends, measure)
  claim if measure is :time or is_unchallenged(trends) { result == range_list(0, trends.size) }

  var order = List<Size>()
  for position, trend in trends {
    invariant every earlier in order { earlier < position }
    invariant passes_are_earned(order, trends)
    invariant is_settled(order, trends, measure)
    invariant if measure is :time or is_unchallenged(trends) { order == range_list(0, position) }

    var place = order.size
    while place > 0 and trend.outranks(trends[order[place - 1]], measure) {
      invariant every at in place..order.size { trend.outranks(trends[order[at]], measure) }

      place -= 1
    }

    order.insert(place, position)
  }

  order
}
