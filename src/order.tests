// Returns the new order of rows that have had these amounts.
fn order_after(rows: [List<Amount>], measure: Measure = :cpu) -> List<Size> {
  trends = rows.map(amounts => {
    var trend = Trend.new()
    for amount in amounts { trend.record(amount) }
    trend
  })

  steady_order(trends, measure)
}

fn steady(amount: Amount) -> List<Amount> { List.filled(4, amount) }

test "a row rises past all that it has beaten, in one step" {
  expect order_after([steady(900), steady(0), steady(0), steady(0), steady(500)]) == [0, 4, 1, 2, 3]
}

test "one sample in four without a lead is enough to stay put" {
  var amounts = steady(1000)
  amounts[each(0..4)] = 100
  expect order_after([steady(100), amounts]) == [0, 1]
}

test "a newcomer neither passes nor is passed until it has four samples" {
  expect order_after([steady(0), [1000, 1000, 1000]]) == [0, 1]
  expect order_after([[0, 0, 0], steady(1000)]) == [0, 1]
}

test "a lead has to be over two points of CPU or a MiB, and over a twentieth" {
  (measure, amount, most_ignored) =
    each((Measure.cpu, 0, 20), (Measure.memory, 0, 10), (Measure.cpu, 1000, 1050))
  expect order_after([steady(amount), steady(most_ignored)], measure) == [0, 1]
  expect order_after([steady(amount), steady(most_ignored + 1)], measure) == [1, 0]
}

test "a row waits behind a neighbor that it hasn't beaten" {
  expect order_after([steady(0), [0, 1000, 0, 0], steady(500)]) == [0, 1, 2]
}
