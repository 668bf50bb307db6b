// Examples of how the list scrolls as rows come and go.
import ./desk { Desk, end, page_down, up }
import ./helpers { Job, cc, editor, make, workers }

test "the selected row keeps its line when rows appear above it" {
  var desk = Desk.new([editor, make] + workers(30))
  desk.press(page_down.repeat(2) + up.repeat(3))
  before = desk.lines()
  desk.wait(1, [editor, make, cc] + workers(30))
  expect desk.lines() == before
}

test "the selected row leaves its line when the list scrolls back to fill the screen" {
  children = workers(44)
  var desk = Desk.new([editor] + children, height: 24)
  desk.press(end + up.repeat(18))
  expect desk.highlighted() == children[25].pid and desk.pids()[2] == children[25].pid
  desk.wait(6, [editor] + children[..29])
  expect desk.pids() == children[8..29].map(job => Int(job.pid))
  expect desk.highlighted() == children[25].pid and desk.pids()[17] == children[25].pid
}

test "with no row selected, newcomers above the screen change no line" {
  var desk = Desk.new([editor, make] + workers(44), height: 24)
  desk.press(end)
  remaining = [editor, make] + workers(43)
  desk.wait(6, remaining)
  expect desk.highlighted() is none and desk.pids() == workers(43)[22..].map(job => Int(job.pid))
  before = desk.lines()
  desk.wait(1, remaining + List.filled_by(3, i => Job { ..cc, pid: cc.pid + i }))
  expect desk.lines() == before
}

test "newcomers don't scroll the list back to where a selected row was" {
  var desk = Desk.new([editor] + workers(44), height: 24)
  (keys, seconds) = each(("", 6), ("x", 6), ("x", 1), ("x", 0))
  desk.press(keys + end)
  expect not desk.pids().has(10)
  desk.press(up)
  for _ in 0..seconds {
    desk.wait(1, [editor] + workers(4))
    _ = desk.frame()
  }

  newcomers = workers(74)[44..]
  desk.wait(1, [editor] + workers(4) + newcomers)
  expect desk.pids() == [10] + (workers(4) + newcomers[..16]).map(job => Int(job.pid))
  expect desk.highlighted() is none
  desk.press(up)
  expect desk.highlighted() == 173 and desk.pids().last() == 173
}
