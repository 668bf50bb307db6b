// Examples of where the keys go once the selected row has gone.
import ./desk { Desk, down, end, left, page_down, page_up, up }
import ./helpers { Job, child, editor, make, tests }

test "once the selected row has gone, the arrows go to its neighbors" {
  var desk = Desk.new([editor, make, tests])
  desk.press(down)
  desk.wait(6, [editor, tests])
  (key, pid) = each((up, 10), (down, 40))
  desk.press(key)
  expect desk.highlighted() == pid
}

// Returns sh, and a child for each of these numbers, which is named as in p3.
fn shell_with(numbers: [Int]) -> List<Job> {
  [Job { ..editor, name: "sh" }] + numbers.map(number => child(100 + number, "p{number}"))
}

// Selects p3 of p1 to p8, with a search that matches them all, and lets the first three rows go.
// A page has three rows.
fn after_three_have_gone() -> Desk {
  var desk = Desk.new(shell_with([1, 2, 3, 4, 5, 6, 7, 8]), height: 6)
  desk.press(down.repeat(3) + "/p\r")
  expect desk.highlighted() == 103
  desk.wait(6, shell_with([4, 5, 6, 7, 8]))
  expect desk.highlighted() is none
  desk
}

test "once the selected row and those above it have gone, each key carries on from its place" {
  var desk = after_three_have_gone()
  (keys, pid) = each(
    (down, 104),
    (up, 10),
    (page_down, 106),
    (page_up, 10),
    ("n", 104),
    ("N", 108),
    ("/p\r", 104),
  )

  desk.press(keys)
  expect desk.highlighted() == pid
}

test "the place passes on when the row below it goes, and not to a newcomer with its number" {
  var desk = after_three_have_gone()
  desk.wait(6, shell_with([5, 6, 7, 8]))
  desk.wait(1, shell_with([5, 6, 7, 8]) + [child(104, "newcomer")])
  expect desk.highlighted() is none
  desk.press(down)
  expect desk.highlighted() == 105
  desk.press(end)
  expect desk.highlighted() == 104
}

test "the place stays with its process through a sort" {
  var desk = after_three_have_gone()
  sizes = [(4, 30), (5, 10), (6, 20), (7, 40), (8, 50)]
  children = sizes.map(((number, mib)) => child(100 + number, "p{number}", mib: mib))
  desk.wait(1, shell_with([]) + children)
  desk.session.resize((80, 10))
  desk.press("m")
  expect desk.pids() == [10, 108, 107, 104, 106, 105] and desk.highlighted() is none
  (keys, pid) = each((down, 104), (up, 107), ("n", 104), ("N", 107), ("/p\r", 104))
  desk.press(keys)
  expect desk.highlighted() == pid
}

test "if no row is left below the place, either arrow selects the last" {
  var desk = Desk.new(shell_with([1, 2, 3]))
  desk.press(end)
  desk.wait(6, shell_with([2]))
  desk.press(each(up, down))
  expect desk.highlighted() == 102
}

test "a place at the end of the list stays there as rows are added" {
  var desk = Desk.new(shell_with([1, 2]))
  desk.press(end)
  desk.wait(6, shell_with([1]))
  desk.wait(1, shell_with([1, 3, 4]))
  (keys, pid) = each((up, 104), (down, 104), ("/p\r", 101))
  desk.press(keys)
  expect desk.highlighted() == pid
}

test "a search from the place finds a match in the fold on either side of it" {
  in_folds = List.filled_by(3, i => Job { pid: 201 + i, name: "cc", parent: 101 + 2 * min(i, 1) })
  var desk = Desk.new(shell_with([1, 2, 3]) + in_folds)
  desk.press("/cc\r" + left.repeat(2) + down.repeat(2) + left + up)
  expect desk.pids() == [10, 101, 102, 103] and desk.highlighted() == 102
  desk.wait(6, shell_with([1, 3]) + in_folds)
  (key, pid) = each(("n", 202), ("N", 201))
  desk.press(key)
  expect desk.highlighted() == pid
}

test "when a folded row goes, the place passes to the rows that it hid" {
  in_folds = [4, 5].map(number => Job { pid: 100 + number, name: "p{number}", parent: 102 })
  var desk = Desk.new(shell_with([1, 2, 3]) + in_folds)
  desk.press(down.repeat(2) + " " + each(up, ""))
  expect desk.pids() == [10, 101, 102, 103]
  desk.wait(each(0, 2), shell_with([2, 3]) + in_folds)
  desk.wait(6, shell_with([3]) + in_folds.map(job => Job { ..job, parent: 1 }))
  expect desk.pids() == [10, 104, 105, 103] and desk.highlighted() is none
  (key, pid) = each((down, 104), (up, 10))
  desk.press(key)
  expect desk.highlighted() == pid
}
