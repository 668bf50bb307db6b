// Examples of typing a search, and going to its matches.
import ./desk { Desk, down, home }
import ./helpers { Job, cc, editor, make, tests, workers }

test "typing a search marks the matches and the folds that hide one, and moves nothing" {
  var desk = Desk.new([editor, make, cc, Job { ..tests, name: "Éclair CC q" }])
  desk.press(down + " " + home)
  before = desk.lines()[..8].map(line => line)
  (typed, marked, count): (Str, List<Int>, Str) = each(
    ("cc", [20, 40], "2 matches"),
    ("éCLAIR cc q", [40], "1 match"),
    ("10", [10], "1 match"),
    ("0", [], "0 matches"),
  )

  desk.press("/" + typed)
  expect desk.marked() == marked and desk.shows("{count} for {typed}")
  expect desk.lines()[..8] == before and desk.highlighted() == 10 and not desk.session.has_quit()
}

test "Enter selects a match, and unfolds only what hides it" {
  linker = Job { pid: 41, name: "ld", parent: 40 }
  var desk = Desk.new([editor, make, cc, tests, linker])
  desk.press(down + " " + down + " " + home + " ")
  desk.press("/ld\r")
  expect desk.highlighted() == 41 and desk.shows("▸ make")
}

test "n and N go round the matches, until Esc clears them" {
  var desk = Desk.new([editor] + workers(3) + [Job { ..make, pid: 200 }])
  for (keys, pid) in [("j/work\r", 100), ("n", 101), ("nn", 100), ("N", 102), ("\x1b", 102)] {
    desk.press(keys)
    expect desk.highlighted() == pid
  }

  desk.press("n")
  expect desk.highlighted() == 102 and desk.marked().is_empty()
}

test "a search that's canceled or finds nothing leaves the selection alone" {
  var desk = Desk.new([editor, make])
  desk.press(each("/make\x1b", "/nothing\r", "/\r"))
  expect desk.highlighted() == 10
  desk.press("q")
  expect desk.session.has_quit()
}

test "a failed sample takes the status line from a search, and leaves its marks" {
  var desk = Desk.new([editor, make], height: 24)
  desk.press("/make\r")
  expect desk.status() == "1 match for make"
  desk.app.miss_sample("too many files")
  expect desk.status() == "These readings are old. Can't sample: too many files"
  expect desk.marked() == [20]
  desk.wait(1, [editor, make])
  expect desk.status() == "1 match for make"
}

test "while a search is typed, j and k are letters, and the arrows still move" {
  var desk = Desk.new([editor, make], height: 24)
  desk.press("/jkj")
  expect desk.status() == "0 matches for jkj" and desk.highlighted() == 10
  desk.press(down)
  expect desk.status() == "0 matches for jkj" and desk.highlighted() == 20
}
