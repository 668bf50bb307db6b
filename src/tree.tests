import ./helpers { Job, World, cc, editor, make, stranger, tests, unreadable }
import ./usage { Usage }

// Returns the names in order, with a dot for each level of depth.
fn Tree.outline(self) -> Text {
  @entries.map(entry => ".".repeat(entry.depth) + entry.reading.name).join(" ")
}

fn Tree.usage(self, name: Str) -> Usage? {
  @entries.first_where(entry => entry.reading.name == name)?.usage
}

// Returns the last readings of a process that has exited.
fn Tree.last_usage(self, name: Str) -> Usage? {
  entry = try @entries.first_where(entry => entry.reading.name == name)
  if entry.status is :exited(exit) { exit.last_usage } else { none }
}

test "the tree has the chosen processes and their descendants, and no others" {
  var world = World.new()
  first = world.next([cc, editor, make, stranger, tests])
  expect Tree.new([10], first).outline() == "editor .make ..cc .tests"
  expect Tree.new([50, 20], first).outline() == "stranger make .cc"
  expect Tree.new([10, 11], first) fails ChoiceError.not_running(11)
}

test "a process that's chosen twice, or below another, is shown once" {
  var world = World.new()
  tree = Tree.new([30, 10, 10], world.next([editor, make, cc]))
  expect tree.outline() == "editor .make ..cc"
}

test "a newcomer goes below its siblings, whatever its number" {
  var world = World.new()
  var tree = Tree.new([10], world.next([editor, tests]))
  tree.update(world.next([editor, make, cc, tests]))
  expect tree.outline() == "editor .tests .make ..cc"
}

test "processor use is measured over the last interval, for a newcomer too" {
  var world = World.new()
  var tree = Tree.new([10], world.next([Job { ..editor, cpu: 90 }]))
  tree.update(world.next([Job { ..editor, cpu: 25, mib: 300 }, Job { ..make, cpu: 180 }]))
  expect tree.usage("editor") == Usage { cpu: 250, memory: 3000 }
  expect tree.usage("make") == Usage { cpu: 1800, memory: 10 }
}

test "a process that starts late in a session is measured over the last interval alone" {
  var world = World.new()
  var tree = Tree.new([10], world.next([editor]))
  tree.wait(edit world, each(1, 600), [editor])
  tree.update(world.next([editor, Job { ..make, cpu: 80 }]))
  expect tree.usage("make")?.cpu == 800
}

test "an older process that's found late shows its average since it started" {
  var world = World.new()
  var tree = Tree.new([10], world.next([editor]))
  tree.wait(edit world, 3, [editor, Job { ..make, cpu: 60, is_unreadable: true }])
  tree.update(world.next([editor, make]))
  expect tree.usage("make")?.cpu == 450
}

test "a process's use includes that of children that were too brief to be seen" {
  var world = World.new()
  var tree = Tree.new([10], world.next([Job { ..editor, reaped: 9000 }]))
  tree.update(world.next([Job { ..editor, cpu: 2, reaped: 30 }, Job { ..make, reaped: 150 }]))
  expect tree.usage("editor")?.cpu == 320 and tree.usage("make")?.cpu == 1500
}

test "an orphan stays in its branch, and its own children are found" {
  var world = World.new()
  var tree = Tree.new([10], world.next([editor, make, cc, tests]))
  jobs = [editor, Job { ..cc, parent: 1 }, Job { pid: 31, name: "as", parent: 30 }, tests]
  for _ in 0..10 { tree.update(world.next(jobs)) }
  expect tree.outline() == "editor .cc ..as .tests"
}

test "when a chosen process has gone, its whole branch moves up a level at once" {
  var world = World.new()
  var tree = Tree.new([10], world.next([editor, make, cc, tests]))
  tree.wait(edit world, 6, [Job { ..make, parent: 1 }, cc, Job { ..tests, parent: 1 }])
  expect tree.outline() == "make .cc tests"
}

test "a stranger that gets a chosen number isn't watched, and nor are its children" {
  var world = World.new()
  var tree = Tree.new([10], world.next([editor]))
  for _ in 0..10 { tree.update(world.next([Job { ..stranger, pid: 10 }, make])) }
  expect tree.outline() == ""
}

test "a process isn't the child of a younger one that has its parent's number" {
  var world = World.new()
  old_child = Job { ..stranger, parent: 20 }
  var tree = Tree.new([10], world.next([editor, old_child]))
  tree.update(world.next([editor, make, old_child]))
  expect tree.outline() == "editor .make"
}

test "a departed process keeps its place and its last readings for five seconds" {
  var world = World.new()
  var tree = Tree.new([10], world.next([editor, make, tests]))
  tree.update(world.next([editor, Job { ..make, cpu: 70, mib: 8 }, tests]))
  for _ in 0..5 {
    tree.update(world.next([editor, tests]))
    expect tree.outline() == "editor .make .tests" and tree.entries[1].status is :exited(_)
    expect tree.last_usage("make") == Usage { cpu: 700, memory: 80 }
  }

  tree.update(world.next([editor, tests]))
  expect tree.outline() == "editor .tests"
}

test "a reused number gets a row of its own, beside the one that lingers" {
  var world = World.new()
  var tree = Tree.new([10], world.next([editor, Job { ..make, cpu: 99, mib: 8 }]))
  tree.update(world.next([editor, Job { pid: 20, name: "git", parent: 10, cpu: 3 }, cc]))
  expect tree.outline() == "editor .make .git ..cc"
  expect tree.last_usage("make") == Usage { cpu: 990, memory: 80 }
  expect tree.usage("git") == Usage { cpu: 30, memory: 10 }
}

test "a process that can't be read isn't taken to have exited" {
  var world = World.new()
  var tree = Tree.new([10], world.next([editor]))
  busy = Job { ..editor, cpu: 40 }
  tree.wait(edit world, 10, [unreadable(busy)])
  expect tree.outline() == "editor" and tree.entries[0].status is :unreadable
  tree.update(world.next([busy]))
  expect tree.entries[0].status is :running and tree.usage("editor")?.cpu == 400
}

test "a sort ranks whole branches, and leaves ties as they were" {
  var world = World.new()
  jobs = [editor, make, Job { ..cc, cpu: 90 }, Job { ..tests, cpu: 60, mib: 2 }, stranger]
  var tree = Tree.new([50, 10], world.next(jobs))
  tree.sort(:cpu)
  expect tree.outline() == "editor .make ..cc .tests stranger"
  tree.sort(:memory)
  expect tree.outline() == "editor .make ..cc .tests stranger"

  tree.update(world.next([editor, make, cc, Job { ..tests, mib: 3 }, Job { ..stranger, mib: 7 }]))
  tree.sort(:memory)
  expect tree.outline() == "stranger editor .tests .make ..cc"
}

fn Tree.wait(edit self, edit world: World, seconds: Int, jobs: [Job]) {
  for _ in 0..seconds { @update(world.next(jobs)) }
}

test "a branch rises with its descendants at the fourth sample of a sustained difference" {
  var world = World.new()
  var tree = Tree.new([10], world.next([editor, tests]))
  tree.wait(edit world, 10, [editor, Job { ..tests, mib: 2 }, make, cc])
  measure = each(Measure.cpu, Measure.memory)
  tree.sort(measure)

  jobs = [
    editor,
    tests,
    make,
    if measure is :cpu { Job { ..cc, cpu: 80 } } else { Job { ..cc, mib: 80 } },
  ]
  tree.wait(edit world, 3, jobs)
  expect tree.outline() == "editor .tests .make ..cc"
  tree.wait(edit world, 1, jobs)
  expect tree.outline() == "editor .make ..cc .tests"
}

test "a spike moves nothing, even if the process exits and its last reading lingers" {
  var world = World.new()
  var tree = Tree.new([10], world.next([editor, tests]))
  tree.wait(edit world, 10, [editor, tests, make, cc])
  tree.wait(edit world, each(1..4), [editor, tests, make, Job { ..cc, cpu: 400 }])
  afterward: List<Job> = each([editor, tests, make, cc], [editor, tests, make], [editor, tests])
  for _ in 0..10 {
    tree.update(world.next(afterward))
    expect tree.outline().starts_with("editor .tests")
  }
}

test "a spike moves nothing, even if the process becomes unreadable and keeps that reading" {
  var world = World.new()
  var tree = Tree.new([10], world.next([editor, tests]))
  tree.wait(edit world, 10, [editor, tests, make, cc])
  tree.wait(edit world, 1, [editor, tests, make, Job { ..cc, cpu: 400 }])
  tree.wait(edit world, 10, [editor, tests, make, unreadable(cc)])
  expect tree.outline() == "editor .tests .make ..cc"
}

test "a departed row keeps its place while others trade around it" {
  var world = World.new()
  var tree = Tree.new([10, 20, 50], world.next([editor, Job { ..make, parent: 1 }, stranger]))
  tree.wait(edit world, 4, [editor, Job { ..stranger, cpu: 50 }])
  expect tree.outline() == "stranger make editor"
}

test "what came before a sort doesn't undo it" {
  var world = World.new()
  var tree = Tree.new([10, 50], world.next([editor, stranger]))
  tree.wait(edit world, 10, [Job { ..editor, cpu: 90 }, Job { ..stranger, mib: 5 }])
  tree.sort(:memory)
  tree.wait(edit world, 3, [Job { ..editor, mib: 50 }, stranger])
  expect tree.outline() == "stranger editor"
}

test "a chosen process is shown even if a sample makes it its own ancestor" {
  var world = World.new()
  first = world.next([Job { ..editor, parent: each(editor.pid, cc.pid) }, make, cc])
  expect Tree.new([10], first).outline() == "editor .make ..cc"
}

test "the size of a clear lead is that of the measure that the tree is sorted by" {
  var world = World.new()
  var tree = Tree.new([10, 50], world.next([editor, stranger]))
  (measure, outline) = each((Measure.cpu, "editor stranger"), (Measure.memory, "stranger editor"))
  tree.sort(measure)
  tree.wait(edit world, 4, [editor, Job { ..stranger, cpu: 2, mib: 3 }])
  expect tree.outline() == outline
}

test "siblings that are found together start oldest first, whatever their numbers" {
  var world = World.new()
  _ = world.next([editor, tests])
  expect Tree.new([10], world.next([editor, make, tests])).outline() == "editor .tests .make"
}
