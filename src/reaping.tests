import ./helpers { Job, World, cc, editor, make, tests, unreadable }

// Returns the time that was missed in each second, as a percent for each process number.
fn missed_percents(seconds: [List<Job>]) -> List<List<(Int, Int)>> {
  var world = World.new()
  var ledger = Ledger.new(world.next(seconds[0]))
  seconds[1..].map(
    jobs => ledger.update(world.next(jobs)).map((id, time) => (Int(id.pid), time / 10ms))
  )
}

const busy_cc = Job { ..cc, cpu: 100 }

fn reaping(job: Job, percent: Size) -> Job { Job { ..job, reaped: percent } }

test "children that no sample saw count for their parent, even a new one" {
  expect missed_percents([[editor], [editor, reaping(make, 80)], [editor, reaping(make, 90)]])
    == [[(20, 80)], [(20, 90)]]
}

test "of a child that was seen, only the end of its life counts" {
  expect missed_percents([[make, busy_cc], [make, busy_cc], [reaping(make, 230)]])
    == [[], [(20, 30)]]
}

test "a parent that was read just before it reaped isn't charged twice" {
  expect missed_percents([[make, busy_cc], [make], [reaping(make, 130)]]) == [[], [(20, 30)]]
}

test "a child that's reaped long after it exits is counted when it exits, and only then" {
  zombie = Job { ..cc, is_zombie: true }
  seconds: List<List<Job>> = [
    [make, busy_cc],
    [make, Job { ..zombie, cpu: 30 }],
    [make, zombie],
    [make, zombie],
    [reaping(make, 130)],
  ]
  expect missed_percents(seconds) == [[(20, 30)], [], [], []]
}

test "a child that goes with its parent isn't counted again, whoever reaps it" {
  init = Job { pid: 2, name: "init" }
  below_init = Job { ..editor, parent: 2 }
  before: List<Job> = [init, below_init, make, busy_cc]
  expect missed_percents([before, [init, reaping(below_init, 105)]]) == [[(10, 5)]]
  expect missed_percents([before, [reaping(init, 105), below_init]]) == [[(2, 5)]]
}

test "a parent's brief jobs count while, further down, a child goes with its parent" {
  assembler = Job { pid: 31, name: "as", parent: 30, cpu: 100 }
  seconds: List<List<Job>> = [
    [editor, make, cc, assembler],
    [reaping(editor, 80), reaping(make, 110)],
    [reaping(editor, 80), make],
  ]
  expect missed_percents(seconds) == [[(10, 80), (20, 10)], [(10, 80)]]
}

test "an orphan isn't counted again if its parent exited during its last sample" {
  // cc was read first, so it still names make as its parent.
  during: List<Job> = each([editor, cc], [editor, Job { ..make, is_zombie: true }, cc])
  expect missed_percents([[editor, make, busy_cc], during, [reaping(editor, 105)]])
    == [[], [(10, 5)]]
}

test "a child whose time never reaches its parent doesn't hide later ones" {
  expect missed_percents([[make, busy_cc], [make], [make], [reaping(make, 40)]])
    == [[], [], [(20, 40)]]
}

test "a child that's only ever seen as a zombie is counted once" {
  zombie = Job { ..cc, cpu: 40, is_zombie: true }
  expect missed_percents([[make], [make, zombie], [reaping(make, 40)]]) == [[(20, 40)], []]
}

test "what a zombie's own children used in its last second counts too" {
  zombie = Job { ..cc, cpu: 5, reaped: 40, is_zombie: true }
  before: List<Job> = each([make], [make, cc])
  expect missed_percents([before, [make, zombie], [reaping(make, 45)]]) == [[(20, 45)], []]
}

test "a zombie's child that was seen isn't counted again" {
  assembler = Job { pid: 31, name: "as", parent: 30, cpu: 100 }
  zombie = Job { ..cc, reaped: 120, is_zombie: true }
  expect missed_percents([[make, cc, assembler], [make, zombie], [reaping(make, 120)]])
    == [[(20, 20)], []]
}

test "a child that became unreadable isn't counted again when it's reaped" {
  seconds: List<List<Job>> = [
    [make, busy_cc],
    [make, unreadable(cc)],
    [make, unreadable(cc)],
    [make, unreadable(cc)],
    [reaping(make, 100)],
  ]
  expect missed_percents(seconds).all(second => second.is_empty())
}

test "the child of an unreadable parent isn't counted again when that's reaped" {
  seconds: List<List<Job>> = [
    [editor, make, busy_cc],
    [editor, unreadable(make), cc],
    [editor, unreadable(make)],
    [editor, unreadable(make)],
    [editor, unreadable(make)],
    [reaping(editor, 100)],
  ]
  expect missed_percents(seconds).all(second => second.is_empty())
}

test "a child that could never be read is counted when it's reaped" {
  expect missed_percents([[make], [make, unreadable(busy_cc)], [reaping(make, 100)]])
    == [[], [(20, 100)]]
}

test "an unreadable orphan isn't counted again by the ancestor that adopts it" {
  orphan = unreadable(Job { ..cc, parent: editor.pid })
  var seconds: List<List<Job>> = [[editor, make, busy_cc], [editor, make, unreadable(cc)]]
  for _ in 0..each(0, 3) { seconds.push([editor, orphan]) }
  seconds.push([reaping(editor, 100)])
  expect missed_percents(seconds).all(second => second.is_empty())
}

test "an unreadable orphan isn't counted again if it's adopted past a running ancestor" {
  top = Job { pid: 2, name: "top" }
  middle = Job { ..editor, parent: top.pid }
  unread: List<Job> = [top, middle, unreadable(cc)]
  seconds: List<List<Job>> = [
    [top, middle, make, busy_cc],
    unread,
    unread,
    unread,
    [reaping(top, 100), middle],
  ]
  expect missed_percents(seconds).all(second => second.is_empty())
}

test "a child isn't counted again if an unreadable process takes its number" {
  newcomer = unreadable(Job { ..cc, name: "su" })
  expect missed_percents([[make, busy_cc], [reaping(make, 130), newcomer]]) == [[(20, 30)]]
}

test "what a process reaped before it could be read isn't put down to one second" {
  first_read = Job { ..cc, is_zombie: each(false, true) }
  expect missed_percents([[make], [make, unreadable(reaping(cc, 900))], [make, first_read]])
    == [[], []]
}

test "a child that couldn't be read since the first sample brings no time when it's reaped" {
  unread: List<Job> = [make, unreadable(busy_cc)]
  ending: List<List<Job>> = each([[reaping(make, 200)], [make]], [[make], [reaping(make, 200)]])
  expect missed_percents([unread, unread] + ending + [[reaping(make, 40)]])
    == [[], [], [], [(20, 40)]]
}

test "that doesn't hide the brief jobs of a parent that started after the first sample" {
  unread: List<Job> = [editor, unreadable(Job { ..tests, cpu: 100 })]
  expect missed_percents([unread, unread, [reaping(editor, 200), reaping(make, 40)]])
    == [[], [(20, 40)]]
}

test "a child that's first read after the first sample hides none of its parent's brief jobs" {
  expect missed_percents([[make, unreadable(busy_cc)], [reaping(make, 40), cc]]) == [[(20, 40)]]
}

test "an orphan whose parent exited during the first sample brings none of its earlier life" {
  first: List<Job> = each([editor, busy_cc], [editor, Job { ..make, is_zombie: true }, busy_cc])
  expect missed_percents([first, [reaping(editor, 100)]]) == [[]]
}

test "a parent that's first read just before it reaps brings none of its child's earlier life" {
  expect missed_percents([[unreadable(make), busy_cc], [make], [reaping(make, 100)]]) == [[], []]
}

test "an orphan that's adopted past a process that was never read brings no earlier time" {
  assembler = Job { pid: 31, name: "as", parent: 30 }
  linker = Job { pid: 32, name: "ld", parent: 31, cpu: 100 }
  seconds: List<List<Job>> = [
    [editor, unreadable(make), cc, assembler, linker],
    [reaping(editor, 100), unreadable(make), cc],
  ]
  expect missed_percents(seconds) == [[]]
}

test "an ancestor loses no more than the time of an orphan that it may have reaped" {
  expect missed_percents([[editor, make, busy_cc], [editor], [reaping(editor, 140)]])
    == [[], [(10, 40)]]
}
