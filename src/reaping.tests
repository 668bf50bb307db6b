import ./helpers { Job, World, cc, editor, make }

// Returns the time that was missed in each second, as a percent for each process number.
fn missed_percents(seconds: [List<Job>]) -> List<List<(Int, Int)>> {
  var world = World.new()
  var ledger = Ledger.new(world.next(seconds[0]))
  seconds[1..].map(
    jobs => ledger.update(world.next(jobs)).map((id, time) => (Int(id.pid), time / 10ms))
  )
}

const busy_cc = Job { ..cc, cpu: 100 }

fn reaping(job: Job, percent: Size) -> Job { Job { ..job, reaped: percent } }

test "children that no sample saw count for their parent, even a new one" {
  expect missed_percents([[editor], [editor, reaping(make, 80)], [editor, reaping(make, 90)]])
    == [[(20, 80)], [(20, 90)]]
}

test "of a child that was seen, only the end of its life counts" {
  expect missed_percents([[make, busy_cc], [make, busy_cc], [reaping(make, 230)]])
    == [[], [(20, 30)]]
}

test "a parent that was read just before it reaped isn't charged twice" {
  expect missed_percents([[make, busy_cc], [make], [reaping(make, 130)]]) == [[], [(20, 30)]]
}

test "a child that's reaped long after it exits is counted when it exits, and only then" {
  zombie = Job { ..cc, is_zombie: true }
  seconds: List<List<Job>> = [
    [make, busy_cc],
    [make, Job { ..zombie, cpu: 30 }],
    [make, zombie],
    [make, zombie],
    [reaping(make, 130)],
  ]
  expect missed_percents(seconds) == [[(20, 30)], [], [], []]
}

test "a child that goes with its parent isn't counted again, whoever reaps it" {
  init = Job { pid: 2, name: "init" }
  below_init = Job { ..editor, parent: 2 }
  before: List<Job> = [init, below_init, make, busy_cc]
  expect missed_percents([before, [init, reaping(below_init, 105)]]) == [[(10, 5)]]
  expect missed_percents([before, [reaping(init, 105), below_init]]) == [[(2, 5)]]
}

test "a child whose time never reaches its parent doesn't hide later ones" {
  expect missed_percents([[make, busy_cc], [make], [make], [reaping(make, 40)]])
    == [[], [], [(20, 40)]]
}

test "a child that's only ever seen as a zombie is counted once" {
  zombie = Job { ..cc, cpu: 40, is_zombie: true }
  expect missed_percents([[make], [make, zombie], [reaping(make, 40)]]) == [[(20, 40)], []]
}

test "what a zombie's own children used in its last second counts too" {
  zombie = Job { ..cc, cpu: 5, reaped: 40, is_zombie: true }
  before: List<Job> = each([make], [make, cc])
  expect missed_percents([before, [make, zombie], [reaping(make, 45)]]) == [[(20, 45)], []]
}

test "a zombie's child that was seen isn't counted again" {
  assembler = Job { pid: 31, name: "as", parent: 30, cpu: 100 }
  zombie = Job { ..cc, reaped: 120, is_zombie: true }
  expect missed_percents([[make, cc, assembler], [make, zombie], [reaping(make, 120)]])
    == [[(20, 20)], []]
}
