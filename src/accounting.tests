// Plays random builds on a model of how Linux keeps processor time, and checks that the rows add up
// to the time that was really used. The model uses none of the program's code.
import random
import ./sample { Finding, Pid, ProcessId, Reading, Sample }
import ./tree { Tree }

// All work is done in these units, so rounding a row's figure never hides or invents one.
const unit = 100ms

type Stage = running | zombie | reaped

// A task is known by its position in `Kernel.tasks`. The first is init, and the second is chosen.
type Task {
  id: ProcessId,
  parent: Int,
  stage: Stage = :running,
  own_time: Duration = 0s,
  reaped_time: Duration = 0s,
  // It adopts the orphans below it, as a subreaper does.
  adopts: Bool = false,
  is_orphan: Bool = false,
  is_unreadable: Bool = false,
  was_sampled: Bool = false,
  // A child that a sample had listed was reaped by it since the last sample, or during that.
  has_just_reaped: Bool = false,
}

const init = 0
const chosen = 1

// In an orderly build each process is reaped by the parent that started it.
type Build = orderly | with_orphans | with_unreadable

type Kernel {
  build: Build,
  tasks: List<Task>,
  now: Duration = 1h,
  used: Duration = 0s,
  // Whether it's unclear who reaped some process. That lasts until a second in which none is
  // reaped, since its time could be mistaken for another's.
  is_unclear: Bool = false,
  // Since the last sample, a task has exited just after it reaped a child that a sample had listed.
  has_nested_exit: Bool = false,
}

fn Kernel.new(build: Build, chosen_adopts: Bool) -> Kernel {
  tasks: List<Task> = [
    Task { id: ProcessId { pid: 1, started: 0s }, parent: init, adopts: true },
    Task { id: ProcessId { pid: 2, started: 1s }, parent: init, adopts: chosen_adopts },
  ]
  Kernel { build, tasks }
}

fn Kernel.positions_where(self, is_wanted: fn(Task) -> Bool) -> List<Int> {
  List.filled_by(@tasks.size, at => Int(at)).filter(at => at != init and is_wanted(@tasks[at]))
}

fn Kernel.children(self, at: Int) -> List<Int> {
  @positions_where(task => task.parent == at and task.stage is not :reaped)
}

fn Kernel.step(edit self, edit rng: random.Rng) {
  @now += 50ms
  at = rng.choice(@positions_where(task => task.stage is not :reaped)) else panic("one is chosen")
  if @tasks[at].stage is :zombie { return @reap(at) }
  match rng.below(4) {
    0 => @fork(at, 3 + rng.below(8), adopts: rng.below(3) == 0)
    1 => if at != chosen { @exit(at) }
    else => {
      time = unit * rng.below(8)
      @tasks[at].own_time += time
      @used += time
    }
  }
}

// There are only eight numbers, so they're soon reused.
fn Kernel.fork(edit self, parent: Int, pid: Pid, adopts: Bool) {
  if @tasks.any(task => task.id.pid == pid and task.stage is not :reaped) { return }
  @tasks.push(Task { id: ProcessId { pid, started: @now }, parent, adopts })
}

fn Kernel.exit(edit self, at: Int) {
  if not @children(at).is_empty() {
    if @build is :orderly { return }
    @is_unclear = true
  }

  if @tasks[at].has_just_reaped { @has_nested_exit = true }
  var adopter = @tasks[at].parent
  while not @tasks[adopter].adopts { adopter = @tasks[adopter].parent }
  for child in @children(at) {
    (@tasks[child].parent, @tasks[child].is_orphan) = (adopter, true)
  }

  @tasks[at].stage = :zombie
}

fn Kernel.reap(edit self, at: Int) {
  @tasks[at].stage = :reaped
  child = @tasks[at]
  edit parent = @tasks[child.parent]
  parent.reaped_time += child.own_time + child.reaped_time
  parent.has_just_reaped = parent.has_just_reaped or child.was_sampled
}

fn Kernel.reading(self, at: Int) -> Reading {
  task = @tasks[at]
  Reading {
    id: task.id,
    parent: if at == init { none } else { @tasks[task.parent].id.pid },
    name: "{at}",
    taken_at: @now,
    cpu_time: task.own_time,
    reaped_time: task.reaped_time,
    resident_bytes: 0,
  }
}

fn Kernel.finding(self, at: Int) -> Finding {
  if @tasks[at].is_unreadable { return :unreadable }
  match @tasks[at].stage {
    :running => :running(@reading(at))
    :zombie => :zombie(@reading(at))
    :reaped => :gone
  }
}

// If `racer` is a zombie, it's reaped during the sample, just after its parent has been read.
fn Kernel.sample(edit self, racer: Int? = none) -> Sample {
  var found = Sample.new(@now)
  for at, task in @tasks {
    if task.stage is not :reaped and at != racer { found.record(task.id.pid, @finding(at)) }
  }

  for edit task in @tasks { (task.was_sampled, task.has_just_reaped) = (true, false) }
  if racer is some(at) { @reap(at) }
  found
}

// Has a task exit during this sample, after its children have been read and before it is.
fn Kernel.exit_during(edit self, edit latest: Sample, at: Int, is_reaped: Bool) {
  pid = @tasks[at].id.pid
  if not latest.running.has(pid) { return }
  @exit(at)
  if is_reaped { @reap(at) }
  latest.record(pid, @finding(at))
  @is_unclear = true
}

// Lets a second pass, and returns its sample and whether that raced with a reaping.
fn Kernel.live_a_second(edit self, edit rng: random.Rng) -> (Sample, Bool) {
  end = @now + 1s
  was_unclear = @is_unclear
  reaped_before = @tasks.count(task => task.stage is :reaped)

  // An unreadable process may have taken another's number, which only shows once it's been read.
  @is_unclear =
    @tasks.any(task => task.stage is not :reaped and (task.is_orphan or task.is_unreadable))
  @has_nested_exit = false
  for _ in 0..rng.below(20) { @step(edit rng) }

  @now = end
  for at in @positions_where(task => task.stage is not :reaped) {
    edit task = @tasks[at]
    if @build is :with_unreadable and rng.below(if task.is_unreadable { 3 } else { 8 }) == 0 {
      task.is_unreadable = not task.is_unreadable
    }

    if task.is_unreadable { @is_unclear = true }
  }

  racer = if rng.below(3) == 0 {
    rng.choice(@positions_where(task => task.stage is :zombie))
  } else {
    none
  }

  // If the child's time hasn't reached its grandparent yet, it may as well have been an orphan.
  if racer is not none and @has_nested_exit { @is_unclear = true }
  var latest = @sample(racer)
  if @build is not :orderly and rng.below(3) == 0 {
    leaver = rng.choice(@positions_where(task => task.stage is :running))
    if leaver is some(at) and at != chosen { @exit_during(edit latest, at, rng.below(2) == 0) }
  }

  if was_unclear and @tasks.count(task => task.stage is :reaped) > reaped_before {
    @is_unclear = true
  }

  (latest, racer is not none)
}

// Returns the time that the running rows stand for. Each covers the time since it was last read.
fn time_shown(tree: Tree, now: Duration, edit read_at: Map<ProcessId, Duration>) -> Duration {
  var total = 0s
  for entry in tree.entries.filter(entry => entry.is_running()) {
    since = read_at.put(entry.id(), now) else min(now - 1s, entry.id().started)
    time = (now - since) * entry.usage.cpu / 1000
    total += unit * ((time + unit / 2) / unit)
  }

  total
}

fn expect_right_times(build: Build, edit rng: random.Rng) {
  var kernel = Kernel.new(build, chosen_adopts: rng.below(2) == 0)
  var tree = Tree.new([2], kernel.sample()), shown = 0s
  var read_at = Map.of_pairs([(kernel.tasks[chosen].id, kernel.now)])

  // The time that's been left out for good, which mustn't make room for any to be counted twice.
  var left_out = 0s, may_be_more = false
  for _ in 0..12 {
    (latest, has_raced) = kernel.live_a_second(edit rng)
    tree.update(latest)
    shown += time_shown(tree, kernel.now, edit read_at)
    expect shown <= kernel.used - left_out
    expect 10ms * tree.entries.sum(entry => entry.time.total) == shown

    if kernel.is_unclear {
      may_be_more = true
    } else if not has_raced {
      if not may_be_more { expect shown == kernel.used - left_out }
      (left_out, may_be_more) = (kernel.used - shown, false)
    }
  }
}

test "no time is counted twice, and none is lost while it's clear who reaped each process" (
  seed: u32,
) {
  set_time_limit(120s)
  var rng = random.new(seed)
  build = each(Build.all)
  for _ in 0..20 { expect_right_times(build, edit rng) }
}
