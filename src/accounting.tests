// Plays random builds on a model of how Linux keeps processor time, and checks that the rows add up
// to the time that was really used. The model uses none of the program's code.
//
// It makes whole samples itself, and so knows when it's clear who reaped each process, and can ask
// for the exact time. kernel.tests can't, but it has the races inside a sample that this leaves
// out.
import random
import ./sample { Finding, Pid, ProcessId, Reading, Sample }
import ./tree { Tree }

// All work is done in these units, so rounding a row's figure never hides or invents one.
const unit = 100ms

type State = running | zombie | reaped

// A process is known by its position in `Host.processes`. The first is init, and the second is
// chosen.
type Process {
  id: ProcessId,
  parent: Int,
  state: State = :running,
  own_time: Duration = 0s,
  reaped_time: Duration = 0s,
  // It adopts the orphans below it, as a subreaper does.
  adopts: Bool = false,
  is_orphan: Bool = false,
  is_unreadable: Bool = false,
  was_sampled: Bool = false,
  // A child that a sample had listed was reaped by it since the last sample, or during that.
  has_just_reaped: Bool = false,
}

const init = 0
const chosen = 1

// In an orderly build each process is reaped by the parent that started it.
type Build = orderly | with_orphans | with_unreadable

type Host {
  build: Build,
  processes: List<Process>,
  now: Duration = 1h,
  used: Duration = 0s,
  // Whether it's unclear who reaped some process. That lasts until a second in which none is
  // reaped, since its time could be mistaken for another's.
  is_unclear: Bool = false,
  // Since the last sample, a process has exited just after it reaped a child that a sample had
  // listed.
  has_nested_exit: Bool = false,
}

fn Host.new(build: Build, chosen_adopts: Bool) -> Host {
  processes: List<Process> = [
    Process { id: ProcessId { pid: 1, started: 0s }, parent: init, adopts: true },
    Process { id: ProcessId { pid: 2, started: 1s }, parent: init, adopts: chosen_adopts },
  ]
  Host { build, processes }
}

fn Host.positions_where(self, is_wanted: fn(Process) -> Bool) -> List<Int> {
  List
    .filled_by(@processes.size, at => Int(at))
    .filter(at => at != init and is_wanted(@processes[at]))
}

fn Host.children(self, at: Int) -> List<Int> {
  @positions_where(process => process.parent == at and process.state is not :reaped)
}

fn Host.step(edit self, edit rng: random.Rng) {
  @now += 50ms
  at = rng.choice(@positions_where(process => process.state is not :reaped))
    else panic("one is chosen")
  if @processes[at].state is :zombie { return @reap(at) }
  match rng.below(4) {
    0 => @fork(at, 3 + rng.below(8), adopts: rng.below(3) == 0)
    1 => if at != chosen { @exit(at) }
    else => {
      time = unit * rng.below(8)
      @processes[at].own_time += time
      @used += time
    }
  }
}

// There are only eight numbers, so they're soon reused.
fn Host.fork(edit self, parent: Int, pid: Pid, adopts: Bool) {
  if @processes.any(process => process.id.pid == pid and process.state is not :reaped) { return }
  @processes.push(Process { id: ProcessId { pid, started: @now }, parent, adopts })
}

fn Host.exit(edit self, at: Int) {
  if not @children(at).is_empty() {
    if @build is :orderly { return }
    @is_unclear = true
  }

  if @processes[at].has_just_reaped { @has_nested_exit = true }
  var adopter = @processes[at].parent
  while not @processes[adopter].adopts { adopter = @processes[adopter].parent }
  for child in @children(at) {
    (@processes[child].parent, @processes[child].is_orphan) = (adopter, true)
  }

  @processes[at].state = :zombie
}

fn Host.reap(edit self, at: Int) {
  @processes[at].state = :reaped
  child = @processes[at]
  edit parent = @processes[child.parent]
  parent.reaped_time += child.own_time + child.reaped_time
  parent.has_just_reaped = parent.has_just_reaped or child.was_sampled
}

fn Host.reading(self, at: Int) -> Reading {
  process = @processes[at]
  Reading {
    id: process.id,
    parent: if at == init { none } else { @processes[process.parent].id.pid },
    name: "{at}",
    taken_at: @now,
    cpu_time: process.own_time,
    reaped_time: process.reaped_time,
    resident_bytes: 0,
  }
}

fn Host.finding(self, at: Int) -> Finding {
  if @processes[at].is_unreadable { return :unreadable }
  match @processes[at].state {
    :running => :running(@reading(at))
    :zombie => :zombie(@reading(at))
    :reaped => :gone
  }
}

// If `racer` is a zombie, it's reaped during the sample, just after its parent has been read.
fn Host.sample(edit self, racer: Int? = none) -> Sample {
  var found = Sample.new(@now)
  for at, process in @processes {
    if process.state is not :reaped and at != racer { found.record(process.id.pid, @finding(at)) }
  }

  for edit process in @processes {
    (process.was_sampled, process.has_just_reaped) = (true, false)
  }

  if racer is some(at) { @reap(at) }
  found
}

// Has a process exit during this sample, after its children have been read and before it is.
fn Host.exit_during(edit self, edit latest: Sample, at: Int, is_reaped: Bool) {
  pid = @processes[at].id.pid
  if not latest.running.has(pid) { return }
  @exit(at)
  if is_reaped { @reap(at) }
  latest.record(pid, @finding(at))
  @is_unclear = true
}

// Lets a second pass, and returns its sample and whether that raced with a reaping.
fn Host.live_a_second(edit self, edit rng: random.Rng) -> (Sample, Bool) {
  end = @now + 1s
  was_unclear = @is_unclear
  reaped_before = @processes.count(process => process.state is :reaped)

  // An unreadable process may have taken another's number, which only shows once it's been read.
  @is_unclear = @processes.any(
    process => process.state is not :reaped and (process.is_orphan or process.is_unreadable)
  )
  @has_nested_exit = false
  for _ in 0..rng.below(20) { @step(edit rng) }

  @now = end
  for at in @positions_where(process => process.state is not :reaped) {
    edit process = @processes[at]
    if @build is :with_unreadable and rng.below(if process.is_unreadable { 3 } else { 8 }) == 0 {
      process.is_unreadable = not process.is_unreadable
    }

    if process.is_unreadable { @is_unclear = true }
  }

  racer = if rng.below(3) == 0 {
    rng.choice(@positions_where(process => process.state is :zombie))
  } else {
    none
  }

  // If the child's time hasn't reached its grandparent yet, it may as well have been an orphan.
  if racer is not none and @has_nested_exit { @is_unclear = true }
  var latest = @sample(racer)
  if @build is not :orderly and rng.below(3) == 0 {
    leaver = rng.choice(@positions_where(process => process.state is :running))
    if leaver is some(at) and at != chosen { @exit_during(edit latest, at, rng.below(2) == 0) }
  }

  if was_unclear and @processes.count(process => process.state is :reaped) > reaped_before {
    @is_unclear = true
  }

  (latest, racer is not none)
}

// Returns the time that the running rows stand for. Each covers the time since it was last read.
fn time_shown(tree: Tree, now: Duration, edit read_at: Map<ProcessId, Duration>) -> Duration {
  var total = 0s
  for entry in tree.entries.filter(entry => entry.is_running()) {
    since = read_at.put(entry.id(), now) else min(now - 1s, entry.id().started)
    time = (now - since) * entry.usage.cpu / 1000
    total += unit * ((time + unit / 2) / unit)
  }

  total
}

fn expect_right_times(build: Build, edit rng: random.Rng) {
  var host = Host.new(build, chosen_adopts: rng.below(2) == 0)
  var tree = Tree.new([2], host.sample()), shown = 0s
  var read_at = Map.of_pairs([(host.processes[chosen].id, host.now)])

  // The time that's been left out for good, which mustn't make room for any to be counted twice.
  var left_out = 0s, may_be_more = false
  for _ in 0..12 {
    (latest, has_raced) = host.live_a_second(edit rng)
    tree.update(latest)
    shown += time_shown(tree, host.now, edit read_at)
    expect shown <= host.used - left_out
    expect 10ms * tree.entries.sum(entry => entry.time.total) == shown

    if host.is_unclear {
      may_be_more = true
    } else if not has_raced {
      if not may_be_more { expect shown == host.used - left_out }
      (left_out, may_be_more) = (host.used - shown, false)
    }
  }
}

test "no time is counted twice, and none is lost while it's clear who reaped each process" (
  seed: u32,
) {
  set_time_limit(120s)
  var rng = random.new(seed)
  build = each(Build.all)
  for _ in 0..20 { expect_right_times(build, edit rng) }
}
