// A model of Linux's processes, and a /proc that shows them. They can fork, work, exit and be
// reaped between any two calls on /proc. The model uses none of the program's code.
//
// It's for races inside a sample, which the ready-made samples of accounting.tests can't show. But
// it can't say how much time the readings leave unclear, so it gives only an upper limit.
import random
import system
import tasks
import ./helpers { path_of, stat_line, ticks_since_boot }

// What /proc shows at each stage of a process's end, in the kernel's order.
table Stage | state: Str | flags: Int {
  running   | "S"        | 0x400000
  exiting   | "R"        | 0x400004  // It still has its children.
  zombie    | "Z"        | 0x400004
  claimed   | "X"        | 0x400004  // Its parent has begun to reap it.
  credited  | "X"        | 0x400004  // Its parent has its time.
  released  | ""         | 0
}

// A task is known by its position in `Kernel.tasks`. Times are in hundredths of a second.
type Task {
  pid: Int,
  parent: Int,
  started: Int,
  stage: Stage = :running,
  ticks: Int = 0,
  reaped_ticks: Int = 0,
  // It adopts the orphans below it, as a subreaper does.
  adopts: Bool = false,
  is_unreadable: Bool = false,
  // It couldn't be read as the program started, so its end may show only as its number leaving the
  // list. No program could tell if that came late, so it goes at once, and its number isn't reused.
  is_unknown: Bool = false,
  released_at: Int = 0,
}

pub const init = 0
pub const chosen = 1
pub const chosen_pid = 15

// What may happen at random, beside exits and reaping.
pub data Habits { works: Bool = false, forks: Bool = false, denies_reads: Bool = false }

pub type Kernel {
  rng: random.Rng,
  tasks: List<Task>,
  now: Int = 0,
  // All the time that has been used.
  used: Int = 0,
  has_program_started: Bool = false,
  // It's none while nothing happens at random.
  habits: Habits? = none,
  // A task that's due to be killed and reaped, and how many calls on /proc come first.
  doomed: (Int, Int)? = none,
}

pub shared port Linux = Kernel {
  fork,
  work,
  finish,
  finish_after,
  grow,
  note_program_started,
  start_stirring,
  stir,
  settle,
  time_used,
  names,
  stat,
}

pub fn Kernel.new(seed: u32) -> Kernel {
  tasks: List<Task> = [
    Task { pid: 1, parent: init, started: 0, adopts: true },
    Task { pid: chosen_pid, parent: init, started: 0, adopts: seed % 4 != 0 },
  ]
  Kernel { rng: random.new(seed), tasks }
}

pub fn Kernel.time_used(self) -> Int { @used }

pub fn Kernel.note_program_started(edit self) { @has_program_started = true }

pub fn Kernel.fork(edit self, parent: Int, pid: Int) -> Int {
  @tasks.push(Task { pid, parent, started: @now })
  @tasks.size - 1
}

pub fn Kernel.work(edit self, at: Int, ticks: Int) {
  @tasks[at].ticks += ticks
  @used += ticks
}

// Kills a task, and has its parent wait for it.
pub fn Kernel.finish(edit self, at: Int) {
  for _ in Stage.all { @advance(at) }
}

pub fn Kernel.finish_after(edit self, at: Int, calls: Int) { @doomed = (at, calls) }

fn Kernel.advance(edit self, at: Int) {
  task = @tasks[at]
  match task.stage {
    :running => if not @tasks.any(child => child.parent == at and child.stage is :claimed) {
      @tasks[at].stage = :exiting
    }
    :exiting => {
      var adopter = task.parent
      while not (@tasks[adopter].adopts and @tasks[adopter].stage is :running) {
        adopter = @tasks[adopter].parent
      }

      for edit child in @tasks {
        if child.parent == at { child.parent = adopter }
      }

      @tasks[at].stage = :zombie
    }
    :zombie => if @tasks[task.parent].stage is :running { @tasks[at].stage = :claimed }
    :claimed => {
      @tasks[task.parent].reaped_ticks += task.ticks + task.reaped_ticks
      @tasks[at].stage = if task.is_unknown { :released } else { :credited }
    }
    :credited => (@tasks[at].stage, @tasks[at].released_at) = (:released, @now)
    :released => {}
  }
}

fn Kernel.positions_where(self, is_wanted: fn(Task) -> Bool) -> List<Int> {
  List.filled_by(@tasks.size, at => Int(at)).filter(at => at != init and is_wanted(@tasks[at]))
}

// Starts a job that has some work behind it. The newest task starts the most, so chains are long.
// There are only ten numbers, so they're soon reused, and a child's is often below its parent's.
pub fn Kernel.grow(edit self) {
  pid = 10 + @rng.below(10)
  if @tasks.any(task => {
    task.pid == pid and (task.stage is not :released or task.released_at == @now or task.is_unknown)
  }) {
    return
  }

  parents = @positions_where(task => task.stage is :running)
  parent = if @rng.below(4) == 0 { @rng.choice(parents) } else { parents.last() }
  at = @fork(parent else panic("the chosen task runs"), pid)
  @tasks[at].adopts = @rng.below(4) == 0
  @work(at, 100 * @rng.below(3))
}

pub fn Kernel.start_stirring(edit self, habits: Habits) { @habits = habits }

// Reaps whatever has begun to exit, and leaves the rest readable and idle.
pub fn Kernel.settle(edit self) {
  @habits = none
  for edit task in @tasks { task.is_unreadable = false }
  for at in @positions_where(task => task.stage is not :running) { @finish(at) }
}

// Lets a few things happen at random.
pub fn Kernel.stir(edit self) {
  habits = @habits else return
  for _ in 0..@rng.below(5) {
    at = @rng.choice(@positions_where(task => task.stage is not :released)) else panic("one runs")
    match @rng.below(6) {
      0 => if habits.forks { @grow() }
      1 => if habits.works and @tasks[at].stage is :running { @work(at, @rng.below(50)) }
      2 => if habits.denies_reads and at != chosen {
        @tasks[at].is_unreadable = not @tasks[at].is_unreadable
      }
      else => if at != chosen {
        for _ in 0..=@rng.below(7) { @advance(at) }
      }
    }
  }
}

fn Kernel.pass_a_moment(edit self, now: Int) {
  @now = now
  if @doomed is some((at, calls)) {
    if calls == 0 { @finish(at) }
    @doomed = (at, calls - 1)
  }

  if @rng.below(6) == 0 { @stir() }
}

fn Kernel.owner(self, path: Str) -> Size? {
  @tasks.find_where(task => task.stage is not :released and path.starts_with("/proc/{task.pid}/"))
}

pub fn Kernel.names(edit self, path: Str, now: Int) -> system.Fs.list {
  @pass_a_moment(now)
  listed = @tasks.filter(task => task.stage is not :released)
  if path == "/proc" { return :ok(listed.map(task => "{task.pid}").sorted()) }
  at = @owner(path) else return :failed(:missing)
  :ok(["{@tasks[at].pid}"])
}

pub fn Kernel.stat(edit self, path: Str, now: Int) -> system.Fs.read {
  @pass_a_moment(now)
  at = @owner(path) else return :failed(:missing)
  task = @tasks[at]
  if not @has_program_started and (task.is_unreadable or task.stage.state == "X") {
    @tasks[at].is_unknown = true
  }

  if task.is_unreadable or not path.ends_with("/stat") { return :failed(:denied) }
  parent = if task.pid == 1 { 0 } else { @tasks[task.parent].pid }
  :ok(
    stat_line(
      task.pid,
      "job",
      parent,
      task.ticks,
      state: task.stage.state,
      flags: task.stage.flags,
      reaped_ticks: task.reaped_ticks,
      started: task.started,
    )
  )
}

pub data KernelProc {}

pub KernelProc is system.Fs {
  forward begin, write, list_with_stat, stat_path, prefetch, mkdir, mkdir_above, rename, remove

  fn list(self, at: system.At) -> system.Fs.list { Linux.names(path_of(at), next_moment()) }

  fn read(self, at: system.At, _max_bytes: Int) -> system.Fs.read {
    Linux.stat(path_of(at), next_moment())
  }
}

// Each call on /proc takes a little time.
fn next_moment() -> Int {
  _ = tasks.sleep(2ms)
  ticks_since_boot()
}
