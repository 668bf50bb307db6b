// Watches a process whose threads start and end between any two calls on /proc. Its parent is idle.
// The model uses none of the program's code.
import random
import system { FakeDisk }
import tasks
import unix { FakeProcess }
import ./helpers { keep_exact_time, page_bytes, path_of, stat_line, ticks_since_boot }
import ./procfs
import ./tree { Tree }

with Fs, Disk = FakeDisk.new(), Process = FakeProcess.new()

const sh = 10
const child = 11

type Relay {
  rng: random.Rng,
  // The most that can happen between two calls.
  pace: Int,
  working: List<Int> = [child],
  // The first thread stays here until the process is reaped.
  exiting: List<Int> = [],
  last_id: Int = child,
  // The child keeps one processor busy, and has since the machine booted.
  ticks: Int = 0,
  is_reaped: Bool = false,
}

shared port Threads = Relay { names, stat, kill, reap, ticks_used }

fn Relay.ticks_used(self) -> Int { @ticks }

fn Relay.kill(edit self) { (@working, @exiting) = ([], [child]) }

fn Relay.reap(edit self) { @is_reaped = true }

// One thread is always working, until the process is killed.
fn Relay.pass_a_moment(edit self, now: Int) {
  if @working.is_empty() { return }
  @ticks = now
  for _ in 0..@rng.below(@pace + 1) {
    if @rng.below(3) == 0 {
      if @exiting.size > 1 { _ = @exiting.remove(1 + @rng.below(@exiting.size - 1)) }
    } else if @working.size > 1 {
      @exiting.push(@working.remove(0))
    } else if @exiting.size < 4 {
      @last_id += 1
      @working.push(@last_id)
    }
  }
}

fn Relay.names(edit self, path: Str, now: Int) -> Fs.list {
  @pass_a_moment(now)
  if path == "/proc" {
    return :ok(if @is_reaped { ["{sh}"] } else { ["{sh}", "{child}"] })
  }

  if @is_reaped { return :failed(:missing) }

  // Linux cuts a listing short if the thread that it has got to goes.
  ids = @exiting + @working
  size = if @rng.below(4) == 0 { 1 + @rng.below(ids.size) } else { ids.size }
  :ok(ids[..size].map(id => "{id}").sorted())
}

fn Relay.stat(edit self, path: Str, now: Int) -> Fs.read {
  @pass_a_moment(now)
  if path == "/proc/{sh}/stat" {
    return :ok(stat_line(sh, "sh", reaped_ticks: if @is_reaped { @ticks } else { 0 }))
  }

  ids: List<Int> = if @is_reaped { [] } else { @exiting + @working }
  id = ids.first_where(id => path.ends_with("/{id}/stat")) else return :failed(:missing)
  flags = if @working.has(id) { 0x400000 } else { 0x400004 }
  :ok(stat_line(id, "relay", sh, @ticks, state: "R", threads: ids.size, flags: flags))
}

type RelayProc {}

RelayProc is Fs {
  forward begin, write, list_with_stat, stat_path, prefetch, mkdir, mkdir_above, rename, remove

  fn list(self, at: system.At) -> Fs.list { Threads.names(path_of(at), ticks_since_boot()) }

  fn read(self, at: system.At, _max_bytes: Int) -> Fs.read {
    Threads.stat(path_of(at), ticks_since_boot())
  }
}

fn sample_after_a_second(edit tree: Tree) {
  _ = tasks.sleep(1s)
  tree.update(procfs.take_sample(page_bytes))
}

test "a process is called exited only once it has, however fast its threads come and go" (
  seed: u32,
) {
  set_time_limit(120s)
  keep_exact_time()
  with Threads = Relay { rng: random.new(seed), pace: each(1, 4, 12) }, Fs = RelayProc {} {
    _ = tasks.sleep(10s)
    first = procfs.take_first_sample(page_bytes)
    used_before = Threads.ticks_used()
    expect first.running.has(child) or first.unreadable.has(child)

    var tree = Tree.new([sh], first)
    for _ in 0..120 {
      sample_after_a_second(edit tree)
      expect tree.entries.all(entry => entry.status is not :exited(_))
      expect tree.entries[0].usage.cpu == 0 and tree.entries[0].time.total == 0
    }

    Threads.kill()
    if each(false, true) { Threads.reap() }
    sample_after_a_second(edit tree)
    expect tree.entries[1].status is :exited(_)
    expect tree.entries.sum(entry => entry.time.total) <= Threads.ticks_used() - used_before
  }
}
