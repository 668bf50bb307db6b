// Checks the report against a model that never forgets a process, and that the program does forget.
import random
import ./helpers { Job, World, editor }
import ./tree { Tree }

// A process is known by its position in `History.lives`, which is also its name.
type Life {
  job: Job,
  // The processes that it came from, and then itself.
  line: List<Int>,
  born: Int,
  is_alive: Bool = true,
  time: Int = 0,
  peak: Int = 0,
}

type History { lives: List<Life> = [], seconds: Int = 0 }

fn History.living(self) -> List<Int> {
  List.filled_by(@lives.size, at => Int(at)).filter(at => @lives[at].is_alive)
}

fn History.jobs(self) -> List<Job> { @living().map(at => @lives[at].job) }

// There are only twelve numbers, so they're soon reused. The oldest process starts the most.
fn History.fork(edit self, edit rng: random.Rng) {
  pid = 10 + rng.below(12)
  if @jobs().any(job => job.pid == pid) { return }
  creator = if rng.below(2) == 0 { @living().min() } else { rng.choice(@living()) }
  var life = Life { job: Job { pid, name: "{@lives.size}" }, line: [@lives.size], born: @seconds }
  if creator is some(at) {
    (life.job.parent, life.line) = (@lives[at].job.pid, @lives[at].line + life.line)
  }

  if creator is not none or @lives.is_empty() { @lives.push(life) }
}

fn History.live_a_second(edit self, edit rng: random.Rng) {
  @seconds += 1
  for at in @living() {
    if rng.below(if at < 2 { 60 } else { 7 }) != 0 { continue }
    @lives[at].is_alive = false
    for child in @children(at) { @lives[child].job.parent = 1 }
  }

  for _ in 0..2 { @fork(edit rng) }
  for at in @living() {
    cpu = if rng.below(4) == 0 { 100 } else { 0 }
    (@lives[at].job.cpu, @lives[at].job.mib) = (cpu, rng.below(50))
    for above in copy @lives[at].line { @lives[above].time += cpu }
  }

  @raise_peaks()
}

fn History.raise_peaks(edit self) {
  var held = List.filled(@lives.size, 0)
  for at in @living() {
    for above in @lives[at].line { held[above] += @lives[at].job.mib }
  }

  for at, edit life in @lives { life.peak = max(life.peak, held[at]) }
}

fn History.start_again(edit self) {
  for edit life in @lives { (life.time, life.peak) = (0, 0) }
  @raise_peaks()
}

fn History.children(self, parent: Int) -> List<Int> {
  @lives.filter_map(life => {
    [creator, child] = life.line.last_items(2) else return none
    if creator == parent { child } else { none }
  })
}

fn Life.text(self) -> Text {
  note = if @is_alive { "" } else { " (exited)" }
  "{@time / 100}.00 s, peak {@peak}.0 MiB: {@job.pid} {@job.name}{note}"
}

fn History.report(self, chosen: [Int]) -> List<Text> {
  var lines = List<Text>()
  for place, at in chosen {
    if chosen[..place].has(at) { continue }
    lines.push(@lives[at].text())
    children = @children(at).map(child => @lives[child]).filter(child => child.time > 0)
    ranked = children.sorted_by(child => (-child.time, child.born, child.job.pid))
    for child in ranked.first_items(5) { lines.push("  {child.text()}") }
  }

  lines
}

test "the report is right after every sample and every z" (seed: u32) {
  set_time_limit(120s)
  var rng = random.new(seed), history = History {}, world = World.new()
  for _ in 0..5 { history.fork(edit rng) }
  history.raise_peaks()
  chosen = List.filled_by(1 + rng.below(3), _ => Int(rng.below(history.lives.size)))
  var tree = Tree.new(chosen.map(at => history.lives[at].job.pid), world.next(history.jobs()))
  for _ in 0..60 {
    expect tree.report() == history.report(chosen)
    if rng.below(25) == 0 {
      history.start_again()
      tree.start_again()
    } else {
      history.live_a_second(edit rng)
      tree.update(world.next(history.jobs()))
    }
  }
}

// Each job lives for two samples. It's started by the editor, or else by the job before it.
test "the accounts don't grow with the processes that have come and gone" {
  is_chain = each(false, true)
  var world = World.new()
  var tree = Tree.new([editor.pid], world.next([editor])), last = editor
  for number in 0..500 {
    parent = if is_chain { last.pid } else { editor.pid }
    job = Job { pid: 100 + number, name: "job", parent, cpu: number }
    tree.update(world.next([editor, Job { ..last, cpu: 0 }, job]))
    last = job
    expect tree.costs.accounts.size <= tree.entries.size + 5
  }

  expect tree.report()[0] == "1,247.50 s, peak 3.0 MiB: 10 editor"
}
