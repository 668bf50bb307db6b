// Plays random lives of processes and random keys, and checks the rules in NOTES.md against the
// text on the screen. The model is written from those rules, and uses none of the program's code.
import random
import ./desk {
  Desk, ScreenRow, down, end, highlighted_in, home, left, page_down, page_up, right, rows_in,
  status_in, up,
}
import ./helpers { Job, editor }

// A process is known by its position in `Model.lives`, which is also its name.
type Life {
  job: Job,
  creator: Int?,
  is_alive: Bool = true,
  samples_missed: Int = 0,
  // What its branch's living processes have used, in each sample.
  history: List<Int> = [],
  // Its readings in the last sample that saw it, in tenths.
  last_seen: (Int, Int) = (0, 10),
  // What it has used itself, in hundredths.
  time: Int = 0,
  // The most that it and all that came from it have held at once, in tenths.
  peak: Int = 10,
}

table Sort | key: Str {
  cpu      | "c"
  memory   | "m"
  time     | "t"
}

fn random_sort(edit rng: random.Rng) -> Sort { Sort.all[rng.below(Sort.all.size)] }

type Model {
  lives: List<Life>,
  sort: Sort = :cpu,
  is_searching: Bool = false,
  hides_exited: Bool = false,
}

fn Model.new() -> Model {
  chosen = Life { job: Job { ..editor, name: "0" }, creator: none }
  stranger = Life { job: Job { pid: 11, name: "1" }, creator: none }
  Model { lives: [chosen, stranger] }
}

fn Model.jobs(self) -> List<Job> { @lives.filter(life => life.is_alive).map(life => life.job) }

fn Model.positions(self) -> List<Int> { List.filled_by(@lives.size, at => Int(at)) }

// Returns the process and those that it came from.
fn Model.line(self, at: Int) -> List<Int> {
  if @lives[at].creator is some(creator) { @line(creator) + [at] } else { [at] }
}

fn Model.is_listed(self, at: Int) -> Bool { @line(at).has(0) and @lives[at].samples_missed <= 5 }

fn Model.listed_above(self, at: Int) -> List<Int> {
  @line(at).filter(other => other != at and @is_listed(other))
}

// It may still be inside a fold.
fn Model.is_shown(self, at: Int) -> Bool {
  @is_listed(at) and (@lives[at].is_alive or not @hides_exited)
}

fn Model.shown_above(self, at: Int) -> List<Int> {
  @listed_above(at).filter(other => @is_shown(other))
}

fn Model.branch(self, at: Int) -> List<Int> {
  @positions().filter(other => @is_listed(other) and @line(other).has(at))
}

// Returns what these processes are using now, in tenths.
fn Model.in_use(self, group: [Int]) -> (Int, Int) {
  living = group.filter(at => @lives[at].is_alive).map(at => @lives[at].last_seen)
  (living.sum(pair => pair.0), living.sum(pair => pair.1))
}

// Returns the time of these rows, and of each departed or hidden process that has one as its
// nearest.
fn Model.time_on(self, rows: [Int]) -> Int {
  @positions().sum(at => {
    nearest = @line(at).last_where(other => @is_shown(other)) else return 0
    if rows.has(nearest) { @lives[at].time } else { 0 }
  })
}

fn Model.cost_time(self, at: Int) -> Int {
  @positions().filter(other => @line(other).has(at)).sum(other => @lives[other].time)
}

fn Model.cost_line(self, at: Int) -> Text {
  (life, time) = (@lives[at], @cost_time(at))
  cost = "{time / 100}.{(time % 100).zero_pad(2)} s, peak {life.peak / 10}.0 MiB"
  "{cost}: {life.job.pid} {at}" + if life.is_alive { "" } else { " (exited)" }
}

// Returns what should follow the name on the row for this group, whose head is its first.
fn Model.notes(self, group: [Int]) -> Text {
  head = @lives[group[0]]
  (cpu, memory) = head.last_seen
  own = if head.is_alive { "" } else { " (exited, was {cpu / 10}.0% {memory / 10}.0 MiB)" }
  if group.size == 1 { return own }
  live = group.count(at => @lives[at].is_alive)
  own + " [{group.size} processes" + if live == group.size { "]" } else { ", {live} live]" }
}

// Lets a second pass. There are only eight numbers, so they're soon reused.
fn Model.live_a_second(edit self, edit rng: random.Rng) {
  for at in @positions() {
    if not @lives[at].is_alive { continue }
    if rng.below(6) == 0 { @lives[at].job.cpu = 30 * rng.below(4) }
    if rng.below(6) == 0 { @lives[at].job.mib = 30 * rng.below(4) }
    if rng.below(if at < 2 { 100 } else { 15 }) == 0 { @kill(at) }
  }

  creator = rng.choice(@positions().filter(at => @lives[at].is_alive))
  pid = 10 + rng.below(8)
  if creator is some(at) and @jobs().all(job => job.pid != pid) {
    job = Job { pid, name: "{@lives.size}", parent: @lives[at].job.pid }
    @lives.push(Life { job, creator: at })
  }

  for edit life in @lives {
    if life.is_alive { life.last_seen = (10 * life.job.cpu, 10 * life.job.mib) }
    if life.is_alive { life.time += life.job.cpu } else { life.samples_missed += 1 }
  }

  for at in @positions() {
    branch = @branch(at)
    @lives[at].peak = max(@lives[at].peak, @in_use(branch).1)
    jobs = branch.filter(other => @lives[other].is_alive).map(other => @lives[other].job)
    @lives[at].history.push(jobs.sum(job => if @sort is :memory { job.mib } else { job.cpu }))
  }
}

fn Model.press(edit self, key: Str) {
  if key.starts_with("/") { @is_searching = true }
  if key == "\x1b" { @is_searching = false }
  if key == "x" { @hides_exited = not @hides_exited }
  if key != "z" { return }
  for at in @positions() {
    (@lives[at].time, @lives[at].peak) = (0, @in_use(@branch(at)).1)
  }
}

fn Model.kill(edit self, at: Int) {
  @lives[at].is_alive = false
  for edit life in @lives {
    if life.creator == at { life.job.parent = 1 }
  }
}

data Line { life: Int, usage: (Int, Int), time: Int, depth: Int, is_folded: Bool, notes: Text }

// Returns the processes that a row stands for.
fn Model.covered(self, line: Line) -> List<Int> {
  if line.is_folded { @branch(line.life) } else { [line.life] }
}

// Returns a figure in units of its last digit.
fn digits_of(figure: Str) -> Int { figure.replace(".", "").to_int() else panic("it's a figure") }

fn Line.new(row: ScreenRow) -> Line {
  unmarked = row.branch.replace("▸", " ").replace("▾", " ")
  label = unmarked.trim_start()
  name = label.cut(' ').0
  Line {
    life: name.to_int() else panic("a life's name is its number"),
    usage: (digits_of(row.cpu), digits_of(row.memory)),
    time: digits_of(row.time),
    depth: (unmarked.size - label.size) / 2 - 1,
    is_folded: row.branch.contains("▸"),
    notes: label[name.size..],
  }
}

data Screen { lines: List<Line>, selected: Int?, status: Text }

fn Screen.row_of(self, life: Int?) -> Size? { @lines.find_where(line => line.life == life) }

fn read_screen(edit desk: Desk) -> Screen {
  frame = desk.frame()
  Screen {
    lines: rows_in(frame).map(row => Line.new(row)),
    selected: highlighted_in(frame).map(row => Line.new(row).life),
    status: status_in(frame),
  }
}

fn expect_right_rows(screen: Screen, model: Model) {
  folded = screen.lines.filter(line => line.is_folded).map(line => line.life)
  visible = model.positions()
    .filter(at => model.is_shown(at) and not model.shown_above(at).any(above => folded.has(above)))
  expect screen.lines.map(line => line.life).sorted() == visible

  var path = List<Int>()
  for line in screen.lines {
    path.truncate(line.depth)
    expect path == model.shown_above(line.life) and path.size == line.depth
    path.push(line.life)

    covered = model.covered(line)
    expect line.usage == model.in_use(covered)
    expect line.time == model.time_on(covered)
    expect line.notes == model.notes(covered)
  }

  if screen.selected is some(at) and not model.is_searching {
    expect screen.status == model.cost_line(at)
  }
}

// Siblings are in order of what their branches are using, and ties are as they were.
fn expect_sorted(before: Screen, after: Screen, model: Model) {
  ranks = after.lines.map(line => {
    (cpu, memory) = model.in_use(model.branch(line.life))
    place = before.row_of(line.life) else panic("a sort adds no row")
    match model.sort {
      :cpu => (-cpu, place)
      :memory => (-memory, place)
      :time => (-model.time_on(model.branch(line.life)), place)
    }
  })

  for lower_place, lower in after.lines {
    for upper_place, upper in after.lines[..lower_place] {
      if model.listed_above(upper.life) == model.listed_above(lower.life) {
        expect ranks[upper_place] < ranks[lower_place]
      }
    }
  }
}

fn expect_steady(before: Screen, after: Screen, model: Model) {
  expect after.selected
    == if before.selected is some(at) and model.is_shown(at) { at } else { none }

  places = Map.of_pairs(List.filled_by(before.lines.size, at => (before.lines[at].life, at)))
  for lower_place, lower in after.lines {
    place = places.get(lower.life) else continue
    expect lower.is_folded == before.lines[place].is_folded

    for upper in after.lines[..lower_place] {
      are_siblings = model.listed_above(upper.life) == model.listed_above(lower.life)
      are_alive = model.lives[upper.life].is_alive and model.lives[lower.life].is_alive
      has_passed = places.get(upper.life) is some(earlier) and earlier > place
      if are_siblings and model.sort is :time { expect not has_passed }
      if not (are_siblings and are_alive and has_passed) { continue }
      riser = model.lives[upper.life].history.last_items(4)
      passed = model.lives[lower.life].history.last_items(4)
      for at in 0..4 { expect riser[at] > passed[at] }
    }
  }
}

fn expect_x_is_undone(desk: Desk) {
  var trial = copy desk
  before = trial.frame().runs()
  for _ in 0..2 {
    trial.press("x")
    expect trial.app.tree.report() == desk.app.tree.report()
  }

  expect trial.frame().runs() == before
}

test "the rules hold whatever the processes and the user do" (seed: u32) {
  set_time_limit(120s)
  var rng = random.new(seed), model = Model.new()
  var desk = Desk.new(model.jobs(), height: 24, width: 120)
  for _ in 0..40 {
    before = read_screen(edit desk)
    model.live_a_second(edit rng)
    desk.wait(1, model.jobs())
    sampled = read_screen(edit desk)
    expect_right_rows(sampled, model)
    expect_steady(before, sampled, model)

    if rng.below(10) == 0 {
      model.sort = random_sort(edit rng)
      desk.press(model.sort.key)
      sorted = read_screen(edit desk)
      expect sorted.selected == sampled.selected
      expect_sorted(sampled, sorted, model)
    } else {
      keys = [up, down, down, left, right, right, " ", "/1\r", "n", "\x1b", "z"]
      key = keys[rng.below(keys.size)]
      desk.press(key)
      model.press(key)
    }

    expect_right_rows(read_screen(edit desk), model)
    if rng.below(6) == 0 {
      expect_x_is_undone(desk)
      desk.press("x")
      model.press("x")
      expect_right_rows(read_screen(edit desk), model)
    }
  }
}

// Returns the process that the user's place is just above after a sample, or none for the end of
// the list. `place` is what that was before, which only matters if no row was selected then.
fn place_after(before: Screen, after: Screen, place: Int?) -> Int? {
  first = before.row_of(before.selected).map(row => row + 1) else try before.row_of(place)
  before.lines[first..].first_where(line => after.row_of(line.life) is not none)?.life
}

// Returns the screen as it would be if the rows that go at the next sample were unfolded. The model
// has already had that sample.
fn with_leavers_unfolded(desk: Desk, model: Model) -> Screen {
  var trial = copy desk
  var screen = read_screen(edit trial)
  leavers = model.positions().filter(at => not model.is_shown(at))
  while screen.lines.find_where(line => line.is_folded and leavers.has(line.life)) is some(row) {
    trial.press(home + down.repeat(row) + right)
    screen.lines = read_screen(edit trial).lines
  }

  screen
}

// Returns what these keys would select, with a page of three rows.
fn selected_by(desk: Desk, keys: Str) -> Int? {
  var trial = copy desk
  trial.session.resize((120, 6))
  trial.press(keys)
  read_screen(edit trial).selected
}

// The search is for "1", which is in some of the names and isn't a whole number of any process.
fn expect_keys_carry_on(desk: Desk, screen: Screen, place: Int?, model: Model) {
  row = screen.row_of(place) else screen.lines.size
  for (key, wanted) in [(down, row), (up, row - 1), (page_down, row + 2), (page_up, row - 3)] {
    expect selected_by(desk, key) == screen.lines[wanted.clamp(0, screen.lines.size - 1)].life
  }

  matches_by_row = (screen.lines[row..] + screen.lines[..row])
    .map(line => model.covered(line).filter(at => model.is_shown(at) and "{at}".contains("1")))
    .filter(matches => not matches.is_empty())
  (first, last) = (matches_by_row.first(), matches_by_row.last())
  for (keys, wanted) in [("n", first), ("/1\r", first), ("N", last)] {
    found = selected_by(desk, keys)
    expect if wanted is some(matches) { matches.any(at => at == found) } else { found is none }
  }
}

test "once the selected row has gone, the keys carry on from its place" (seed: u32) {
  set_time_limit(120s)
  var rng = random.new(seed), model = Model.new(), place: Int? = none
  var desk = Desk.new(model.jobs(), height: 24, width: 120)
  desk.press("/1\r")
  model.hides_exited = each(false, true)
  if model.hides_exited { desk.press("x") }
  for _ in 0..40 {
    model.live_a_second(edit rng)
    before = with_leavers_unfolded(desk, model)
    desk.wait(1, model.jobs())
    place = place_after(before, read_screen(edit desk), place)
    if rng.below(4) == 0 { desk.press(random_sort(edit rng).key) }

    screen = read_screen(edit desk)
    if screen.lines.is_empty() { return }
    if screen.selected is none { expect_keys_carry_on(desk, screen, place, model) }

    // The user stays on a departed row until it goes, and is then slow to move.
    keys: List<Str> = match screen.selected {
      some(at) if model.lives[at].is_alive => [up, down, down, down, " "]
      some(_) => [" ", "", ""]
      none => [up, down, "", "", "", "", ""]
    }

    desk.press(keys[rng.below(keys.size)])
  }
}

// Newcomers start anywhere in the tree, and are idle, so that no rows trade places.
test "while no row is selected, new rows never scroll the list" (seed: u32) {
  set_time_limit(120s)
  var rng = random.new(seed), jobs: List<Job> = [editor], last_pid = 10
  var desk = Desk.new(jobs, height: 8)
  desk.press(each("", "x"))
  for _ in 0..40 {
    (rows_before, top_before) = (desk.app.rows().size, desk.pids()[0])
    percent_leaving = [0, 0, 0, 10, 80][rng.below(5)]
    jobs.retain(job => job.pid == editor.pid or rng.below(100) >= percent_leaving)
    var without_newcomers = copy desk
    without_newcomers.wait(1, jobs)

    for _ in 0..rng.below(2) * rng.below(8) {
      last_pid += 1
      jobs.push(Job { pid: last_pid, name: "job", parent: jobs[rng.below(jobs.size)].pid })
    }

    desk.wait(1, jobs)
    if desk.highlighted() is none {
      expect desk.pids()[0] == without_newcomers.pids()[0]
      if without_newcomers.app.rows().size == rows_before { expect desk.pids()[0] == top_before }
    }

    if rng.below(10) == 0 { desk.press(end + up.repeat(rng.below(10))) }
  }
}

// The spike lasts up to three samples. It may be the whole life of a new process.
test "one brief spike never reorders the list" (seed: u32) {
  var rng = random.new(seed)
  var jobs: List<Job> = [Job { ..editor, name: "10" }]
  for pid in 11..17 {
    parent = 10 + rng.below(pid - 10)
    jobs.push(Job { pid, name: "{pid}", parent, cpu: 5 * rng.below(3), mib: 5 * rng.below(3) })
  }

  var desk = Desk.new(jobs, height: 24)
  desk.press(each("c", "m"))
  desk.wait(5, jobs)
  order = read_screen(edit desk).lines.map(line => line.life)

  var during = copy jobs
  if rng.below(2) == 0 {
    during.push(Job { pid: 17, name: "17", parent: 10 + rng.below(7) })
  }

  edit spiking = during[rng.below(during.size)]
  (spiking.cpu, spiking.mib) = (90, 90)
  length = 1 + rng.below(3)
  for second in 0..12 {
    desk.wait(1, if second < length { during } else { jobs })
    expect read_screen(edit desk).lines.map(line => line.life).filter(pid => pid != 17) == order
  }
}

test "any keys on any size of screen are safe" (keys: List<u8>, columns: u8, height: u8) {
  var desk = Desk.new([editor, Job { pid: 11, name: "世界", parent: 10 }])
  desk.session.resize((columns, height % 8))
  for key in keys.first_items(30) {
    _ = desk.frame()
    events = desk.session.active_events()
    desk.session.send_event(events[key % events.size])
    desk.wait(1, [])
  }

  expect desk.frame().rows <= 8
}
