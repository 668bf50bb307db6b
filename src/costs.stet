// What each process has cost, together with everything that has ever been below it.
//
// The rows can't tell this, since an orphan moves up when its parent's row goes, and still adds to
// that parent's cost.
import ./entry { Entry }
import ./outline { has_id, has_no_repeats, has_parents_first }
import ./sample { ProcessId }
import ./usage { Hundredths, Tenths, format_seconds, format_tenths }

const children_in_report = 5

pub data Cost { time: Hundredths = 0, peak: Tenths = 0 }

pub fn Cost.line(self, title: Str) -> Text {
  "{format_seconds(@time)} s, peak {format_tenths(@peak)} MiB: {title}"
}

// What some processes add to a cost in one sample.
data Load { time: Hundredths = 0, memory: Tenths = 0 }

fn Load.plus(self, other: Load) -> Load {
  Load { time: @time + other.time, memory: @memory + other.memory }
}

data Account {
  id: ProcessId,
  // The process that it first appeared under.
  first_parent: ProcessId?,
  // The nearest of the processes that it came from that has an account.
  parent: ProcessId?,
  cost: Cost = Cost {},
  // Whether it or anything below it has a row. If not, its cost can't grow.
  covers_rows: Bool = true,
  // It's set once the process has exited, to name it after its row has gone.
  last_title: Text = "",
}

pub type Costs {
  chosen: List<ProcessId>,
  // There's one for each row, and for each departed process that the report may yet name. Each
  // comes after its parent's.
  accounts: List<Account> = [],
}
  claim is_forest(@accounts)

spec fn has_account(accounts: [Account], id: ProcessId) -> Bool {
  any account in accounts { account.id == id }
}

spec fn is_forest(accounts: [Account]) -> Bool {
  accounts.all_distinct(account => account.id) and every at, account in accounts {
    if account.parent is some(parent) {
      any above in 0..at { accounts[above].id == parent }
    }
  }
}

type Part = time | memory

// What a process's own row adds in this sample, if it has one.
spec fn own_load(entries: [Entry], id: ProcessId, part: Part) -> Int {
  claim result >= 0

  row = entries.first_where(entry => entry.id() == id) else return 0
  if part is :time { row.time.latest } else { row.usage.memory }
}

// What the accounts below `id` add, of those at `from` and after.
spec fn load_below(
  accounts: [Account],
  from: Int,
  entries: [Entry],
  id: ProcessId,
  part: Part,
) -> Int {
  decreases accounts.size - from
  claim result >= 0

  account = accounts.get(from) else return 0
  rest = load_below(accounts, from + 1, entries, id, part)
  if account.parent != id { return rest }
  rest
    + own_load(entries, account.id, part)
    + load_below(accounts, from + 1, entries, account.id, part)
}

spec fn whole_load(accounts: [Account], entries: [Entry], id: ProcessId, part: Part) -> Int {
  own_load(entries, id, part) + load_below(accounts, 0, entries, id, part)
}

// True if no process has a lower time or peak than it had.
pub spec fn Costs.has_not_fallen(self, before: Costs) -> Bool {
  every was in before.accounts {
    every now in @accounts {
      if now.id == was.id {
        now.cost.time >= was.cost.time and now.cost.peak >= was.cost.peak
      }
    }
  }
}

pub spec fn Costs.has(self, id: ProcessId) -> Bool { has_account(@accounts, id) }

pub fn Costs.new(take chosen: List<ProcessId>, entries: [Entry]) -> Costs {
  proved require has_no_repeats(entries) and has_parents_first(entries)
  claim every entry in entries { result.has(entry.id()) }

  var costs = Costs { chosen }
  costs.record(entries)
  costs
}

pub fn Costs.find(self, id: ProcessId) -> Cost? {
  @accounts.first_where(account => account.id == id)?.cost
}

// Call this once after each sample.
pub fn Costs.record(edit self, entries: [Entry]) {
  proved require has_no_repeats(entries) and has_parents_first(entries)
  claim @has_not_fallen(old self)
  claim every entry in entries { @has(entry.id()) }
  claim @chosen == old @chosen and every id in @chosen {
    if (old self).has(id) { @has(id) }
  }

  @open_accounts(entries)
  @charge(entries)
  @keep_titles(entries)
  @close_accounts(@needed(entries))
}

// Sets each time to nothing, and each peak to what its processes hold now.
pub fn Costs.start_again(edit self, entries: [Entry]) {
  proved require has_no_repeats(entries)
  claim @accounts.size == old @accounts.size
  claim every at, was in old @accounts {
    now = @accounts[at]
    now == Account { ..was, cost: now.cost }
      and now.cost.time == 0
      and now.cost.peak == whole_load(old @accounts, entries, was.id, :memory)
  }

  loads = @loads(entries)
  for edit account in @accounts {
    account.cost = Cost { time: 0, peak: loads.get(account.id)?.memory else 0 }
  }
}

// Returns a line for each chosen process, each followed by those of its costliest children.
pub fn Costs.report(self, entries: [Entry]) -> List<Text> {
  titles = Map.of(entries, entry => (entry.id(), entry.title()))
  lines = Map.of(@accounts, account => {
    (account.id, account.cost.line(titles.get(account.id) else account.last_title))
  })

  children = @costliest_children()
  @chosen.flat_map(id => [lines[id]] + children[id].map(child => "  {lines[child.id]}"))
}

fn Costs.costliest_children(self) -> Map<ProcessId, List<Account>> {
  var families = Map.of(@chosen, id => (id, List<Account>()))
  for account in @accounts {
    parent = account.first_parent else continue
    if account.cost.time > 0 and edit families.get(parent) is some(children) {
      children.push(account)
    }
  }

  for _, edit children in families {
    children.sort_by(child => (-child.cost.time, child.id.started, child.id.pid))
    children.truncate(children_in_report)
  }

  families
}

fn Costs.open_accounts(edit self, entries: [Entry]) {
  proved require has_no_repeats(entries) and has_parents_first(entries)
  claim (old @accounts).is_prefix_of(@accounts)
  claim every entry in entries { @has(entry.id()) }

  // A newcomer starts from nothing, whoever had its number.
  claim every at in old @accounts.size..@accounts.size {
    @accounts[at].cost == Cost { time: 0, peak: 0 }
  }

  known = Set.of(@accounts.map(account => account.id))
  for done, entry in entries {
    invariant every id: ProcessId {
      has_account(@accounts, id) == (known.has(id) or has_id(entries[..done], id))
    }

    if not known.has(entry.id()) {
      @accounts.push(Account { id: entry.id(), first_parent: entry.parent, parent: entry.parent })
    }
  }
}

fn Costs.charge(edit self, entries: [Entry]) {
  proved require has_no_repeats(entries)
  claim @accounts.size == old @accounts.size
  claim every at, was in old @accounts {
    now = @accounts[at]
    now.id == was.id
      and now.cost.time == was.cost.time + whole_load(old @accounts, entries, was.id, :time)
      and now.cost.peak == max(was.cost.peak, whole_load(old @accounts, entries, was.id, :memory))
  }

  loads = @loads(entries)
  for edit account in @accounts {
    account.covers_rows = loads.has(account.id)
    load = loads.get(account.id) else continue
    account.cost.time += load.time
    account.cost.peak = max(account.cost.peak, load.memory)
  }
}

// Adds up the rows that each account covers. It leaves out any that covers none.
fn Costs.loads(self, entries: [Entry]) -> Map<ProcessId, Load> {
  proved require has_no_repeats(entries)
  claim every account in @accounts {
    (result.get(account.id)?.time else 0) == whole_load(@accounts, entries, account.id, :time)
      and (result.get(account.id)?.memory else 0)
        == whole_load(@accounts, entries, account.id, :memory)
  }

  var loads = Map.of(entries, entry => {
    (entry.id(), Load { time: entry.time.latest, memory: entry.usage.memory })
  })

  for at, account in reverse @accounts {
    invariant every id: ProcessId {
      (loads.get(id)?.time else 0)
        == own_load(entries, id, :time) + load_below(@accounts, at, entries, id, :time)
    }

    invariant every id: ProcessId {
      (loads.get(id)?.memory else 0)
        == own_load(entries, id, :memory) + load_below(@accounts, at, entries, id, :memory)
    }

    if account.parent is some(parent) and loads.get(account.id) is some(load) {
      loads[parent] = load.plus(loads.get(parent) else Load {})
    }
  }

  loads
}

fn Costs.keep_titles(edit self, entries: [Entry]) {
  claim @accounts.size == old @accounts.size
  claim every at, was in old @accounts {
    @accounts[at] == Account { ..was, last_title: @accounts[at].last_title }
  }

  exited = entries.filter(entry => entry.status is :exited(_))
  titles = Map.of(exited, entry => (entry.id(), entry.title()))
  for edit account in @accounts {
    if titles.get(account.id) is some(title) { account.last_title = title }
  }
}

// Returns the processes whose costs may yet be shown. A child whose cost can't grow never gets back
// into the report, since the others' times only fall when all are set to nothing.
fn Costs.needed(self, entries: [Entry]) -> Set<ProcessId> {
  claim every id in @chosen { result.has(id) }
  claim every entry in entries { result.has(entry.id()) }

  var needed = Set.of(@chosen + entries.map(entry => entry.id()))
  reported = @costliest_children()
  for _, children in reported { needed.extend(children.map(child => child.id)) }
  for account in @accounts {
    if account.covers_rows and account.first_parent is some(parent) and reported.has(parent) {
      needed.add(account.id)
    }
  }

  needed
}

// The accounts below one that's closed go on adding to those above it.
fn Costs.close_accounts(edit self, needed: Set<ProcessId>) {
  claim every was in old @accounts { @has(was.id) == needed.has(was.id) }
  claim every kept in @accounts {
    any was in old @accounts { kept == Account { ..was, parent: kept.parent } }
  }

  spec before = @accounts
  var parents_of_closed = Map<ProcessId, ProcessId?>()
  for at, listed in replace(edit @accounts, []) {
    invariant is_forest(@accounts)
    invariant every kept in @accounts {
      needed.has(kept.id)
        and any done in 0..at { kept == Account { ..before[done], parent: kept.parent } }
    }

    invariant every done in 0..at {
      id = before[done].id
      if needed.has(id) { has_account(@accounts, id) } else { parents_of_closed.has(id) }
    }

    invariant every _, heir in parents_of_closed {
      if heir is some(id) { has_account(@accounts, id) }
    }

    var account = listed
    if account.parent is some(parent) and parents_of_closed.has(parent) {
      account.parent = parents_of_closed[parent]
    }

    if needed.has(account.id) {
      @accounts.push(account)
    } else {
      parents_of_closed[account.id] = account.parent
    }
  }
}
