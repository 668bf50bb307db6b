// What each process has cost, together with everything that has ever been below it.
//
// The rows can't tell this, since an orphan moves up when its parent's row goes, and still adds to
// that parent's cost.
import ./entry { Entry }
import ./sample { ProcessId }
import ./usage { Hundredths, Tenths, format_seconds, format_tenths }

const children_in_report = 5

pub data Cost { time: Hundredths = 0, peak: Tenths = 0 }

pub fn Cost.line(self, title: Str) -> Text {
  "{format_seconds(@time)} s, peak {format_tenths(@peak)} MiB: {title}"
}

// What some processes add to a cost in one sample.
data Load { time: Hundredths = 0, memory: Tenths = 0 }

fn Load.plus(self, other: Load) -> Load {
  Load { time: @time + other.time, memory: @memory + other.memory }
}

data Account {
  id: ProcessId,
  // The process that it first appeared under.
  first_parent: ProcessId?,
  // The nearest of the processes that it came from that has an account.
  parent: ProcessId?,
  cost: Cost = Cost {},
  // Whether it or anything below it has a row. If not, its cost can't grow.
  covers_rows: Bool = true,
  // It's set once the process has exited, to name it after its row has gone.
  last_title: Text = "",
}

pub type Costs {
  chosen: List<ProcessId>,
  // There's one for each row, and for each departed process that the report may yet name. Each
  // comes after its parent's.
  accounts: List<Account> = [],
}

pub fn Costs.new(take chosen: List<ProcessId>, entries: [Entry]) -> Costs {
  var costs = Costs { chosen }
  costs.record(entries)
  costs
}

pub fn Costs.find(self, id: ProcessId) -> Cost? {
  @accounts.first_where(account => account.id == id)?.cost
}

// Call this once after each sample.
pub fn Costs.record(edit self, entries: [Entry]) {
  @open_accounts(entries)
  @charge(entries)
  @keep_titles(entries)
  @close_accounts(@needed(entries))
}

// Sets each time to nothing, and each peak to what its processes hold now.
pub fn Costs.start_again(edit self, entries: [Entry]) {
  loads = @loads(entries)
  for edit account in @accounts {
    account.cost = Cost { time: 0, peak: loads.get(account.id)?.memory else 0 }
  }
}

// Returns a line for each chosen process, each followed by those of its costliest children.
pub fn Costs.report(self, entries: [Entry]) -> List<Text> {
  titles = Map.of(entries, entry => (entry.id(), entry.title()))
  lines = Map.of(@accounts, account => {
    (account.id, account.cost.line(titles.get(account.id) else account.last_title))
  })

  children = @costliest_children()
  @chosen.flat_map(id => [lines[id]] + children[id].map(child => "  {lines[child.id]}"))
}

fn Costs.costliest_children(self) -> Map<ProcessId, List<Account>> {
  var families = Map.of(@chosen, id => (id, List<Account>()))
  for account in @accounts {
    parent = account.first_parent else continue
    if account.cost.time > 0 and edit families.get(parent) is some(children) {
      children.push(account)
    }
  }

  for _, edit children in families {
    children.sort_by(child => (-child.cost.time, child.id.started, child.id.pid))
    children.truncate(children_in_report)
  }

  families
}

fn Costs.open_accounts(edit self, entries: [Entry]) {
  known = Set.of(@accounts.map(account => account.id))
  for entry in entries {
    if not known.has(entry.id()) {
      @accounts.push(Account { id: entry.id(), first_parent: entry.parent, parent: entry.parent })
    }
  }
}

fn Costs.charge(edit self, entries: [Entry]) {
  loads = @loads(entries)
  for edit account in @accounts {
    account.covers_rows = loads.has(account.id)
    load = loads.get(account.id) else continue
    account.cost.time += load.time
    account.cost.peak = max(account.cost.peak, load.memory)
  }
}

// Adds up the rows that each account covers. It leaves out any that covers none.
fn Costs.loads(self, entries: [Entry]) -> Map<ProcessId, Load> {
  var loads = Map.of(entries, entry => {
    (entry.id(), Load { time: entry.time.latest, memory: entry.usage.memory })
  })

  for account in reverse @accounts {
    if account.parent is some(parent) and loads.get(account.id) is some(load) {
      loads[parent] = load.plus(loads.get(parent) else Load {})
    }
  }

  loads
}

fn Costs.keep_titles(edit self, entries: [Entry]) {
  exited = entries.filter(entry => entry.status is :exited(_))
  titles = Map.of(exited, entry => (entry.id(), entry.title()))
  for edit account in @accounts {
    if titles.get(account.id) is some(title) { account.last_title = title }
  }
}

// Returns the processes whose costs may yet be shown. A child whose cost can't grow never gets back
// into the report, since the others' times only fall when all are set to nothing.
fn Costs.needed(self, entries: [Entry]) -> Set<ProcessId> {
  var needed = Set.of(@chosen + entries.map(entry => entry.id()))
  reported = @costliest_children()
  for _, children in reported { needed.extend(children.map(child => child.id)) }
  for account in @accounts {
    if account.covers_rows and account.first_parent is some(parent) and reported.has(parent) {
      needed.add(account.id)
    }
  }

  needed
}

// The accounts below one that's closed go on adding to those above it.
fn Costs.close_accounts(edit self, needed: Set<ProcessId>) {
  var parents_of_closed = Map<ProcessId, ProcessId?>()
  for edit account in @accounts {
    if account.parent is some(parent) and parents_of_closed.has(parent) {
      account.parent = parents_of_closed[parent]
    }

    if not needed.has(account.id) { parents_of_closed[account.id] = account.parent }
  }

  @accounts.retain(account => needed.has(account.id))
}
