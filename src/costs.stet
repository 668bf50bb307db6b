// What each process has cost, together with everything that has ever been below it.
//
// The rows can't tell this, since an orphan moves up when its parent's row goes, and still adds to
// that parent's cost.
import ./entry { Entry }
import ./sample { ProcessId }
import ./usage { Hundredths, Tenths, format_seconds, format_tenths }

pub data Cost { time: Hundredths = 0, peak: Tenths = 0 }

pub fn Cost.line(self, title: Str) -> Text {
  "{format_seconds(@time)} s, peak {format_tenths(@peak)} MiB: {title}"
}

// What some processes add to a cost in one sample.
data Load { time: Hundredths = 0, memory: Tenths = 0 }

fn Load.plus(self, other: Load) -> Load {
  Load { time: @time + other.time, memory: @memory + other.memory }
}

data Account {
  id: ProcessId,
  // The nearest of the processes that it came from that has an account.
  parent: ProcessId?,
  cost: Cost = Cost {},
}

pub type Costs {
  // There's one for each row. Each comes after its parent's.
  accounts: List<Account> = [],
}

pub fn Costs.new(entries: [Entry]) -> Costs {
  var costs = Costs {}
  costs.record(entries)
  costs
}

pub fn Costs.find(self, id: ProcessId) -> Cost? {
  @accounts.first_where(account => account.id == id)?.cost
}

// Call this once after each sample.
pub fn Costs.record(edit self, entries: [Entry]) {
  @open_accounts(entries)
  @charge(entries)
  @close_accounts(Set.of(entries.map(entry => entry.id())))
}

// Sets each time to nothing, and each peak to what its processes hold now.
pub fn Costs.start_again(edit self, entries: [Entry]) {
  loads = @loads(entries)
  for edit account in @accounts {
    account.cost = Cost { time: 0, peak: loads.get(account.id)?.memory else 0 }
  }
}

fn Costs.open_accounts(edit self, entries: [Entry]) {
  known = Set.of(@accounts.map(account => account.id))
  for entry in entries {
    if not known.has(entry.id()) {
      @accounts.push(Account { id: entry.id(), parent: entry.parent })
    }
  }
}

fn Costs.charge(edit self, entries: [Entry]) {
  loads = @loads(entries)
  for edit account in @accounts {
    load = loads.get(account.id) else continue
    account.cost.time += load.time
    account.cost.peak = max(account.cost.peak, load.memory)
  }
}

// Adds up the rows that each account covers. It leaves out any that covers none.
fn Costs.loads(self, entries: [Entry]) -> Map<ProcessId, Load> {
  var loads = Map.of(entries, entry => {
    (entry.id(), Load { time: entry.time.latest, memory: entry.usage.memory })
  })

  for account in reverse @accounts {
    if account.parent is some(parent) and loads.get(account.id) is some(load) {
      loads[parent] = load.plus(loads.get(parent) else Load {})
    }
  }

  loads
}

// The accounts below one that's closed go on adding to those above it.
fn Costs.close_accounts(edit self, needed: Set<ProcessId>) {
  var parents_of_closed = Map<ProcessId, ProcessId?>()
  for edit account in @accounts {
    if account.parent is some(parent) and parents_of_closed.has(parent) {
      account.parent = parents_of_closed[parent]
    }

    if not needed.has(account.id) { parents_of_closed[account.id] = account.parent }
  }

  @accounts.retain(account => needed.has(account.id))
}
