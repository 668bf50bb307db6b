// Where the user is in the list once the selected row has gone.
import ./sample { ProcessId }

pub type Place {
  // The place is just above this process's row, or at the end of the list if it's none.
  pub readonly next: ProcessId? = none,
  // The processes that it has passed over because they're hidden, from the top down. It goes back
  // above them if they're shown again.
  pub readonly passed_over: List<ProcessId> = [],
}

pub fn Place.at_end() -> Place { Place {} }

// Returns the place just above the first of `were_below` that's still shown.
pub fn Place.above(were_below: [ProcessId], shown: [ProcessId], watched: [ProcessId]) -> Place {
  claim result.next == were_below.first_where(id => shown.has(id))

  (has_row, is_watched) = (Set.of(shown), Set.of(watched))
  passed = were_below.find_where(id => has_row.has(id)) else were_below.size
  Place {
    next: were_below.get(passed),
    passed_over: were_below[..passed].filter(id => is_watched.has(id)),
  }
}

// A sort takes the hidden processes away from the place, which stays with the row that's shown.
pub fn Place.after_sort(self) -> Place { Place { next: @next } }
