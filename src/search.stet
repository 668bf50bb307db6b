// Finding processes. A search marks rows and never hides one, so the list stays as it is.
import unicode
import ./entry { Entry }

pub type Query { folded: Text, hides_exited: Bool }

pub fn Query.new(typed: Str, hides_exited: Bool) -> Query {
  Query { folded: unicode.fold_simple(typed), hides_exited }
}

// It matches a whole process number, or part of a name and command line, in capitals or not.
pub fn Query.matches(self, entry: Entry) -> Bool {
  if @folded.is_empty() or entry.is_hidden(@hides_exited) { return false }
  @folded == "{entry.id().pid}"
    or unicode.fold_simple("{entry.reading.name} {entry.command}").contains(@folded)
}

pub type Direction = forward | backward

// Returns the first match, looking from `start` to one end of the list and on from the other.
pub fn Query.find(self, entries: [Entry], start: Int, direction: Direction) -> Size? {
  for distance in 0..entries.size {
    offset = if direction is :forward { distance } else { -distance }
    at = (start + offset).floor_mod(entries.size)
    if @matches(entries[at]) { return at }
  }

  none
}
