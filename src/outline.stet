// A tree of entries as one list, in the order in which they're shown.
import ./entry { Entry }
import ./sample { ProcessId }

// Each set of siblings, from the top down, by their parent.
pub type Families = Map<ProcessId?, List<Entry>>

pub spec fn has_id(entries: [Entry], id: ProcessId) -> Bool {
  any entry in entries { entry.id() == id }
}

pub spec fn has_no_repeats(entries: [Entry]) -> Bool { entries.all_distinct(entry => entry.id()) }

pub spec fn has_parents_first(entries: [Entry]) -> Bool {
  every at, entry in entries {
    if entry.parent is some(parent) {
      any above in 0..at { entries[above].id() == parent }
    }
  }
}

// True if `entry` could go at `end`. It's one level below its parent, and only the parent's other
// descendants are between them.
pub spec fn fits(entries: [Entry], end: Int, entry: Entry) -> Bool {
  0 <= end <= entries.size
    and if entry.parent is some(parent) {
      any above in 0..end {
        entries[above].id() == parent
          and entries[above].depth + 1 == entry.depth
          and every between in above + 1..end { entries[between].depth >= entry.depth }
      }
    } else {
      entry.depth == 0
    }
}

// True if the order and the depths match the parents.
pub spec fn is_outline(entries: [Entry]) -> Bool {
  every at, entry in entries { fits(entries, at, entry) }
}

pub spec fn is_same_but_depth(entry: Entry, other: Entry) -> Bool {
  Entry { ..entry, depth: 0 } == Entry { ..other, depth: 0 }
}

pub spec fn has_at_any_depth(entries: [Entry], entry: Entry) -> Bool {
  any other in entries { is_same_but_depth(other, entry) }
}

// True if both are there, and the first is nearer the top.
pub spec fn is_above(entries: [Entry], upper: ProcessId, lower: ProcessId) -> Bool {
  any j in 0..entries.size {
    entries[j].id() == lower and any i in 0..j { entries[i].id() == upper }
  }
}

// True if `families` has just these entries, each under its parent, in any order.
pub spec fn is_grouped(families: Families, entries: [Entry]) -> Bool {
  (every entry in entries {
    families.get(entry.parent) is some(siblings) and siblings.has(entry)
  })
    and every parent, siblings in families {
      has_no_repeats(siblings)
        and every entry in siblings { entry.parent == parent and entries.has(entry) }
    }
}

// True if they aren't siblings, or their family has them in this order.
pub spec fn is_in_order(families: Families, upper: Entry, lower: Entry) -> Bool {
  upper.parent != lower.parent
    or (families.get(upper.parent) is some(siblings) and any j in 0..siblings.size {
      is_same_but_depth(siblings[j], lower)
        and any i in 0..j { is_same_but_depth(siblings[i], upper) }
    })
}

pub spec fn has_same_shape(entries: [Entry], others: [Entry]) -> Bool {
  entries.size == others.size and every at in 0..entries.size {
    entries[at].id() == others[at].id()
      and entries[at].parent == others[at].parent
      and entries[at].depth == others[at].depth
  }
}

pub fn group_by_parent(entries: [Entry]) -> Families {
  proved require has_no_repeats(entries)
  claim is_grouped(result, entries)
  claim every _, siblings in result {
    every j in 0..siblings.size {
      every i in 0..j { is_above(entries, siblings[i].id(), siblings[j].id()) }
    }
  }

  entries.group_by(entry => entry.parent)
}

pub proof fn reordering_keeps_groups(before: Families, after: Families, entries: [Entry]) {
  require is_grouped(before, entries)
  require every parent: ProcessId? { after.has(parent) == before.has(parent) }
  require every parent, siblings in after { is_permutation(siblings, before[parent]) }
  claim is_grouped(after, entries)
}

// Puts each entry below its parent, in the order that `families` has, and sets its depth. It
// doesn't recurse, since a chain of processes can be as long as the machine allows.
pub fn arrange(edit entries: List<Entry>, take families: Families) {
  proved require has_no_repeats(entries) and has_parents_first(entries)
  proved require is_grouped(families, entries)

  // No entry is lost, added or repeated, and nothing but its depth changes.
  claim every entry in old entries { has_at_any_depth(entries, entry) }
  claim every entry in entries { has_at_any_depth(old entries, entry) }
  claim has_no_repeats(entries)

  claim is_outline(entries)
  claim every j in 0..entries.size {
    every i in 0..j { is_in_order(old families, entries[i], entries[j]) }
  }

  spec before = entries
  spec all = families
  var pending = List<Entry>()
  push_family(edit pending, families.swap_remove(none) else [], 0)
  entries.clear()
  while pending.pop() is some(entry) {
    // A family is handed out whole, once its parent is placed, so none is lost or repeated.
    invariant every parent, siblings in families { all.get(parent) == siblings }
    invariant not families.has(none)
    invariant every placed in entries { not families.has(placed.id()) }
    invariant every placed in entries {
      has_at_any_depth(before, placed) and not families.has(placed.parent)
    }

    invariant every next in pending {
      has_at_any_depth(before, next) and not families.has(next.parent)
    }

    invariant every original in before {
      families.has(original.parent)
        or has_id(entries, original.id())
        or has_id(pending, original.id())
    }

    // Each pending entry could go next, and still can after a deeper one or a sibling has.
    invariant is_outline(entries)
    invariant every next in pending { fits(entries, entries.size, next) }
    invariant every j in 0..pending.size {
      every i in 0..j { pending[i].depth <= pending[j].depth }
    }

    // Siblings keep their family's order, through the stack and out of it.
    invariant every j in 0..entries.size {
      every i in 0..j { is_in_order(all, entries[i], entries[j]) }
    }

    invariant every j in 0..pending.size {
      every i in 0..j { is_in_order(all, pending[j], pending[i]) }
    }

    invariant every placed in entries {
      every next in pending { is_in_order(all, placed, next) }
    }

    push_family(edit pending, families.swap_remove(entry.id()) else [], entry.depth + 1)
    entries.push(entry)
  }

  // By induction from the top, each entry's parent was placed, and so it was.
  prove every at in 0..before.size { has_id(entries, before[at].id()) }
}

// Pushes the last first, so that they're popped in order.
fn push_family(edit pending: List<Entry>, siblings: [Entry], depth: Size) {
  claim pending.size == old pending.size + siblings.size
  claim every at in 0..old pending.size { pending[at] == (old pending)[at] }
  claim every at in old pending.size..pending.size {
    pending[at] == Entry { ..siblings[pending.size - 1 - at], depth }
  }

  claim every at, sibling in siblings {
    pending[pending.size - 1 - at] == Entry { ..sibling, depth }
  }

  for sibling in reverse siblings { pending.push(Entry { ..sibling, depth }) }
}
