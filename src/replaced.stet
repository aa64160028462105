// What an engineer's replacements leave behind, until the board is closed.
import ./replacement { Swap }
import ./ties { Ties }

pub type Replaced {
  // The old parts, apart from any that were put back. A committed board mustn't hold these.
  pub readonly parts: Set<Text> = Set(),
  // For each list that a replacement changed, the parts that an update takes as one entry.
  pub readonly ties: Map<Text, Ties> = Map(),
}

pub spec fn Replaced.is_empty(self) -> Bool { @parts.is_empty() and @ties.is_empty() }

// Whether this is `earlier` with one more replacement, which made just these swaps.
pub spec fn Replaced.adds(
  self,
  earlier: Replaced,
  swaps: [Swap],
  old_part: Str,
  new_part: Str,
) -> Bool {
  are_tied(@ties, earlier.ties, swaps, old_part, new_part) and every part: Text {
    @parts.has(part) == (part == old_part or (earlier.parts.has(part) and part != new_part))
  }
}

// Whether these are the `earlier` ties, with the two parts tied in just the swapped lists.
spec fn are_tied(
  ties: Map<Text, Ties>,
  earlier: Map<Text, Ties>,
  swaps: [Swap],
  old_part: Str,
  new_part: Str,
) -> Bool {
  every name: Text {
    if any made in swaps { made.list == name } {
      ties.get(name) is some(now) and now.adds(earlier.get(name) else Ties(), old_part, new_part)
    } else {
      identical(ties.get(name), earlier.get(name))
    }
  }
}

pub fn Replaced.new() -> Replaced { Replaced {} }

pub fn Replaced.add(edit self, swaps: [Swap], old_part: Str, new_part: Str) {
  proved require old_part != new_part
  claim @adds(old self, swaps, old_part, new_part)

  for done, made in swaps {
    invariant are_tied(@ties, old @ties, swaps[..done], old_part, new_part)

    @ties.get_or_insert(made.list, Ties()).add(old_part, new_part)
  }

  @parts.add(old_part)
  @put_back(new_part)
}

// The part stops counting as replaced, and stays tied.
pub fn Replaced.put_back(edit self, part: Str) { @parts.swap_remove(part) }
