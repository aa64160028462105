// The parts of one list that count as one entry in an update, because an engineer's replacements
// have moved pieces between them.
import ./parts { Quantity }

pub type Quantities = Map<Text, Quantity>

// Parts that are tied have the same number.
pub type Ties { groups: Map<Text, Size> = Map() }
  claim every _, group in @groups { group < @groups.size }

pub spec fn Ties.joins(self, one: Str, other: Str) -> Bool {
  @groups.has(one) and @groups.get(one) == @groups.get(other)
}

// Whether these are the `earlier` ties, with the two parts and all that's tied to either as one.
pub spec fn Ties.adds(self, earlier: Ties, old_part: Str, new_part: Str) -> Bool {
  every one: Text {
    every other: Text {
      @joins(one, other)
        == (earlier.joins(one, other)
          or (earlier.is_near(one, old_part, new_part)
            and earlier.is_near(other, old_part, new_part)))
    }
  }
}

spec fn Ties.is_near(self, part: Str, old_part: Str, new_part: Str) -> Bool {
  part == old_part or part == new_part or @joins(part, old_part) or @joins(part, new_part)
}

// Whether the two differ in any part that's tied to this one.
pub spec fn Ties.differ(self, part: Str, one: Quantities, other: Quantities) -> Bool {
  any tied: Text { @joins(part, tied) and one.get(tied) != other.get(tied) }
}

// Whether each side has left the parts that are tied to this one different from what was opened,
// and from each other.
pub spec fn Ties.clash_at(
  self,
  part: Str,
  opened: Quantities,
  mine: Quantities,
  theirs: Quantities,
) -> Bool {
  @differ(part, opened, mine) and @differ(part, opened, theirs) and @differ(part, mine, theirs)
}

pub fn Ties.new() -> Ties {
  claim every one: Text {
    every other: Text { not result.joins(one, other) }
  }

  Ties {}
}

pub fn Ties.add(edit self, old_part: Str, new_part: Str) {
  claim @adds(old self, old_part, new_part)

  group = @groups.get(old_part) else @groups.get(new_part) else @groups.size
  if @groups.get(new_part) is some(joined) and joined != group {
    for _, edit number in @groups {
      if number == joined { number = group }
    }
  }

  @groups[old_part] = group
  @groups[new_part] = group
}

// The tied parts that an update can't carry over.
pub fn Ties.clashing(self, opened: Quantities, mine: Quantities, theirs: Quantities) -> Set<Text> {
  claim every part: Text { result.has(part) == @clash_at(part, opened, mine, theirs) }

  // So that a clash always has a line to be shown on, they've changed one of those parts.
  claim every part: Text {
    if @clash_at(part, opened, mine, theirs) {
      any changed in result { opened.get(changed) != theirs.get(changed) }
    }
  }

  @differing(opened, mine)
    .intersection(@differing(opened, theirs))
    .intersection(@differing(mine, theirs))
}

fn Ties.differing(self, one: Quantities, other: Quantities) -> Set<Text> {
  claim every part: Text { result.has(part) == @differ(part, one, other) }

  changed = @groups.keys().filter(part => one.get(part) != other.get(part))
  groups = Set.of(changed.map(part => @groups[part]))
  prove every part, group in @groups { groups.has(group) == @differ(part, one, other) }
  Set.of(@groups.keys().filter(part => groups.has(@groups[part])))
}
