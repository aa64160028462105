// Swaps one part for another throughout the board, as replacement.plan has worked out.
part of session

// Whether this is `earlier` with the part swapped in just these lists.
spec fn Session.has_swapped(
  self,
  earlier: Session,
  catalog: Catalog,
  swaps: [Swap],
  old_part: Str,
  new_part: Str,
) -> Bool {
  every name: Text {
    if any made in swaps { made.list == name } {
      earlier.sees(catalog, name) is some(before)
        and @drafts.get(name) is some(after)
        and is_swapped(before, after, old_part, new_part)
    } else {
      identical(@drafts.get(name), earlier.drafts.get(name))
    }
  }
}

// Swaps a part for another in every list of the board, or in none.
pub fn Session.replace(edit self, catalog: Catalog, old_part: Str, new_part: Str) -> List<Swap> {
  claim fails == (replacement.plan((old self).snapshot(catalog), @board, old_part, new_part) fails)
  claim if fails { identical(self, old self) }

  // It changes just the lists that it returns, and says how many of the old part each had.
  claim if succeeds { @has_swapped(old self, catalog, result, old_part, new_part) }
  claim if succeeds { @replaced.adds(old @replaced, result, old_part, new_part) }
  claim if succeeds {
    every made in result {
      (old self).sees(catalog, made.list)?.parts.get(old_part) == made.moved
    }
  }

  claim if succeeds {
    every levels: Size {
      every other: Text {
        Move {
          before: (old self).snapshot(catalog),
          after: @snapshot(catalog),
          old_part,
          new_part,
        }.conserves(other, @board, none, levels)
      }
    }
  }

  swaps = replacement.plan(@snapshot(catalog), @board, old_part, new_part)
  for done, planned in swaps {
    invariant @has_swapped(old self, catalog, swaps[..done], old_part, new_part)

    edit list = @draft(catalog, planned.list)
    _ = list.parts.swap_remove(old_part)
    list.parts[new_part] = planned.sum
  }

  @replaced.add(swaps, old_part, new_part)

  spec move = Move {
    before: (old self).snapshot(catalog),
    after: @snapshot(catalog),
    old_part,
    new_part,
  }

  spec members = expansion.members_of(move.before, @board)
  prove move.covers(members)
  prove every levels: Size {
    every other: Text { move.conserves(other, @board, none, levels) }
  } by {
    move.adds_up(members, other, @board, levels)
  }

  swaps
}
