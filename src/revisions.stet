// The revision numbers of each list. A revision that only carries up a change from below costs just
// its number here, since its contents can be read from the versions.
import ./parts { Stamp }

pub type Revisions { by_name: Map<Text, List<Stamp>> }
  claim every _, numbers in @by_name { is_rising(numbers) }

spec fn is_rising(numbers: [Stamp]) -> Bool {
  every j, number in numbers {
    every i in 0..j { numbers[i] < number }
  }
}

// Whether the list has a revision with this number.
pub spec fn Revisions.lists(self, name: Str, revision: Int) -> Bool {
  @by_name.get(name) is some(numbers) and any number in numbers { number == revision }
}

// Whether the revisions up to commit `last` are just those that `earlier` has.
pub spec fn Revisions.keeps(self, earlier: Revisions, last: Stamp) -> Bool {
  every name: Text {
    every number: Stamp {
      (@lists(name, number) and number <= last) == earlier.lists(name, number)
    }
  }
}

pub proof fn Revisions.stamp_is_greatest(self) {
  claim every name: Text {
    every number: Stamp {
      if @lists(name, number) { number <= @stamp(name) }
    }
  }
}

pub fn Revisions.new() -> Revisions { Revisions { by_name: Map() } }

// Oldest first.
pub fn Revisions.of(self, name: Str) -> [Stamp] { @by_name.get(name) else [] }

// A list's change stamp, which is the number of its latest revision, or 0 if it has none.
pub fn Revisions.stamp(self, name: Str) -> Stamp { @of(name).last() else 0 }

// The revision that was the latest after that commit.
pub fn Revisions.as_of(self, name: Str, stamp: Stamp) -> Stamp? {
  claim if result is some(found) { found <= stamp and @lists(name, found) }
  claim every number: Stamp {
    if number <= stamp and @lists(name, number) { result is some(found) and number <= found }
  }

  numbers = @of(name)
  numbers[..numbers.partition_point(number => number <= stamp)].last()
}

// The first revision after that commit.
pub fn Revisions.next_after(self, name: Str, stamp: Stamp) -> Stamp? {
  claim if result is some(found) { found > stamp and @lists(name, found) }
  claim every number: Stamp {
    if number > stamp and @lists(name, number) { result is some(found) and found <= number }
  }

  numbers = @of(name)
  numbers.get(numbers.partition_point(number => number <= stamp))
}

// The revisions that are later than `first` and earlier than `last`.
pub fn Revisions.between(self, name: Str, first: Stamp, last: Stamp) -> [Stamp] {
  numbers = @of(name)
  later = numbers[numbers.partition_point(number => number <= first)..]
  later[..later.partition_point(number => number < last)]
}

pub fn Revisions.has(self, name: Str, revision: Stamp) -> Bool {
  claim result == @lists(name, revision)

  @as_of(name, revision) == revision
}

pub fn Revisions.add(edit self, names: Set<Text>, stamp: Stamp) {
  proved require every name: Text { @stamp(name) < stamp }
  claim every name: Text {
    every number: Stamp {
      @lists(name, number)
        == ((old self).lists(name, number) or (names.has(name) and number == stamp))
    }
  }

  claim every name: Text {
    @stamp(name) == if names.has(name) { stamp } else { (old self).stamp(name) }
  }

  for name in names {
    invariant every other: Text {
      if names.has(other) and not _rest.has(other) {
        @by_name.get(other) == (old self).of(other) + [stamp]
      } else {
        @by_name.get(other) == (old @by_name).get(other)
      }
    }

    @by_name.get_or_insert(name, []).push(stamp)
  }
}
