// Which records are one person's. A gift that moves between two links them for good, both ways and
// through further links.
import graph { UnionFind }
import json { Json }
import ./gifts { DonorId }

// A gift that was under one record is now under another.
pub data Move { from: DonorId, to: DonorId }

// The id of one of a person's records, which stands for them all until they're next linked.
pub type Person = Text

pub type Links { people: Map<DonorId, Person> = Map() }

pub Links is Json
pub Links is Equal

pub fn Links.new() -> Links { Links {} }

pub fn Links.person(self, donor: DonorId) -> Person { @people.get(donor) else donor }

pub spec fn Links.joins(self, one: DonorId, other: DonorId) -> Bool {
  @person(one) == @person(other)
}

pub spec fn Links.includes(self, earlier: Links) -> Bool {
  every one: DonorId {
    every other: DonorId {
      if earlier.joins(one, other) { @joins(one, other) }
    }
  }
}

pub fn Links.after(self, moves: [Move]) -> Links {
  // Each move makes a link, and no link is ever undone.
  claim every move in moves { result.joins(move.from, move.to) }
  claim result.includes(self)

  // A person whom no move touches is linked to nobody new.
  claim every one: DonorId {
    every other: DonorId {
      if result.joins(one, other) and not @joins(one, other) {
        any move in moves { @joins(one, move.from) or @joins(one, move.to) }
      }
    }
  }

  merged = unite(moves.map(move => (@person(move.from), @person(move.to))))
  var people = copy merged
  for donor, person in @people {
    invariant every id: DonorId {
      people.get(id)
        == if @people.get(id) is some(was) and not _rest.has(id) {
          some(merged.get(was) else was)
        } else {
          merged.get(id)
        }
    }

    people[donor] = merged.get(person) else person
  }

  Links { people }
}

// For each person in a pair, one who stands for all those that the pairs connect them with.
fn unite(pairs: [(Person, Person)]) -> Map<Person, Person> {
  claim every pair in pairs {
    result.has(pair.0) and result.get(pair.0) == result.get(pair.1)
  }

  claim every person, head in result {
    result.has(head) and any pair in pairs { pair.0 == person or pair.1 == person }
  }

  people = pairs.map(pair => pair.0) + pairs.map(pair => pair.1)
  prove every pair in pairs { people.has(pair.0) and people.has(pair.1) }
  prove every person in people {
    any pair in pairs { pair.0 == person or pair.1 == person }
  }

  var positions = Map<Person, Size>()
  for at, person in people {
    invariant every id: Person { positions.has(id) == people[..at].has(id) }

    positions[person] = at
  }

  var sets = UnionFind()
  for at, pair in pairs {
    invariant every done in pairs[..at] {
      positions.get(done.0) is some(one)
        and positions.get(done.1) is some(other)
        and sets.smallest_in_set(one) == sets.smallest_in_set(other)
    }

    _ = sets.union(positions[pair.0], positions[pair.1])
  }

  heads = sets.labels(people.size)
  var united = Map<Person, Person>()
  for person, at in positions {
    invariant every id: Person {
      if positions.get(id) is some(place) and not _rest.has(id) {
        united.get(id) is some(head) and heads.get(place) is some(root) and people.get(root) == head
      } else {
        not united.has(id)
      }
    }

    united[person] = people[heads[at]]
  }

  united
}
