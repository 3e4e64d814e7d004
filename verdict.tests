import ./tally { Event }

// A machine whose ranks A1 0, A1 1 and B1 0 have had these numbers of errors. B1's arrive first.
fn machine(a1_0: Size, a1_1: Size, b1_0: Size) -> Tally {
  var tally = Tally.new(Map.of_pairs([("A1", Set.of([0, 1])), ("B1", Set.of([0]))]))
  for (location, errors) in [(at("B1", 0), b1_0), (at("A1", 1), a1_1), (at("A1", 0), a1_0)] {
    for _ in 0..errors {
      expect tally.record(Event { sequence: u64(tally.errors), location }) == :counted
    }
  }

  tally
}

fn at(slot: Str, rank: Int) -> Location { Location { slot, rank } }

const usual = Budget { rank: 3, machine: 7 }

test "a tally that equals its budget passes" { expect judge(machine(3, 3, 1), usual) == :pass }

test "one error over a rank's budget rejects the machine" {
  expect judge(machine(0, 4, 0), usual) == :reject(at("A1", 1))
}

test "one error over the machine's budget rejects it, and names its worst rank" {
  expect judge(machine(3, 3, 2), usual) == :reject(at("A1", 0))
  expect judge(machine(1, 1, 2), Budget { rank: 3, machine: 3 }) == :reject(at("B1", 0))
}

test "the worst rank is named, even in a slot that isn't the worst" {
  expect judge(machine(4, 4, 5), usual) == :reject(at("B1", 0))
}

test "a tie goes to the first rank in the layout" {
  expect judge(machine(0, 4, 4), usual) == :reject(at("A1", 1))
}

test "a budget of zero passes only a clean machine" {
  budget = each(Budget { rank: 0, machine: 9 }, Budget { rank: 9, machine: 0 })
  expect judge(machine(0, 0, 0), budget) == :pass
  expect judge(Tally.new(Map()), budget) == :pass
  expect judge(machine(0, 0, 1), budget) == :reject(at("B1", 0))
}
