import big { Integer, Nat }
import ./tally { Tally }

pub fn tally_of(lowest: Int, ways: [u64]) -> Tally {
  Tally { lowest: Integer.from_int(lowest), ways: ways.map(count => Nat.from_u64(count)) }
}
