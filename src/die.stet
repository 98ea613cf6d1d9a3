// Counts the ways to roll each value on one die.
import big { Integer, Nat }
import ./expression { Die }
import ./tally { Tally }

pub fn tally_die(die: Die) -> Tally {
  Tally { lowest: Integer.from_int(1), ways: List.filled(die.sides, Nat.from_u64(1)) }
}
