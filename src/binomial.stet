// The binomial coefficient, for proofs: the ways to choose some of the dice.

pub spec fn binomial(dice: Int, chosen: Int) -> Int {
  decreases dice

  if dice <= 0 {
    return if chosen == 0 { 1 } else { 0 }
  }

  binomial(dice - 1, chosen - 1) + binomial(dice - 1, chosen)
}

pub proof fn none_to_choose(dice: Int, chosen: Int) {
  decreases dice
  claim if chosen < 0 { binomial(dice, chosen) == 0 }

  if dice <= 0 { return }
  none_to_choose(dice - 1, chosen - 1)
  none_to_choose(dice - 1, chosen)
}

pub proof fn next_binomial(dice: Int, chosen: Int) {
  require dice >= 0
  decreases dice
  claim binomial(dice, chosen + 1) * (chosen + 1) == binomial(dice, chosen) * (dice - chosen)
  claim binomial(dice, 0) == 1

  if dice == 0 { return }
  none_to_choose(dice - 1, -1)
  next_binomial(dice - 1, chosen)
  next_binomial(dice - 1, chosen - 1)
}
