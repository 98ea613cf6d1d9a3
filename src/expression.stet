// What a dice expression says. An expression is a list of terms, which are added up.

pub type Positive = Int where it >= 1

pub data Die { sides: Positive }
pub data Pool { count: Positive, die: Die }

pub type Operand = number(Int) | pool(Pool)
pub data Term { is_subtracted: Bool, operand: Operand }
