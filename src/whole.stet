// A whole number of any size. In a claim, `every n: Int` would stop at 64 bits.
pub spec data Whole { value: Int }
