// Traces known flows back to their sources by proportional mixing.

pub module

import ./src/fraction
import ./src/ratio

pub type Fraction = fraction.Fraction

// What a Fraction is worth, for use in claims.
pub type Ratio = ratio.Ratio
