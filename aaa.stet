// Approximates real or complex samples with a ratio of polynomials, by the AAA algorithm of
// Nakatsukasa, Sète and Trefethen (2018).

pub module

import ./numeric/complex

pub type Complex = complex.Complex
