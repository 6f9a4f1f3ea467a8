// Approximates real or complex samples with a ratio of polynomials, by the AAA algorithm of
// Nakatsukasa, Sète and Trefethen (2018).

pub module

import ./fitting/samples
import ./numeric/complex

pub type Complex = complex.Complex
pub type Sample = samples.Sample
pub type BadSamples = samples.BadSamples
