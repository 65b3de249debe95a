// The choices that settle shorthand which lifters use in more than one way.
import ./weights { Unit }

// What follows the weight in 315x5x3.
pub type TripleOrder = reps_sets | sets_reps

// What "last one missed" is about.
pub type LastOne = rep | set

pub data Dialect { unit: Unit = :lb, triple: TripleOrder = :reps_sets, last_one: LastOne = :rep }
