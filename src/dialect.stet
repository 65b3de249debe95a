// The choices that settle shorthand which lifters use in more than one way.
import ./weights { Unit }

// What follows the weight in 315x5x3.
pub type TripleOrder = reps_sets | sets_reps

pub data Dialect { unit: Unit = :lb, triple: TripleOrder = :reps_sets }
