// How the tenant is feeling, as the dials have set it.

pub const max_talkativeness = 16
pub const max_syncopation = 10
pub const whim_count = 1000

// The most knocks that the tenant may make in the two bars.
pub type Talkativeness = Int where 0 <= it <= max_talkativeness
pub type Syncopation = Int where 0 <= it <= max_syncopation

// Settles close choices, so that one pattern and one setting of the dials have many answers.
pub type Whim = Int where 0 <= it < whim_count

pub data Mood { talkativeness: Talkativeness = 8, syncopation: Syncopation = 5, whim: Whim = 0 }
