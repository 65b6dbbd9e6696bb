// A member's role. Everyone joins as a grower, and each role may do all that the lower ones may.
import server/verbs

pub const agronomist_rank = 1
pub const admin_rank = 2

// The roles that the admin can give.
pub table Role | rank: Int {
  grower       | 0
  agronomist   | agronomist_rank
}

pub type Agronomist = verbs.HasRole<Text, agronomist_rank>
