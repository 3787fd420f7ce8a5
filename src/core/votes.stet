// How a node's neighbors stand on its wall clock. One that hasn't been heard neither agrees nor
// disagrees, but is still one of the neighbors, so "most" and "half" are shares of them all.
pub data Votes { agreeing: Int, against: Int, neighbors: Int }

pub fn Votes.most_agree(self) -> Bool { 2 * @agreeing > @neighbors }

pub fn Votes.most_disagree(self) -> Bool { 2 * @against > @neighbors }

pub fn Votes.more_disagree_than_agree(self) -> Bool { @against > @agreeing }

// It also takes at least one, or retiring all of a runaway's neighbors would free it.
pub fn Votes.at_least_half_agree(self) -> Bool { 2 * @agreeing >= @neighbors and @agreeing >= 1 }
