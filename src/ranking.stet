// The one order in which every part of the search puts plans.
import ./outlook { Outlook }

pub type Ranking =
  | by_expected
  | by_worst
  | among_tied(from: F64)  // By the worst profit, but any from here up is as good as another.

// The better of two plans has the higher rank: first in the figure that it's ranked by, and then in
// its expected profit.
pub data Rank { leading: F64, expected: F64 }

Rank is Ordered

pub fn Ranking.rank(self, outlook: Outlook) -> Rank {
  leading = match self {
    :by_expected => outlook.expected
    :by_worst => outlook.worst
    :among_tied(least) => min(outlook.worst, least)
  }

  Rank { leading, expected: outlook.expected }
}

// Whether one plan outranks another by more than a cent and a `share` of the other's figure. A step
// up into a tie counts, however small it is.
pub fn Ranking.outranks_by_share(self, one: Outlook, other: Outlook, share: F64) -> Bool {
  if self is :among_tied(least) and other.worst < least <= one.worst { return true }

  (after, before) = (@rank(one), @rank(other))
  is_higher_by_share(after.leading, before.leading, share)
    or (after.leading >= before.leading
      and is_higher_by_share(after.expected, before.expected, share))
}

fn is_higher_by_share(after: F64, before: F64, share: F64) -> Bool {
  claim if result { before.ordered_bits() < after.ordered_bits() }

  // The first test follows from the second, but makes the claim much quicker to prove.
  after > before and after > before + max(0.01, share * before.abs())
}
