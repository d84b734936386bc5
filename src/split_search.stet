// Searches for the best split plan, starting from the plan that keeps each group whole.
import ./rosters { Mates, Roster }
import ./splitting
import ./subsets

// `is_best` is false unless every other plan has been ruled out.
pub data Proposal { mates: Mates, is_best: Bool }

// `whole` has each group's ram. `is_whole_best` says if it's the best plan that splits no group.
pub fn propose(roster: Roster, whole: [Size?], is_whole_best: Bool) -> Proposal {
  if subsets.is_small(roster) {
    return Proposal { mates: subsets.best_mates(roster), is_best: true }
  }

  var unsplit = Mates()
  for at, group in roster.groups { unsplit.grow_by(group.size(), whole[at]) }
  mates = splitting.mended(roster, unsplit)

  // If no more ewes can be served, a split would only add pens.
  Proposal { mates, is_best: is_whole_best and mates == unsplit }
}
