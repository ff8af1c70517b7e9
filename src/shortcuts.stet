// Says which searches for a follow-up can be skipped. Nothing here is a rule. It's only for speed,
// when nearly every launch fails, and follow_up.tests checks that it changes no launch.
//
// A search that's skipped would have drawn from the `rng` that the suspects share. So each shortcut
// only applies once no later suspect could be chosen either.
import ./space { Pair }
import ./strikes { Inquiry }

// If nothing has passed, all of any launch's pairs are suspects, so no draft has fewer than
// another. The suspects go in order of their strikes, so if this one deserves none, nor do those
// after it.
pub fn can_skip_drafts(inquiry: Inquiry, suspect: Pair) -> Bool {
  not inquiry.has_any_passed
    and not inquiry.cases[suspect].deserves(inquiry.failures.all[0].launch.pair_count())
}

// Whether each of the suspects that are left would get no launch, or one that has failed before.
pub fn can_skip_rest(inquiry: Inquiry, rest: [Pair]) -> Bool {
  rest.all(suspect => can_skip_drafts(inquiry, suspect) or has_failed_every_way(inquiry, suspect))
}

fn has_failed_every_way(inquiry: Inquiry, suspect: Pair) -> Bool {
  Set.of(inquiry.launches_with(suspect)).size == inquiry.space.most_launches_with(suspect)
}
