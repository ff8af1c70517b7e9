// The terms in which the search's helpers are described.
part of search

spec fn Undecided.admits(self, launch: Launch) -> Bool {
  any candidate in @candidates { launch.has(candidate.choice) }
}

spec fn Undecided.has_own_candidates(self) -> Bool {
  every candidate in @candidates { candidate.choice.option == @option }
}

// Whether a launch that holds `wanted` could have this choice.
spec fn is_open_to(choice: Choice, space: Space, wanted: Pair) -> Bool {
  space.has(choice)
    and (choice.option != wanted.first.option or choice == wanted.first)
    and (choice.option != wanted.second.option or choice == wanted.second)
}

spec fn Undecided.offers_only(self, space: Space, wanted: Pair) -> Bool {
  every each in @candidates { is_open_to(each.choice, space, wanted) }
}

spec fn Undecided.offers(self, choice: Choice) -> Bool {
  any candidate in @candidates { candidate.choice == choice }
}

// Only options that have been decided have narrowed any.
spec fn is_consistent(undecided: [Undecided]) -> Bool {
  undecided.all_distinct(each => each.option) and every each in undecided {
    each.has_own_candidates()
      and every other in undecided { not each.narrowed_by.has(other.option) }
  }
}

// The option has lost the launch's value, and none but `causes` had a part in that.
spec fn Undecided.shuts_out(self, launch: Launch, causes: Set<Size>) -> Bool {
  not @admits(launch) and every option: Size {
    if @narrowed_by.has(option) { causes.has(option) }
  }
}
