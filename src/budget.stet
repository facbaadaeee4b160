// The work that a search may do before it settles for the best that it has found.

// Work is counted, and not timed, so that a plan always gives the same answer.
pub data Budget { steps: Int }
pub data OutOfBudget {}

pub fn Budget.spend(edit self, steps: Int) {
  if steps > @steps { fail OutOfBudget {} }
  @steps -= steps
}
