// Decides when the sweep for clashes starts to bundle the edges that coincide.

// A stop may take this many steps for each edge that starts or ends there, and stay linear in all.
const allowance = 4

// How many steps may still go on edges that aren't bundled, beyond the stops' allowances.
pub data Patience { steps: Int }

// Pays for a stop whose edges stay loose, or returns false if it can't. Each of the stop's `own`
// edges may take a step for each that's `passing` through. What's left of an allowance is saved.
pub fn Patience.pay(edit self, own: Size, passing: Size) -> Bool {
  excess = own * passing - own * allowance
  if excess > @steps { return false }
  @steps -= excess
  true
}
