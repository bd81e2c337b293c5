// Counts down `Limits.work`. It's a count and not a clock, so it runs out at the same point on any
// machine.
//
// Every loop that the limits can make long has to pay for its passes. One whose passes are
// themselves long has to stop once the work is spent. The search then overruns by at most one pass
// over the map, or over a list whose items it has already paid more for.

// The prices were fitted to measured times, and most are higher for each word of a mask or set.
pub table Chore | base: Size | per_word: Size {
  compare       | 1          | 1    // Tests one mask of a row.
  lanes         | 2          | 1    // Tests a vector of masks or sketches.
  visit         | 3          | 1    // Fetches one mask from elsewhere, and tests it.
  offer         | 1          | 2    // Finds the pair that two links in series would join.
  lookup        | 200        | 0    // Finds a pair that may be beyond the index's table.
  widen         | 20         | 5    // Tries one more threat in a bundle.
  keep          | 40         | 10   // Stores a threat or a queued link.
  keep_firm     | 60         | 30   // Stores a firm link, and adds it to its hubs.
  step          | 1000       | 16   // Spells out and checks one step of a proof.
  survey_spot   | 600        | 150  // Sets up a position's searches and its moves, for one spot.
  survey_border | 60         | 0    // The same, for one end of a border.
}

pub type Work { pub readonly left: Int }

pub fn Work.new(allowed: Int) -> Work { Work { left: allowed } }

pub inline fn Work.spend(edit self, chore: Chore, count: Int, words: Size) {
  @left -= count * (chore.base + chore.per_word * words)
}

// Pays for a job that counted down an allowance of its own.
pub fn Work.deduct(edit self, spent: Int) { @left -= spent }

pub inline fn Work.is_spent(self) -> Bool { @left <= 0 }

// What a job found, if anything, and the work that it spent either way.
pub data Attempt<T> { found: T?, spent: Int }
