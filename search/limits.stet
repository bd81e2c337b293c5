// How far the search trims its lists. Lower limits make it faster, and may lose proofs.

pub type ListSize = Int where it >= 1
pub type Branches = Int where it >= 2

pub data Limits {
  // How many of the smallest links of each kind are kept for a pair of ends. Past that, a link is
  // kept only if it avoids a cell that all of those kept so far rely on.
  firm_links: ListSize = 8,
  threats: ListSize = 16,

  // The most threats that are joined in parallel to make one firm link.
  branches: Branches = 8,

  // The most empty cells that a link in the lists may rely on.
  carrier: Size = 96,

  // The search stops once it has made about this many links, which bounds its memory on a very
  // large map. A 19 by 19 Hex board needs far fewer.
  total_links: Size = 1_000_000,

  // Whether a shore may be the middle of a series, as a stone may. That links all the cells near it
  // to each other, which proves a little more and takes about ten times as long.
  joins_at_shores: Bool = false,

  // How much each player's search may try, whether that's kept or not. Each question
  // about its result may take as much again, and so may all the positions that a solve or a grading
  // goes on to try, between them. Two billion is roughly a second.
  work: Size = 3_000_000_000,
}
