# Notes

## Open questions about the spec
- May a connection's route change if it was joined back and forth over stones that never were gaps? The ticket only frees the route after filled gaps, but rule 13 needs the loops cut out of both, so it may. That only starts once a connection's way, loops included, is over twice the size of the map. Its carrier and replies are kept, but in a race its advances may then come in another order.
- How much time does the size of the map account for, in rule 13? It's taken as up to a few passes over the map for each gap that's still open, as a connection that the search finds may need. So one that goes 120 times along a chain of 3,000 stones, with open gaps between the passes, takes 0.1 s to route.

## Rules that must always hold
1. If I follow the supplied replies, nobody can cut my proven connection, and it ends as a real chain of my stones.
2. I'm never told to play on a cell that's taken or off the map.
3. Two links are joined in series only when the empty cells that they rely on don't overlap.
4. Trimming the lists, or running out of work, may lose a proof, but never creates a false one.
5. If I'm told that a player wins, and they make the supplied moves, they join their shores first against every defense, on any map.
6. A move that could save my game is never left out of the necessary defenses, even if the work runs out.
7. No map and no other limit makes a search, a solve or a grading go on past the work that I allowed.
8. If I follow a plan for a win, I join my shores first against every defense, on any map. If I follow one for a draw, I never lose.
9. Running out of work, or trimming the lists, may leave a result or a grade unknown, but never makes it wrong.
10. Joining leaves both of the connections that I gave as they were, whether or not it's refused.
11. Which way round each connection runs, and which I give first, never changes whether they're joined, or the carrier that I get.
12. However two connections came about, joining them gives a connection or one of the listed refusals, and never stops my program.
13. Joining again and again never makes a connection slower to join, advance or route than the size of the map accounts for.
14. A plan for a draw never passes up a move that joins its shores at once, and still never loses.

## Other rules
- A border may be given twice or in either order, and one from a cell to itself is ignored. A border or a shore that names a cell off the map is refused.
- A cell may lie on any number of shores, and a shore may have no cells.
- A shore counts as one of its player's stones, so two stones that touch the same shore are linked.
- A refused move changes nothing. That includes an intrusion on a weak cell, which fails with `NoReply`.
- A connection is firm just when it has no weak cell, so filling them all by `play` makes it firm too.
- `advance` keeps to the connection's own route, so it may supply a move even if other stones have already joined the ends.
- On a flat map, `advance` fills that route from its start, and a firm connection keeps its other branches.
- For a join, two maps are the same if they have the same cells, borders and shores, however each was made.
- Two connections whose carriers share an empty cell are refused, with that reason after all the others.
- A cell that two connections both relied on no longer stops a join once their player has filled it.
- A connection from a spot to itself has that one end, which is also its other end. So it can be joined to any connection that ends there.
- The 1,024 bits of a mask count as a limit, so two winning cells that share a bit may not be reported as a win.
- `between` returns none if an end isn't the player's stone or shore.
- Each question gets the whole of `work` afresh, and an allowance for the size of the map. A link whose check needs more counts as not found. Stones that are already joined are always found to be.
- If both players have already joined their shores, there's no winner, since a position doesn't say who was first.
- A game is finished only once someone has joined. If neither player has a way left, a solve still gives a move, the plans play on until the board is full, and every move is graded as a draw.
- If both players have already joined, a solve is unknown, with no move and no plan, and there are no grades.
- The winner of a finished game gets a plan, which refuses every move.
- When a plan's player is to move, its first move is the solve's move.
- If a plan could refuse a move for several reasons, the end of the game comes first, then the turn, then the cell.
- A move that's only known not to win, or not to lose, is graded as unknown.
- The analysis that starts a solve or a grading gets the `work` that `Analysis.of` always has, and all the positions that are tried after it share one more `work`.
- Lists that are longer than the default, and `joins_at_shores`, only apply to the analysis that starts a solve or a grading. Lower limits apply to every position.
