# Notes

## Rules that must always hold
1. If I follow the supplied replies, nobody can cut my proven connection, and it ends as a real chain of my stones.
2. I'm never told to play on a cell that's taken or off the map.
3. Two links are joined in series only when the empty cells that they rely on don't overlap.
4. Trimming the lists, or running out of work, may lose a proof and leave a result or a grade unknown, but never makes one wrong.
5. If I'm told that I win, and I make the moves that my connection or my plan supplies, I join my shores first against every defense, on any map.
6. If I follow a plan for a draw, I never lose, and never pass up a move that joins my shores at once.
7. A move that could save my game is never left out of the necessary defenses, even if the work runs out.
8. No map and no other limit makes a search, a solve or a grading go on past the work that I allowed.
9. However two connections came about, joining them gives a connection or one of the listed refusals. It never stops my program, and leaves both as they were.
10. Which way round each connection runs, and which I give first, never changes whether they're joined, or the carrier that I get.
11. Joining again and again never makes a connection slower to join, advance or route than a few passes over the map for each gap that's still open.

## Other rules
Maps and stones:
- A border may be given twice or in either order, and one from a cell to itself is ignored.
- A cell may lie on any number of shores, and a shore may have no cells.
- A shore counts as one of its player's stones, so two stones that touch the same shore are linked.

Connections:
- `between` returns none if an end isn't the player's stone or shore.
- Each question gets the whole of `work` afresh, and an allowance for the size of the map. A link whose check needs more counts as not found. Stones that are already joined are always found to be.
- An intrusion on a weak cell is refused with `NoReply`. Filling all the weak cells by `play` makes a connection firm.
- `advance` keeps to the connection's own route, so it may supply a move even if other stones have already joined the ends. On a flat map it fills that route from its start, and a firm connection keeps its other branches.

Joins:
- Two maps are the same if they have the same cells, borders and shores, however each was made.
- A cell that two connections both relied on no longer stops a join once their player has filled it.
- A connection from a spot to itself has that one end, which is also its other end. So it can be joined to any connection that ends there.
- Loops may be cut from a joined connection whether or not their stones were once gaps. In a race, its advances may then come in another order.

Solves and gradings:
- If both players have already joined their shores, there's no winner, since a position doesn't say who was first. A solve is then unknown, with no move and no plan.
- A game is finished only once someone has joined. If neither player has a way left, a solve still gives a move, the plans play on until the board is full, and every move is graded as a draw.
- The winner of a finished game gets a plan, which refuses every move.
- If a plan could refuse a move for several reasons, the end of the game comes first, then the turn, then the cell.
- A move that's only known not to win, or not to lose, is graded as unknown.
- Lists that are longer than the default, and `joins_at_shores`, only apply to the analysis that starts a solve or a grading. Lower limits apply to every position.
