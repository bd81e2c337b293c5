# Reviews

## 2027-01-08, after joining was added
No wrong answer and no panic was found. Two things take minutes where seconds would do.

### Bugs
**1. Joining across filled gaps can double the time of `join`, `route` and `advance` each round.** Take the map of the ticket's case 8, with 241 cells and Black on every multiple of 4. Start with `held` as the connection from 120 to 124, and repeat this, which widens it by a gap at each end:

```stet
(low, high) = held.ends()
links = Links.find(held.position, :black, Limits { carrier: 2 })
var left = (links.between(low - 4, low) else panic("it's a gap")).join(held)
var right = held.join(links.between(high, high + 4) else panic("it's a gap"))
for cell in held.carrier() {
  held.play(cell)
  left.play(cell)
  right.play(cell)
}

held = left.join(held).join(right)
```

- Right: every call is instant. After 25 rounds, `held` runs from 20 to 224, with the carrier 21, 22, 221, 222 and a route of 103 cells. README.md says that a join's time "grows in step with the map", and the ticket that the result is "a connection like any other".
- Seen: the answers are right, but `route()` took 0.1 s after 15 rounds, 4 s after 20 and 115 s after 25. Run by themselves, the 25 rounds took 119 s, and one `advance()` then took another 118 s. The map has room for 29 rounds, and no limit applies to these calls.
- It takes this pattern to reach minutes. A caller who kept a connection for every pair of stones, and joined them afresh after each move, only saw routes of up to 0.1 s, on that map and on Hex 15 by 15.

**2. Finishing a long joined row by `advance` takes the square of its length.** Take the row in test/long_row.stet, join its gaps one after another, and call `advance()` until it returns none, as case 8 does.

- Right: about a second, like the other way to finish it. Answering an intrusion in every gap took 0.04 s for 8,000 gaps, and 0.1 s for 16,000. README.md gives 3 s for a row of 8,000, and no warning about `advance`.
- Seen: 2 s for 2,000 gaps, 45 s for 8,000 and 216 s for 16,000. A map that isn't flat took 40 s for 8,000. Each call takes about 5 to 15 ms at those sizes, so it only hurts a caller who plays the whole row out.

### For the owner to decide
These look deliberate, or are already written down. Each was tried.
- **A firm connection from shore to shore, made by `join`, may lose a race, and no call says so.** Black is on 0, 3 and 6 of a row of two gaps, and a separate cell 7 lies on both of White's shores. The joined connection is firm, and `answer(7)` says that no reply is needed, but White has won. `Analysis.of` can't be given a joined connection, and a caller can't read its count of moves.
- **Firm connections that share a cell aren't joined,** though the ticket would join them. On Hex 5 by 5 with Black on 3, 6 and 12, joining 3 to 12 with 12 to 6 is refused for cell 7. SPEC.md needs that. It's the open question in NOTES.md.
- **A plan for a draw may pass up a win in one move.** Of five cells, only 3 and 4 touch, and they're Black's shores. White has none. Black is on 3, and White is to move. After White's 0, Black's plan plays 1, where 4 would win.
- **In a lost position, a solve's move puts up no fight.** On Hex 5 by 5, Black is on 3, 8, 9, 12 and 21, and White on 0 and 17. White is told to play 1, the lowest empty cell, and Black then wins at once on 16.
- **With the default limits, the analysis misses a win in one move on a map with over a million borders.** On 1,500 cells that all touch, with cell 0 on both of Black's shores, it gives Black no win and lists all 1,500 cells as White's defenses. With 1,400 it's right, and a solve is right on both.
- **It also misses two winning cells that share a bit.** On 1,025 cells with no borders, with 0 and 1,024 on both of Black's shores, it gives no winner and offers White the defense 0, which loses. A solve finds the win.

### What was tried
All of it was through a separate program that imports the package.
- 224,000 positions with up to 11 empty cells, on Hex, grids, grids with crossings and random maps, under limits from the least to the greatest. Winners, defenses, outcomes, moves and grades were compared with a new model that tries every move, and plans were played against random moves.
- 5,700 solves and gradings on maps of up to 45 by 45, with their plans played out.
- 9,000 games of random joins between moves, in both orders, on maps whose borders were given in different orders. Carriers, replies, advances and routes were checked.
- Making, solving and grading twelve shapes of map with 100,000 cells, such as wheels, rings and triangulations. No call took over 6 s.
- README.md's first example, and its times for Hex. The default work took 2 to 4 s on a busy machine.
