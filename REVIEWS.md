# Reviews
Each describes the package as it was then. The three bugs below have since been fixed, and so have the plan that passes up a win and the move that puts up no fight.

## 2027-01-08, after joining was added
No wrong answer and no panic was found. Two things take minutes where seconds would do.

### Bugs
**1. Joining across filled gaps can double the time of `join`, `route` and `advance` each round.** Take the map of the ticket's case 8, with 241 cells and Black on every multiple of 4. Start with `held` as the connection from 120 to 124, and repeat this, which widens it by a gap at each end:

```stet
(low, high) = held.ends()
links = Links.find(held.position, :black, Limits { carrier: 2 })
var left = (links.between(low - 4, low) else panic("it's a gap")).join(held)
var right = held.join(links.between(high, high + 4) else panic("it's a gap"))
for cell in held.carrier() {
  held.play(cell)
  left.play(cell)
  right.play(cell)
}

held = left.join(held).join(right)
```

- Right: every call is instant. After 25 rounds, `held` runs from 20 to 224, with the carrier 21, 22, 221, 222 and a route of 103 cells. README.md says that a join's time "grows in step with the map", and the ticket that the result is "a connection like any other".
- Seen: the answers are right, but `route()` took 0.1 s after 15 rounds, 4 s after 20 and 115 s after 25. Run by themselves, the 25 rounds took 119 s, and one `advance()` then took another 118 s. The map has room for 29 rounds, and no limit applies to these calls.
- It takes this pattern to reach minutes. A caller who kept a connection for every pair of stones, and joined them afresh after each move, only saw routes of up to 0.1 s, on that map and on Hex 15 by 15.

**2. Finishing a long joined row by `advance` takes the square of its length.** Take the row in test/long_row.stet, join its gaps one after another, and call `advance()` until it returns none, as case 8 does.

- Right: about a second, like the other way to finish it. Answering an intrusion in every gap took 0.04 s for 8,000 gaps, and 0.1 s for 16,000. README.md gives 3 s for a row of 8,000, and no warning about `advance`.
- Seen: 2 s for 2,000 gaps, 45 s for 8,000 and 216 s for 16,000. A map that isn't flat took 40 s for 8,000. Each call takes about 5 to 15 ms at those sizes, so it only hurts a caller who plays the whole row out.

### For the owner to decide
These look deliberate, or are already written down. Each was tried.
- **A firm connection from shore to shore, made by `join`, may lose a race, and no call says so.** Black is on 0, 3 and 6 of a row of two gaps, and a separate cell 7 lies on both of White's shores. The joined connection is firm, and `answer(7)` says that no reply is needed, but White has won. `Analysis.of` can't be given a joined connection, and a caller can't read its count of moves.
- **Firm connections that share a cell aren't joined,** though the ticket would join them. On Hex 5 by 5 with Black on 3, 6 and 12, joining 3 to 12 with 12 to 6 is refused for cell 7. SPEC.md needs that. It's the open question in NOTES.md.
- **A plan for a draw may pass up a win in one move.** Of five cells, only 3 and 4 touch, and they're Black's shores. White has none. Black is on 3, and White is to move. After White's 0, Black's plan plays 1, where 4 would win.
- **In a lost position, a solve's move puts up no fight.** On Hex 5 by 5, Black is on 3, 8, 9, 12 and 21, and White on 0 and 17. White is told to play 1, the lowest empty cell, and Black then wins at once on 16.
- **With the default limits, the analysis misses a win in one move on a map with over a million borders.** On 1,500 cells that all touch, with cell 0 on both of Black's shores, it gives Black no win and lists all 1,500 cells as White's defenses. With 1,400 it's right, and a solve is right on both.
- **It also misses two winning cells that share a bit.** On 1,025 cells with no borders, with 0 and 1,024 on both of Black's shores, it gives no winner and offers White the defense 0, which loses. A solve finds the win.

### What was tried
All of it was through a separate program that imports the package.
- 224,000 positions with up to 11 empty cells, on Hex, grids, grids with crossings and random maps, under limits from the least to the greatest. Winners, defenses, outcomes, moves and grades were compared with a new model that tries every move, and plans were played against random moves.
- 5,700 solves and gradings on maps of up to 45 by 45, with their plans played out.
- 9,000 games of random joins between moves, in both orders, on maps whose borders were given in different orders. Carriers, replies, advances and routes were checked.
- Making, solving and grading twelve shapes of map with 100,000 cells, such as wheels, rings and triangulations. No call took over 6 s.
- README.md's first example, and its times for Hex. The default work took 2 to 4 s on a busy machine.

## 2027-01-08, a second look, where the first didn't go
One panic was found, and no wrong answer. The two bugs above are still open.

### Bug
**`join` panics on a pair that it should join, after 52 rounds of joining across filled gaps.** The input is close to that of bug 1 above, but here every join is instant, so a cure for the time alone could leave it. Take the map of the ticket's case 8, lengthened to the cells 0 to 480, with Black on every multiple of 4.

```stet
fn find(position: Position, a: Int, b: Int) -> Connection {
  Links.find(position, :black, Limits { carrier: 2 }).between(a, b) else panic("it's found")
}

fn widen(position: Position) {
  var held = find(position, 240, 244)
  for _ in 0..53 {
    (low, high) = held.ends()
    var left = find(held.position, low - 4, low).join(held)
    var right = held.join(find(held.position, high, high + 4))
    for cell in held.carrier() {
      left.play(cell)
      right.play(cell)
    }

    held = left.join(find(left.position, low, high)).join(right)
  }
}
```

- Right: `held` ends as a firm connection from 28 to 456, with the carrier 29, 30, 453, 454. Each pair is firm, has one end in common and shares no empty cell, so no reason for a refusal applies. The ticket says that a joined connection can be joined again, and README.md that "`join` ends without a panic".
- Seen: 52 rounds took 0.3 s in all, with the right ends and carriers. In the 53rd, `join` stopped the program with `Where at links/link.stet:142 (not a valid Size)`, which isn't a `CannotJoin`.
- It takes this pattern, in which both sides of a join run over the same filled gaps. Here too `route()` gets slow on the way, and took 3 s after 22 rounds.

### For the owner to decide
Each of these loses a proof, and none gives a false one.
- **More work can lose a grade.** On Hex 5 by 5, Black is on 1 and 17, White is on 11 and 21, and Black is to move. Cell 7 is a loss with a `work` of 1,000,000, and unknown with 2,000,000. It happened in 146 of 1,800 small positions, and in two of those on Hex, but never to a solve or an analysis. README.md says that "on small maps more of it never loses a proof", in a sentence that names gradings too. Its test only calls `Analysis.of`.
- **A stone that's chained to a shore stops being the middle of a series, however far off it is.** On Hex 9 by 9 with Black on 13, 22, 31, 33, 40 and 47, `between(47, 33)` is firm, by two bridges through the center. Add Black's 4, and it's none. `joins_at_shores` or `join` brings it back, but README.md only says that the limit is about shores.
- **More of a player's own stones can lose their win under the default limits, on Hex 19 by 19.** With White to move, Black wins with the ten bridged stones 15, 52, 89 and so on to 348. With all 121 cells whose row + 2 * column is a multiple of 3, which include those, there's no winner, and the solve is unknown. It takes a higher `total_links` and a higher `work` together. In the slowest positions of 879 random games, a higher `total_links` found no more wins.
- **A grading can leave every move unknown where a solve with the same limits wins.** On the empty Hex 7 by 7 with a `work` of 5 billion, the solve wins by 30, and all 49 grades are unknown.

### What was tried
All of it was through a separate program that added the package with `stet add`.
- A million maps that are flat by construction, most of them small and a few of over 200,000 cells, with shuffled numbers, merged cells and hanging parts. All were called flat. With a few borders added, renumbering never changed `is_flat`.
- 484,000 searches and 55,000 solves and gradings, with drawn limits that cut them off at any point. The games had up to 64 cells, spread over maps of up to 3,200, so that masks had every width and cells shared bits. Connections and plans were played out, and each solve was compared with its grading.
- The same answers, for 300 positions, on one core and four, from parallel callers, in a development build and under valgrind, which hides AVX-512. JavaScript and Wasm agreed on the 80 that they were given.
- 1,000 maps of up to 14,400 cells under the default limits. No call took over 5 s, and the most memory was 844 MB.
- 270 positions from sensible games of Hex, up to 19 by 19. A grading always knew each move that one more analysis settles. A win in one move was always found at the end of 96 random games, up to 100 by 100.
- A map with no cells, boards one cell wide, every limit at its greatest, and a plan along a million stones.
- README.md's second example, the demo, and the four rows of its table of solves that need more work, with either player to move. They kept to its times.
