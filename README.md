# uncut
Connections nobody can cut, for Hex and other games in which each player tries to join their own two shores. Given any map and position, this package builds *virtual connections*, which are links that survive even if the opponent moves first. It returns proven wins, necessary defenses and replies to intrusions. Where those don't settle a position, it can solve it, grade its moves, and play the result out.

Add it to a project with `stet add DIR games/uncut`, where DIR is this folder.

```stet
import games/uncut { Analysis, Board, Position }

fn main() {
  var position = Position.new(Board.hex(5, 5))  // A cell's number is row * 5 + column.
  position.place(:black, 12)

  analysis = Analysis.of(position, to_move: :white)
  if analysis.winner != :black { return }
  var connection = analysis.threat else panic("a win comes with its connection")

  // White intrudes on cell 7. If that needs no reply, Black builds the chain instead.
  move = connection.answer(7) else connection.advance()
  if move is some(cell) { Console.print("Black plays {cell}") }
}
```

The demo plays out a whole win: `stet build demo/main.stet -o tmp/demo && tmp/demo`.

## Calls
| Call | What it does |
|-|-|
| `Board.hex(rows, columns)` | Makes a Hex board. Black joins top to bottom, and White left to right. |
| `Board.new(cell_count, borders, black, white)` | Makes any map, from the pairs of cells that touch and each player's `Shores { first, second }`. |
| `Position.new(board)`, `place(player, cell)` | Sets up stones, in any order. |
| `Analysis.of(position, to_move)` | Gives the `winner`, if one is proved, and the `defenses`: the moves that aren't proved to lose. `attack` is the connection of the player to move, and `threat` is their opponent's. |
| `Links.find(position, player)` | Searches for one player. `across()` then gives the connection between their shores, and `between(a, b)` one between two of their stones, or shores from `board.shores(player)`. |

A `Connection` has its own copy of the position, so tell it of every move.

| Call | What it does |
|-|-|
| `answer(cell)` | Places the opponent's stone, and plays and returns the reply. None means that no reply is needed. |
| `advance()` | Plays and returns a move that secures or builds the chain. None means that it's complete. When the winner is to move, this is the winning move. |
| `play(cell)` | Places a stone of your own choosing. |
| `carrier()` | Lists the empty cells that it relies on. |
| `is_firm()`, `weak_cells()` | A firm connection has a reply to every move. Any other has none at its weak cells, until you `advance()`. |
| `route()` | Lists one chain that it could become, from end to end. |
| `join(other)` | Returns one firm connection made of two that meet end to end, and leaves both as they were. See [Joining connections](#joining-connections). |

A missing proof says nothing about who wins, and a listed defense may still lose. On a map where chains can cross (`board.is_flat` is false), it's a race, so there you must `advance()` whenever no reply is needed. The first to join their shores wins.

A connection's *moves* are the most stones that its player may need to finish it, by making the supplied moves against any defense. So a bridge counts as one, links in series add up, and links in parallel count as the slowest of them. To keep to that count, `advance` and `answer` give up branches as they go. In a race, a connection only counts as a win, or narrows the defenses, if its player could make all of its moves before the opponent could place `position.stones_needed(opponent)` stones. So `Analysis.of` prefers one that's quick enough for that to one that's harder to cut.

Unless a limit gets in the way, a player with two winning cells is always the winner if the opponent is to move and can't join in one. Longer races may be missed: the rule supposes that the opponent is never blocked, and the search stops at the smallest firm link across, which needn't be the quickest.

## Joining connections
`first.join(second)` takes two firm connections of the same player that have exactly one end in common, which may be a stone or a shore. Each may run either way round. They may come from different searches, or have followed moves since, so long as they now have the same map and stones.

The result runs from the first one's other end to the second one's, and its carrier is the cells of both. It's a connection like any other, so it can be joined again. That reaches along a row of gaps that's too long for the search.

A pair that can't be joined fails with a `CannotJoin`, which can be printed. It's the first of these that applies:

| Reason | Meaning |
|-|-|
| `:different_positions` | They have different maps or stones. |
| `:different_players` | One is Black's, and the other White's. |
| `:wrong_ends` | They have no end in common, or two. |
| `:not_firm` | One of them has a weak cell. |
| `:overlap(cell)` | That cell is in both carriers, so one intrusion could need two replies. |

A join does no search and takes no limits. It compares and copies the position, so its time grows in step with the map: about 0.1 ms for 24,000 cells. Each part keeps bit sets that are up to as wide as the map. Finding a row of 8,000 gaps, joining them and answering every intrusion takes 3 s and 200 MB. Finishing a row by advances takes about as long as by answers, since a connection keeps its route between them. An answer that changes which stones the route passes has the next advance work it out again.

Connections may run over the same stones, so once in a while a join also cuts the loops out of the parts that have no empty cell left. That may change the route, but not the carrier or the replies. It keeps the cost of every call within a bound that's set by the map, however many joins lie behind a connection: after 2,000 rounds that each tripled one, on 16,000 cells, no call took over 0.15 s. A connection that goes along the same chain between each two of its open gaps still takes time for each of those passes.

## Solving and grading
```stet
import games/uncut { Board, Position, Solution }

fn main() {
  solution = Solution.of(Position.new(Board.hex(6, 6)), to_move: :black)
  if solution.outcome != :win(:black) { return }
  var plan = solution.plan(:black) else panic("a win comes with a plan")

  while not plan.is_over() {
    if plan.to_move == :black {
      Console.print("Black plays {plan.play()}")
    } else {
      plan.tell(plan.position.free_cells()[0])  // White may play anywhere.
    }
  }
}
```

| Call | What it does |
|-|-|
| `Solution.of(position, to_move)` | Gives the `outcome`: `:win(player)`, `:draw` if neither can force a win, or `:unknown` if the work ran out. `move` is for the player to move, unless the game is over or the board is full. It keeps their win or draw, and if the outcome is unknown, it wasn't proved to lose. If they lose, it's the lowest empty cell on which a stone of the winner's would lower `stones_needed(winner)`. |
| `plan(player)` | Gives a `Plan` to the winner, or to each player in a draw. It has its own `position` and `to_move`. A plan for a draw never loses. If one stone would join its shores, it plays the lowest cell that does, but it doesn't look for a longer win. |
| `tell(cell)` | Tells a plan of the opponent's move. |
| `play()` | Plays and returns the plan's own move. |
| `is_over()` | Says whether someone has joined, or the board is full. |
| `grade_moves(position, to_move)` | Lists each empty `cell`, in rising order, with its `grade` for the player to move: `:win`, `:draw`, `:loss` or `:unknown`. A finished game has none. |

A plan refuses a move that's taken or off the map with `IllegalMove`, and one that's out of turn or after the end with `WrongTime`. It has no limit on work, and needs none: once in a game, it may repeat one search for links that the solve has already made.

With enough `work`, any position is settled, whatever the other limits are. A grading shares its work evenly among the moves that are still unknown, so the easy ones are graded first.

**How large a position can be settled.** These are on one core. The default work takes 1 to 3 s on Hex of any size up to 19 by 19.

| Position | Work | Time |
|-|-|-|
| Hex 6 by 6, empty: a solve | the default | under 0.1 s |
| Hex 5 by 5, empty: every grade | the default | under 1 s |
| Hex 7 by 7, empty: a solve | 5 billion | 2 to 3 s |
| Hex 6 by 6, empty: every grade | 50 billion | about 20 s |
| A 5 by 5 grid without diagonals, empty: the draw | 5 billion | about 2 s |
| The same, 6 by 6 | 100 billion | about 45 s |

The empty 8 by 8 Hex board is out of reach: it was still unknown after 500 billion and 6 minutes. On larger boards it depends on the stones. Of 60 scattered positions from 8 by 8 to 11 by 11 that the analysis left open, the default settled 37. Every position that's tried is kept, so memory grows by 2 to 8 MB a second. `test/solving.sh` times the Hex boards.

## How it works
Cells that touch are linked. Two links that meet at a stone, and share no empty cell, make a longer one *in series*. If they meet at an empty cell they make a *threat*, which needs one more move. Threats with the same ends, and no cell common to them all, make a firm link *in parallel*.

search/ applies these rules to bitmasks, smallest links first. It isn't trusted: before a link is returned, links/ rebuilds it a border at a time, and the call panics if a step breaks a rule.

solve/ searches the game tree, with a search for links at each position. What it finds is a *strategy*, which knows the empty cells that it relies on, so one that refutes a move also refutes every move outside those cells. That search isn't trusted either, as solve/strategy.stet only lets a strategy be built by sound rules.

## Limits and speed
`Analysis.of`, `Links.find`, `Solution.of` and `grade_moves` take an optional last argument, such as `Limits { threats: 32 }`. Lower limits are faster and may lose proofs.

| Limit | Default | Meaning |
|-|-|-|
| `firm_links`, `threats` | 8, 16 | How many of the smallest are kept for each pair of ends. Past that, a link is kept only if it avoids a cell that all the others need. |
| `branches` | 8 | The most threats in one parallel link. |
| `carrier` | 96 | The most empty cells in one link. |
| `total_links` | 1,000,000 | The search stops after about this many, counting one for each border. It limits memory, but not time. |
| `joins_at_shores` | false | Lets a shore be the middle of a series. It proves a little more, and takes about ten times as long. |
| `work` | 3,000,000,000 | How much each player's search may try, whether that's kept or not. Checking a link, for `Analysis.of`, `between` or `across`, may take as much again. A solve or a grading starts with `Analysis.of`, and all the positions that it then tries share one more `work`. Two billion is roughly a second. |

The threats that are left between the ends you ask about are always joined, so a returned connection can exceed `branches` and `carrier`. With over 1,024 empty cells, some share a bit of the masks, which may lose proofs too.

With the defaults, `Analysis.of` takes about this long for an average position of a whole Hex game:

| Board | Two cores | One core |
|-|-|-|
| 11 by 11 | 0.3 ms | 0.4 ms |
| 13 by 13 | 0.7 ms | 0.9 ms |
| 19 by 19 | 2 ms | 3 ms |

Stones that are scattered at random take up to ten times as long. Maps of 1,600 and 90,000 cells each took about 1 s, and the larger needed 560 MB. Making a board and checking a connection grow in step with the map: a chain of a million stones takes 2 s and 360 MB.

**On a clock, set `work`.** Time grows at most in step with it and the size of the map, whatever the other limits are. It's a count and not a timer, so the same position and limits give the same answer on any machine. When it runs out, the call returns what it has proved so far, and a higher `work` finds the rest. A finished game has its winner even with none.

Depending on the map, a second was 1 to 5 billion, and `Analysis.of` runs two searches. Hex games don't come near the default. Maps with very many ways across use it all, and so can high `threats` and `branches`: a row of 48 gaps, each three cells wide, then took 1 to 2 s, and 1,300 cells that all touch took 2 to 3 s.

On maps of 26 to 1,024 cells, `Analysis.of` searches for both players at once. The answers are the same on any number of cores. Over whole 19 by 19 games, a program peaks at about 24 MB, or at 13 MB with `STET_CORES=1`.

To time it yourself: `stet build bench/main.stet -o tmp/bench && tmp/bench`. bench/scattered.stet times random positions, under any limits, and bench/hard.stet times ones that use all their work.

## What's proved
These hold on every map and under any limits, `work` included. Unless a rule says otherwise, it's about what a call returns, and doesn't promise that the call ends or never panics. None says how long a call takes. The laws about whole games are in proved.stet.
- **A reported winner wins.** If they play each reply, and call `advance` on their other turns, they join their shores while the opponent still hasn't, whatever the opponent plays.
- **Every legal move that's left out of the defenses loses,** in the same way.
- **Following the replies preserves a connection, and completes it.** A firm one has an answer to every legal move and stays firm, whatever else its player does. Calling `advance` until it returns none comes to an end, with a chain of that player's stones between its ends. None of those calls panics, short of running out of stack. That alone isn't a win, since in a race the opponent may finish first.
- **The winner and the defenses follow exactly from `attack` and `threat`,** by the rule for races above.
- **In a race, a connection is never supplied more moves than were counted for it.**
- **Every supplied move is on an empty cell.** `answer`, `advance` and `play` place just the stones that they say, and a refused move changes nothing.
- **Links in series never share an empty cell,** anywhere inside a connection.
- **`join` refuses a pair just when a reason in its table applies,** and gives the first that does. It leaves both connections as they were.
- **Any other pair gives a firm connection between their other ends.** It has the same position, and just the cells of both carriers. The rules above for a connection cover it too, but nothing says that it wins a race.
- **Order and direction don't matter to a join.** Swapping the two, or turning one round, changes neither whether they're joined nor the carrier.
- **`stones_needed` is exactly the fewest stones that would join the shores,** so `has_joined` is exact too.
- **`Board.new` makes just the borders and shores that you give it,** and refuses them only if one is off the map.
- **Each player's search ends,** by returning or by a panic. That covers `Links.find`, `between`, `across` and both of the searches in `Analysis.of`, but doesn't say how soon they end.
- **A plan keeps its word.** One for a win joins its shores while the opponent still hasn't, and one for a draw never lets the opponent join, whatever they play. It accepts just the legal moves that come in turn before the end, supplies a legal move on each of its own turns, and a refused move changes nothing.
- **A solve's win or draw comes with those plans.** A solve gives a legal move unless the game is over or the board is full, and none if it is. If the player to move has a plan, that's the plan's first move.
- **A grade that isn't unknown is right.** A win or a loss has a strategy behind it that wins against every defense, and a draw has one for each player that never loses. Just the empty cells are graded.
- **A solve reports every win that the analysis does,** and a move that's left out of the defenses is graded as a loss.

**Checked on every call.** The proofs above rely on four checks. Each is proved to let nothing false through, and panics instead.
- links/ checks that the search, however it's trimmed, made no false link.
- game/peeling.stet checks, when a board is made and called flat, that the players can't both join their shores on it.
- solve/ checks that a strategy fits the position that it's offered for, and in a race, that the cells that it relies on keep the opponent behind.
- game/nearer.stet checks that the cell that it picks brings a player a stone nearer to joining. By that check, a plan for a draw never passes up a move that joins its shores, and in a lost position, the solve's move takes a cell that would have brought the winner nearer.

**Only tested:**
- That no check has to panic, and that the searches don't panic themselves. Every link that's kept is put through the check on generated maps, including ones whose cells share bits. `stet run slow/large_maps.stet` tries huge and crowded maps.
- What the search finds, so the proofs would still hold if it found nothing. It's compared link for link with two plain versions, one untrimmed and one that trims. It also finds finished chains, and the standard edge templates of Hex's second, third and fourth rows.
- That `Analysis.of`, which may stop early and use two cores, returns the same connections as `Links.find` where there's no race.
- That a win that the search finds is reported, which depends on the link that it chooses to return. That includes the win with two winning cells.
- That no more moves are counted than a connection may need, which is compared with playing out every defense.
- That `join` ends without a panic, that its carrier is listed in rising order, and that it takes two maps as the same however their borders were listed.
- That a long row of joins doesn't overflow the stack, and answers intrusions quickly, by test/long_row.stet. That finishing one by advances keeps in step with that, by test/finishing.stet, and that on a flat map each advance is the first empty cell on the route.
- That no run of joins makes a connection longer than its map accounts for. That's tried on drawn runs, and is what keeps `join`, `route` and `advance` quick.
- That making a board ends, that every flat map is called flat, and that `Board.hex` has the shape of Hex. `is_flat` is compared with a slow model that uses another method.
- That a solve or a grading ends, and settles a position when it has enough work, or with none if the game is finished or both players are cut off. The proofs would still hold if it knew no more than the analysis. Outcomes, moves and grades are compared with trying every move, and plans are played against every defense.
- That a plan for a draw takes the lowest of its winning cells, and a lost position's move is the lowest in the winner's way. Both are compared with trying each cell.
- That the move of an unknown solve is among the defenses, and that a grading leaves work for the easy moves.
- That `work` bounds the time, of a solve and a grading too, which test/work.sh measures on drawn maps and limits, and that on small maps more of it never loses a proof.
- How time and memory grow with the map, by test/growth.stet.
