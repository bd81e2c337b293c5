# uncut
This package proves wins in Hex, and in other games where two players place stones on a map and each tries to join their own two shores first. Give it a position, and it tells you who is sure to win, which moves could still save the other player, and how to answer each attack. It can also solve a small position, grade its moves, and play the result out.

## A first program
Add the package to your project with `stet add DIR games/uncut`, where DIR is this folder. Then put this in src/main.stet, and run it with `stet run`.

```stet
import games/uncut { Analysis, Board, Position }

fn main() {
  var position = Position.new(Board.hex(5, 5))  // A cell's number is row * 5 + column.
  position.place(:black, 12)

  analysis = Analysis.of(position, to_move: :white)
  winner = analysis.winner else return  // None means that no win was proved.
  Console.print("{winner} wins")

  // The threat is the connection of the player who isn't to move.
  var connection = analysis.threat else panic("a win comes with its connection")
  for intrusion in [7, 16] {
    // If White's move needs no reply, Black builds the chain instead.
    move = connection.answer(intrusion) else connection.advance()
    if move is some(cell) { Console.print("white plays {intrusion}, and black answers {cell}") }
  }
}
```

It prints:

```text
black wins
white plays 7, and black answers 8
white plays 16, and black answers 18
```

To see a whole win drawn on the board, run `stet run demo/main.stet` in this folder.

## Terms
- A *map* is a set of numbered cells, and a *border* is a pair of cells that touch. A *shore* is a list of cells, and each player has two.
- A *connection*, or *link*, is a proven way for a player to join two of their stones or shores, which are its *ends*. The simplest is a *bridge*: two stones with two empty cells between them, either of which joins them.
- A connection's *carrier* is the set of empty cells that it relies on. An opponent's move there is an *intrusion*.
- A connection is *firm* if it has a reply to every intrusion, so that it holds even if the opponent moves first. Any other has *weak* cells, where it has no reply until its player has moved.
- Two links that meet end to end, and whose carriers don't overlap, make a longer one *in series*. If they meet at an empty cell, the result needs one more move, and is a *threat*. Threats with the same ends, and no cell common to them all, make a firm link *in parallel*.
- A map is *flat* if it can be drawn with no borders crossing, and with the players' shores alternating around it. Hex is flat, and `board.is_flat` tells you about other maps. On a flat map, one player's chain always blocks the other's. On any other the game is a *race*, which the first to join wins.

## Analyzing a position
| Call | What it does |
|-|-|
| `Board.hex(rows, columns)` | Makes a Hex board. Black joins top to bottom, and White left to right. |
| `Board.new(cell_count, borders, black, white)` | Makes any map, from its borders and each player's `Shores { first, second }`. It refuses a cell that's off the map. |
| `Position.new(board)`, `place(player, cell)` | Sets up stones, in any order. |
| `position.stones_needed(player)` | Gives the fewest stones that would join that player's shores. |
| `Analysis.of(position, to_move)` | Gives the `winner`, if one is proved, and the `defenses`, which are the moves that aren't proved to lose. `attack` is the connection of the player to move, and `threat` is their opponent's. |
| `Links.find(position, player)` | Searches for one player. `across()` then gives the connection between their shores, and `between(a, b)` one between two of their stones, or shores from `board.shores(player)`. |

A missing proof says nothing about who wins, and a listed defense may still lose.

A `Connection` has its own copy of the position, so tell it of every move.

| Call | What it does |
|-|-|
| `answer(cell)` | Places the opponent's stone, and plays and returns the reply. None means that no reply is needed. |
| `advance()` | Plays and returns a move that makes it firm or builds its chain. None means that it's complete. When the winner is to move, this is the winning move. |
| `play(cell)` | Places a stone of your own choosing. |
| `carrier()`, `is_firm()`, `weak_cells()` | Describe it in the terms above. |
| `route()` | Lists one chain that it could become, from end to end. |
| `join(other)` | Returns one firm connection made of two that meet end to end. |

**In a race,** you must call `advance()` whenever no reply is needed, and even a firm connection may be too slow. A connection's *moves* are the most stones that its player may need to finish it. A bridge counts as one, links in series add up, and links in parallel count as the slowest of them. To keep to that count, `advance` and `answer` give up branches as they go. A connection only counts as a win, or narrows the defenses, if its player could make all of its moves before the opponent could place `stones_needed(opponent)` stones. So the analysis prefers one that's quick enough to one that's harder to cut.

Unless a limit gets in the way, a player with two winning cells is always the winner if the opponent is to move and can't join in one. Longer races may be missed, since the rule supposes that the opponent is never blocked, and the search stops at the smallest firm link across, which needn't be the quickest.

## Joining connections
`first.join(second)` takes two firm connections of the same player that have exactly one end in common, which may be a stone or a shore. Each may run either way round. They may come from different searches, or have followed moves since, so long as they now have the same map and stones.

The result runs from the first one's other end to the second one's, and its carrier is the cells of both. It can be joined again, so joins reach further than the search does. A join does no search and takes no limits, and its time grows in step with the map. Now and then it cuts the loops out of the parts that have no empty cell left, which may change the route, but not the carrier or the replies.

A pair that can't be joined fails with a `CannotJoin`, which can be printed. It's the first of these that applies:

| Reason | Meaning |
|-|-|
| `:different_positions` | They have different maps or stones. |
| `:different_players` | One is Black's, and the other White's. |
| `:wrong_ends` | They have no end in common, or two. |
| `:not_firm` | One of them has a weak cell. |
| `:overlap(cell)` | That cell is in both carriers, so one intrusion could need two replies. |

## Solving and grading
Where the analysis can't name a winner, a solve goes on to try moves. With enough `work`, it settles any position, whatever the other limits are.

```stet
import games/uncut { Board, Position, Solution }

fn main() {
  solution = Solution.of(Position.new(Board.hex(6, 6)), to_move: :black)
  Console.print("{solution.outcome}")

  var plan = solution.plan(:black) else return, moves = List<Int>()
  while not plan.is_over() {
    if plan.to_move == :black {
      moves.push(plan.play())
    } else {
      plan.tell(plan.position.free_cells()[0])  // White may play anywhere.
    }
  }

  Console.print("black plays {moves}")
}
```

It prints:

```text
win(black)
black plays [20, 9, 4, 15, 26, 27, 33]
```

| Call | What it does |
|-|-|
| `Solution.of(position, to_move)` | Gives the `outcome`, which is `:win(player)`, `:draw` if neither can force a win, or `:unknown` if the work ran out. |
| `solution.move` | Is the move for the player to move, unless the game is over or the board is full. It keeps their win or draw, and if the outcome is unknown, it wasn't proved to lose. If they lose, it's the lowest empty cell on which a stone of the winner's would lower `stones_needed(winner)`. |
| `solution.plan(player)` | Gives a `Plan` to the winner, or to each player in a draw. It has its own `position` and `to_move`. A plan for a draw plays the lowest cell that joins its shores at once, if there is one, but doesn't look for a longer win. |
| `tell(cell)`, `play()` | Tell a plan of the opponent's move, and play and return its own. |
| `is_over()` | Says whether someone has joined, or the board is full. |
| `grade_moves(position, to_move)` | Lists each empty `cell`, in rising order, with its `grade` for the player to move: `:win`, `:draw`, `:loss` or `:unknown`. A finished game has none. It shares its work evenly among the moves that are still unknown. |

A plan refuses a move that's taken or off the map with `IllegalMove`, and one that's out of turn or after the end with `WrongTime`. It needs no limit on work, though once in a game it may repeat a search that the solve has already made.

The default work solves an empty 6 by 6 Hex board, and grades every opening of 5 by 5. Solving 7 by 7 takes a `work` of 5 billion, grading 6 by 6 takes 50 billion, and the empty 8 by 8 board is out of reach. Every position that's tried is kept, so memory grows by 2 to 8 MB a second.

## Limits
`Analysis.of`, `Links.find`, `Solution.of` and `grade_moves` take an optional last argument, such as `Limits { threats: 32 }`. Lower limits are faster, and may lose proofs.

| Limit | Default | Meaning |
|-|-|-|
| `firm_links`, `threats` | 8, 16 | This many of the smallest are kept for each pair of ends. Past that, a link is kept only if it avoids a cell that all the others need. |
| `branches` | 8 | A parallel link has at most this many threats. |
| `carrier` | 96 | A link has at most this many empty cells. The threats between the ends that you ask about are always joined, so a returned connection can exceed this and `branches`. |
| `total_links` | 1,000,000 | The search stops after about this many links, counting one for each border. It limits memory, but not time. |
| `joins_at_shores` | false | A shore may be the middle of a series. That proves a little more, and takes about ten times as long. |
| `work` | 3,000,000,000 | Each player's search may try this much, and checking a link that it found may take as much again. A solve or a grading starts with `Analysis.of`, and all the positions that it then tries share one more `work`. |

**On a clock, set `work`.** Two billion is roughly a second, and time grows at most in step with it and the size of the map. It's a count and not a timer, so the same position and limits give the same answer on any machine and any number of cores. When it runs out, the call returns what it has proved so far. A finished game has its winner even with no work.

An analysis of a real Hex game needs far less than the default. It takes about 0.3 ms on 11 by 11, and 2 ms on 19 by 19, using two cores if it has them. A map of 90,000 cells can take a second and 560 MB. To time your machine, run `stet build bench/main.stet -o tmp/bench && tmp/bench`.

**Proofs can be lost in ways that you might not expect,** though none of these gives a wrong answer.
- More `work` can lose a grade, so a move that was graded with less may come back unknown.
- A grading can leave every move unknown where a solve with the same limits wins.
- A group of stones that's chained to a shore counts as that shore, so it's the middle of a series only with `joins_at_shores`. You can still `join` two connections there.
- More of a player's own stones can lose a proof to the limits, since they make more links.
- On a map with more borders than `total_links`, the analysis can miss a win in one move.
- The search keeps carriers in masks of 1,024 bits. With more empty cells than that, some share a bit, so even two winning cells may not be reported as a win.

## What's proved
These hold on every map and under any limits. Unless a rule says otherwise, it's about what a call returns, and doesn't promise that the call ends or never panics. None says how long a call takes. The laws about whole games are in proved.stet.
- **A reported winner wins.** If they play each reply, and call `advance` on their other turns, they join their shores while the opponent still hasn't, whatever the opponent plays. Every legal move that's left out of the defenses loses in the same way.
- **Following the replies preserves a connection, and completes it.** A firm one has an answer to every legal move and stays firm, whatever else its player does. Calling `advance` until it returns none comes to an end, with a chain of that player's stones between its ends. None of those calls panics, short of running out of stack. That alone isn't a win, since in a race the opponent may finish first.
- **The winner and the defenses follow exactly from `attack` and `threat`,** by the rule for races above. In a race, a connection never supplies more moves than were counted for it.
- **Every supplied move is on an empty cell.** `answer`, `advance` and `play` place just the stones that they say, and a refused move changes nothing.
- **Links in series never share an empty cell,** anywhere inside a connection.
- **`join` refuses a pair just when a reason in its table applies,** and gives the first that does. It leaves both connections as they were. Any other pair gives a firm connection between their other ends, with just the cells of both carriers, though it may lose a race. Swapping the two, or turning one round, changes neither whether they're joined nor the carrier.
- **`stones_needed` and `has_joined` are exact.**
- **`Board.new` makes just the borders and shores that you give it,** and refuses them only if one is off the map.
- **Each player's search ends,** by returning or by a panic. That covers `Links.find`, `between`, `across` and both of the searches in `Analysis.of`.
- **A plan keeps its word.** One for a win joins its shores while the opponent still hasn't, and one for a draw never lets the opponent join, whatever they play. It accepts just the legal moves that come in turn before the end, supplies a legal move on each of its own turns, and a refused move changes nothing.
- **A solve's win or draw comes with those plans.** It gives a legal move just when the game isn't over and the board isn't full. If the player to move has a plan, that's the plan's first move.
- **A grade that isn't unknown is right,** and just the empty cells are graded.
- **A solve reports every win that the analysis does,** and a move that's left out of the defenses is graded as a loss.

## What's checked on every call
The searches aren't trusted, so the proofs above rely on four checks. Each is proved to let nothing false through, and panics instead.
- Each link that search/ finds is rebuilt by links/, a border at a time, before it's returned.
- When a board is called flat, game/peeling.stet checks that the players can't both join their shores on it.
- solve/ checks that each strategy fits the position that it's offered for, and in a race, that it keeps the opponent behind.
- game/nearer.stet checks that the cell that it picks brings a player a stone nearer to joining. By that check, a plan for a draw never passes up a move that joins its shores, and a loser's move is in the winner's way.

## What's only tested
- No check has to panic, and the searches don't panic themselves. Every link that's kept is put through the check on generated maps, and `stet run slow/large_maps.stet` tries huge and crowded ones.
- The search finds the links that it should. The proofs would still hold if it found nothing, so it's compared link for link with the two plain searches in search/plain/. It also finds finished chains, and Hex's standard edge templates.
- A win that the search finds is reported, including the win with two winning cells. Where there's no race, `Analysis.of` returns the same connections as `Links.find`.
- No more moves are counted for a connection than it may need. On a flat map, a firm connection advances to the first empty cell on its route.
- `join` ends without a panic, lists its carrier in rising order, and takes two maps as the same however their borders were listed. No run of joins makes a connection longer than its map accounts for, and a row of thousands of joins is quick to answer and to finish.
- Making a board ends, every flat map is called flat, and `Board.hex` has the shape of Hex.
- A solve or a grading ends, and settles a position when it has enough work. It needs none if the game is finished or both players are cut off. The proofs would still hold if it knew no more than the analysis, so its answers are compared with trying every move.
- A plan for a draw takes the lowest of its winning cells, and a loser's move is the lowest in the winner's way. The move of an unknown solve is among the defenses, and a grading leaves work for the easy moves.
- `work` bounds the time of every search, solve and grading, and time and memory grow in step with the map.
- More `work` never loses a proof of the analysis. That's tested only for the analysis, on small maps, and isn't true of a grading.

To run all the proofs and tests, use `stet prove --thorough` and `stet test --thorough --scripts`.
