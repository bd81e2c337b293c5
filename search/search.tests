import random
import ../analysis { Analysis }
import ../bench/games
import ../game/board { Board, Player, Shores }
import ../game/position { Position }
import ../links/connection { move_count }
import ../links/derivation
import ../test/samples { no_shores }
import ./plain/trimmed { PlainSearch, Recipe, Recipes }
import ./plain/untrimmed { PlainLink, plain_links }

const no_trimming = Limits { firm_links: 10_000, threats: 10_000, branches: 64 }

fn fast_links(graph: Graph, joins_at_shores: Bool) -> List<PlainLink> {
  var links = List<PlainLink>()
  search = Search<1>.run(graph, Limits { ..no_trimming, joins_at_shores })
  for ends, kept in search.links(graph) {
    for link in kept {
      cells = search.pairs.mask_of(link).without(search.hubs.bits_of(ends))
      carrier = Int(cells.words[0]) << graph.group_count
      links.push(PlainLink { start: ends.0, end: ends.1, carrier, is_firm: pairs.is_firm(link) })
    }
  }

  links.sorted()
}

test "with no trimming, the search finds just the links that the plain one does" (seed: u64) {
  var rng = random.new(seed)
  graph = Graph.new(samples.small_position(edit rng, 10), :black)
  joins_at_shores = each(true, false)
  expect fast_links(graph, joins_at_shores) == plain_links(graph, joins_at_shores)
}

const tight = Limits { firm_links: 1, threats: 2, carrier: 12 }

test "wider masks find the same links" (seed: u64) {
  var rng = random.new(seed)
  graph = Graph.new(samples.scattered(edit rng, Board.hex(9, 10), 70), :black)
  expected = Search<2>.run(graph, tight).lineage
  expect Search<3>.run(graph, tight).lineage == expected
  expect Search<4>.run(graph, tight).lineage == expected
  expect Search<5>.run(graph, tight).lineage == expected
  expect Search<6>.run(graph, tight).lineage == expected
  expect Search<16>.run(graph, tight).lineage == expected
}

// Puts every link that was kept through the check, and not just the best between the player's
// stones. Each has to pass once there are stones on its ends, and rely on just its mask's cells.
// Returns how many pairs have a firm link.
fn check_every_link<width>(position: Position, player: Player, limits: Limits) -> Size {
  graph = Graph.new(position, player)
  search = Search<width>.run(graph, limits)
  var spot_of = List.filled(graph.node_count(), Size(0))
  for spot in 0..position.board.spot_count() {
    if graph.node_at(spot) is some(node) { spot_of[node] = spot }
  }

  var findings = Findings { lineage: search.lineage, best: Map(), allowance: limits.work }
  var firm_count: Size = 0
  for ends, kept in search.links(graph) {
    (start, end) = (spot_of[ends.0], spot_of[ends.1])
    var filled = copy position
    for spot in [start, end] {
      if filled.is_free(spot) { filled.place(player, spot) }
    }

    for link in kept {
      findings.best[ends] = search.origin_of(link)
      var anchored = copy graph
      steps = findings.steps(edit anchored, start, end).found else panic("the pair has a link")
      checked = derivation.check(steps, filled, player, (start, end))
      expect checked?.is_firm() == is_firm(link)

      var mask = search.hubs.bits_of(ends)
      for cell in checked?.carrier() else [] {
        mask = mask.union(search.hubs.bit(graph.node_at(cell) else panic("it's empty")))
      }

      expect mask == search.pairs.mask_of(link)
    }

    // A caller is given one of the firm links that were just checked.
    smallest = kept.first_where(is_firm) else continue
    expect best_link(search.pairs, kept, edit findings.lineage) == search.origin_of(smallest)
    firm_count += 1
  }

  firm_count
}

fn varied_position(edit rng: random.Rng) -> Position {
  match rng.below(4) {
    0 => samples.small_position(edit rng, 10)
    1 => samples.scattered(edit rng, samples.grid(5, has_diagonals: true), 12)
    2 => samples.scattered(edit rng, samples.random_board(edit rng, 20), 14)
    else => samples.scattered(edit rng, Board.hex(6, 6), 24)
  }
}

fn varied_limits(edit rng: random.Rng) -> Limits {
  Limits {
    firm_links: rng.between(1, 12),
    threats: rng.between(1, 40),
    branches: rng.between(2, 8),
    carrier: rng.below(30),
    total_links: rng.below(3000),
    joins_at_shores: rng.chance(0.5),
  }
}

test "under any limits, every link that's kept passes the check" (seed: u64) {
  var rng = random.new(seed)
  position = varied_position(edit rng)
  _ = check_every_link<1>(position, Player.all[rng.below(2)], varied_limits(edit rng))
}

test "where many cells share a few bits, the links are the plain search's, all true" (seed: u64) {
  var rng = random.new(seed)
  (small, bit_count) = (varied_position(edit rng), rng.between(2, 16))
  position = samples.spread_out(edit rng, small, period: 64, bit_count: bit_count)
  limits = varied_limits(edit rng)
  _ = check_every_link<1>(position, :black, limits)
  expect keeps_the_plain_links<1>(position, :black, limits)
}

// These search with 64 bits for more than 64 cells.
test "cells that share a bit never make a false link" {
  var rng = random.new(each(1, 2, 3))
  position = samples.scattered(edit rng, Board.hex(4, each(64, 70)), 240)
  expect check_every_link<1>(position, :black, tight) > 1000
}

test "cells that share a bit and touch never make a false link" {
  // With no stones, each cell has the same bit as the one below it.
  expect check_every_link<1>(Position.new(Board.hex(4, 64)), :black, tight) > 500

  // Cell 0 only touches cell 64, which has four ways to cell 5. One stone on 64 cuts them all.
  borders: List<(Int, Int)> = [
    (0, 64),
    (64, 1),
    (64, 2),
    (64, 3),
    (64, 4),
    (1, 5),
    (2, 5),
    (3, 5),
    (4, 5),
  ]
  position = Position.new(Board.new(65, borders, no_shores, no_shores))
  expect check_every_link<1>(position, :black, no_trimming) > 8
}

fn Search.links<width>(self, graph: Graph) -> Map<(Node, Node), List<Series>> {
  var found = Map<(Node, Node), List<Series>>()
  @pairs.index.each_below(graph.node_count(), (ends, pair) => {
    // A pair may have a number but no links, if the search filled up in the middle of a batch.
    if not @pairs.links_of(pair).is_empty() { found[ends] = @pairs.links_of(pair) }
  })

  found
}

fn Search.origin_of<width>(self, link: Series) -> Origin {
  if is_firm(link) { @lineage.origins[link.first / 2] } else { :series(link) }
}

fn series_recipe(firm: [Recipe], link: Series) -> Recipe {
  trimmed.series(firm[link.first / 2], firm[link.second / 2])
}

fn bundle_recipe(made: Lineage, firm: [Recipe], id: u32) -> Recipe {
  last = series_recipe(firm, made.bundles[id].threat)
  earlier = made.bundles[id].earlier else return last
  trimmed.parallel(bundle_recipe(made, firm, earlier), last)
}

fn Search.recipes<width>(self, graph: Graph) -> Map<(Node, Node), Recipes> {
  var known = List<Recipe>(), found = Map<(Node, Node), Recipes>()
  for at, origin in @lineage.origins {
    known.push(match origin {
      :touch => trimmed.touch(@lineage.far_ends[2 * at], @lineage.far_ends[2 * at + 1])
      :series(link) => series_recipe(known, link)
      :parallel(bundle) => bundle_recipe(@lineage, known, bundle)
    })
  }

  for ends, kept in @links(graph) {
    firm = kept.filter(pairs.is_firm).map(link => known[link.first / 2])
    threats = kept.filter(link => not pairs.is_firm(link)).map(link => series_recipe(known, link))
    found[ends] = Recipes { firm, threats }
  }

  found
}

fn keeps_the_plain_links<width>(position: Position, player: Player, limits: Limits) -> Bool {
  graph = Graph.new(position, player)
  Search<width>.run(graph, limits).recipes(graph) == PlainSearch<width>.run(graph, limits).recipes()
}

test "the search keeps the plain trimmed search's links under any limits" (seed: u64) {
  var rng = random.new(seed)
  position = varied_position(edit rng)
  expect keeps_the_plain_links<1>(position, :black, varied_limits(edit rng))
}

test "the search keeps the plain trimmed search's links in real games, with the default limits" {
  set_time_limit(120s)
  var rng = random.new(each(1, 2)), position = Position.new(Board.hex(11, 11))
  for turn, move in games.play(edit rng, position.board) {
    player = Player.all[turn % 2]
    position.place(player, move)
    if turn % 9 == 8 { expect keeps_the_plain_links<2>(position, player, Limits {}) }
  }
}

test "the search keeps the plain trimmed search's links where cells share a bit" {
  var rng = random.new(each(1, 2))
  position = samples.scattered(edit rng, Board.hex(4, 40), 130)
  expect keeps_the_plain_links<1>(position, :black, Limits { carrier: 10 })
}

test "the search keeps the plain trimmed search's links where pairs are beyond the index's table" {
  var rng = random.new(1)
  position = samples.scattered(edit rng, Board.hex(3, 400), 1100)
  expect Graph.new(position, :black).node_count() > 1024
  expect keeps_the_plain_links<1>(position, :black, Limits { carrier: 4 })
}

test "the search keeps the plain trimmed search's links wherever total_links stops it" {
  position = samples.with_stones(Board.hex(4, 4), [5], [10])
  expect keeps_the_plain_links<1>(position, :black, Limits { total_links: each(30..330) })
}

test "the search keeps the plain trimmed search's links where a pair has long lists" {
  position = samples.with_stones(samples.grid(4, has_diagonals: true), [], [])
  expect keeps_the_plain_links<1>(position, :black, Limits {
    firm_links: 20,
    threats: 70,
    carrier: 8,
  })
}

fn begins_with(all: [Recipe], first: [Recipe]) -> Bool { all.first_items(first.size) == first }

test "a search that runs out of work has the plain search's first links, all true" (seed: u64) {
  var rng = random.new(seed)
  position = varied_position(edit rng)
  graph = Graph.new(position, :black)
  limits = Limits { ..varied_limits(edit rng), total_links: 1_000_000 }
  all = PlainSearch<1>.run(graph, limits).recipes()
  for bits in 8..22 by 2 {
    cut_short = Limits { ..limits, work: rng.below(1 << bits) }
    _ = check_every_link<1>(position, :black, cut_short)
    for ends, kept in Search<1>.run(graph, cut_short).recipes(graph) {
      expected = all.get(ends) else panic("the plain search links them too")
      expect begins_with(expected.firm, kept.firm) and begins_with(expected.threats, kept.threats)
    }
  }
}

// In a race a small link counts, which needn't be the one that's hardest to cut. No link takes more
// moves than it has cells.
test "every link across that's in time is counted, for the winner and the defenses" (seed: u64) {
  var rng = random.new(seed)
  (position, limits) = (varied_position(edit rng), varied_limits(edit rng))
  if Player.all.any(player => position.has_joined(player)) { return }
  for player in Player.all {
    graph = Graph.new(position, player)
    search = Search<1>.run(graph, limits)
    across = search.links(graph).get((0, 1)) else continue
    leading = Analysis.of(position, player, limits)
    following = Analysis.of(position, player.opponent(), limits)
    opponent_needs = position.stones_needed(player.opponent()) else Int.max_value()
    for link in across {
      size = search.pairs.mask_of(link).count()
      if position.board.is_flat or size <= opponent_needs { expect leading.winner == player }
      if position.board.is_flat or size < opponent_needs {
        expect following.defenses.size <= size
        if is_firm(link) { expect following.winner == player }
      }
    }
  }
}

test "the search counts as many moves in each link as the check does" (seed: u64) {
  var rng = random.new(seed)
  graph = Graph.new(varied_position(edit rng), :black)
  search = Search<1>.run(graph, varied_limits(edit rng))
  across = search.links(graph).get((0, 1)) else return
  if graph.shore_count() == 1 { return }
  (start, end) = graph.position.board.shores(:black)
  for link in across {
    origin = search.origin_of(link)
    findings = Findings {
      lineage: search.lineage,
      best: Map.of_pairs([((Node(0), Node(1)), origin)]),
      allowance: Limits {}.work,
    }

    var anchored = copy graph
    steps = findings.steps(edit anchored, start, end).found else panic("the pair has a link")
    checked = derivation.check(steps, graph.position, :black, (start, end)) else panic("it's true")
    expect links_in_time([link], search.lineage, move_count(checked)) == [link]
    expect links_in_time([link], search.lineage, move_count(checked) - 1) == []
  }
}
