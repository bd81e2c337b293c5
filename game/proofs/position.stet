// Why `stones_needed` is exact, and how moves and flat maps bear on it.
part of position

// The stones that each spot was found to need, by a search outward from the player's first shore.
type Needs = SpecMap<Int, Int>

pub spec fn Position.is_open(self, player: Player, spot: Int) -> Bool {
  @owner(spot) == player or @is_free(spot)
}

// The search has found the neighbor, which costs one more stone at most, and none if it's not
// empty.
spec fn Position.has_tried(self, player: Player, needs: Needs, needed: Int, next: Spot) -> Bool {
  if @is_open(player, next) {
    needs.get(next) is some(more) and more <= needed + Int(@is_free(next))
  }
}

spec fn Position.has_left(self, player: Player, needs: Needs, spot: Spot, needed: Int) -> Bool {
  every next: Spot {
    if @board.touches(spot, next) { @has_tried(player, needs, needed, next) }
  }
}

// The search has gone on from every spot that needs fewer stones than this, and hasn't got across.
spec fn Position.is_searched_below(self, player: Player, needs: Needs, limit: Int) -> Bool {
  (first, second) = @board.shores(player)
  needs.get(first) == 0 and every spot: Spot {
    if needs.get(spot) is some(needed) and needed < limit {
      spot != second and @has_left(player, needs, spot, needed)
    }
  }
}

// The spots that wait are in order, and each needs `least` stones or one more.
spec fn Position.is_searching(
  self,
  player: Player,
  needs: Needs,
  is_reached: [Bool],
  waiting: [(Spot, Size)],
  least: Int,
) -> Bool {
  is_reached.size == @board.spot_count()
    and needs.get(@board.shores(player).0) == 0
    and (every spot: Spot {
      needs.has(spot) == (spot < is_reached.size and is_reached[spot] and @is_open(player, spot))
    })
    and (every spot: Spot {
      if needs.get(spot) is some(needed) { needed <= least + Int(@is_free(spot)) }
    })
    and (every item in waiting {
      needs.get(item.0) == item.1 and least <= item.1 and @can_reach(player, item.0, item.1)
    })
    and every j in 0..waiting.size {
      every i in 0..j { waiting[i].1 <= waiting[j].1 }
    }
}

// The search has gone on from each spot that it has found, unless that's waiting or is `current`.
spec fn Position.is_waiting_or_left(
  self,
  player: Player,
  needs: Needs,
  waiting: [(Spot, Size)],
  current: Int,
) -> Bool {
  every spot: Spot {
    if needs.get(spot) is some(needed) and spot != current {
      (any item in waiting { item.0 == spot })
        or (spot != @board.shores(player).1 and @has_left(player, needs, spot, needed))
    }
  }
}

proof fn starts_at_shore(position: Position, player: Player) {
  claim position.can_reach(player, position.board.shores(player).0, 0)

  first = position.board.shores(player).0
  prove is_way(position, player, Way { spots: [first], stones: [] }, first)
}

proof fn goes_on(position: Position, player: Player, spot: Spot, needed: Int, next: Spot) {
  require position.can_reach(player, spot, needed), position.board.touches(spot, next)
  claim if position.owner(next) == player { position.can_reach(player, next, needed) }
  claim if position.is_free(next) { position.can_reach(player, next, needed + 1) }

  prove every way: Way {
    if is_way(position, player, way, spot) and way.stones.size <= needed {
      position.is_open(player, next) == false
        or position.can_reach(player, next, needed + Int(position.is_free(next)))
    }
  } by {
    stones = if position.is_free(next) { way.stones + [next] } else { way.stones }
    prove if position.is_open(player, next) {
      is_way(position, player, Way { spots: way.spots + [next], stones }, next)
    }
  }
}

// A way across has to place a stone at each distance from the shore, up to the limit.
proof fn none_is_shorter(position: Position, player: Player, needs: Needs, limit: Int) {
  require position.is_searched_below(player, needs, limit)
  claim not position.can_join(player, limit - 1)

  prove every way: Way {
    if is_way(position, player, way, position.board.shores(player).1) and limit > 0 {
      way.stones.size >= limit
    }
  } by {
    distances = way.stones.map(stone => needs.get(stone) else 0)
    prove every distance in 1..limit + 1 { distances.has(distance) } by {
      has_stone_at(position, player, needs, limit, way, distance)
    }

    has_room_for_each(distances, limit)
  }
}

proof fn has_room_for_each(numbers: [Int], limit: Int) {
  require every number in 1..limit + 1 { numbers.has(number) }
  claim numbers.size >= limit

  if limit > 0 {
    pigeonhole(range_list(1, limit + 1), number => number, numbers)
  }
}

proof fn has_stone_at(
  position: Position,
  player: Player,
  needs: Needs,
  limit: Int,
  way: Way,
  distance: Int,
) {
  require position.is_searched_below(player, needs, limit), 1 <= distance <= limit
  require is_way(position, player, way, position.board.shores(player).1)
  claim any stone in way.stones { needs.get(stone) == distance }

  if way.spots.find_where(spot => (needs.get(spot) else distance) >= distance) is some(at) {
    prove at > 0 and position.board.touches(way.spots[at - 1], way.spots[at])
  }
}

// On a flat map, a player who has joined their shores has cut the other off.
pub proof fn only_one_joins(position: Position, player: Player, count: Int) {
  claim if position.board.is_flat and position.can_join(player, count) {
    not position.can_join(player.opponent(), 0)
  }

  prove every own: Way {
    every other: Way {
      if position.board.is_flat
          and is_way(position, player, own, position.board.shores(player).1)
          and is_way(
            position,
            player.opponent(),
            other,
            position.board.shores(player.opponent()).1,
          ) {
        other.stones.size > 0
      }
    }
  } by {
    (black, white) = if player == :black { (own, other) } else { (other, own) }
    paths_meet(position.board, black.spots, white.spots)
  }
}

// A move brings its player at most one stone nearer. It doesn't help the other.
pub proof fn one_move(before: Position, after: Position, player: Player, cell: Int) {
  require identical(before.board, after.board), before.is_free(cell), after.owner(cell) == player
  require every spot: Int { spot == cell or after.owner(spot) == before.owner(spot) }
  claim every count: Int {
    if after.can_join(player, count) { before.can_join(player, count + 1) }
  }

  claim every count: Int {
    if after.can_join(player.opponent(), count) { before.can_join(player.opponent(), count) }
  }

  prove every way: Way {
    end = after.board.shores(player).1
    if is_way(after, player, way, end) {
      is_way(before, player, Way { ..way, stones: way.stones + [cell] }, end)
    }
  }
}

pub proof fn same_stones(one: Position, other: Position) {
  claim if identical(one.board, other.board)
      and every spot: Int { one.owner(spot) == other.owner(spot) } {
    identical(one, other)
  }
}

// A player is no worse off with more stones, or with fewer of their opponent's in the way.
pub proof fn no_worse(one: Position, other: Position, player: Player, count: Int) {
  require identical(one.board, other.board)
  require every spot: Int {
    if one.owner(spot) == player { other.owner(spot) == player }
  }

  claim if one.can_join(player, 0) { other.can_join(player, 0) }
  claim if one.can_join(player, count) and other.leaves_open(one, player) {
    other.can_join(player, if other.has_no_room() { 0 } else { count })
  }

  end = one.board.shores(player).1
  prove every way: Way {
    if is_way(one, player, way, end) and (way.stones.size == 0 or other.leaves_open(one, player)) {
      is_way(other, player, way, end)
        and if other.has_no_room() { is_way(other, player, Way { ..way, stones: [] }, end) }
    }
  }
}

// The player's opponent has none of the cells that are empty in the other position.
pub spec fn Position.leaves_open(self, other: Position, player: Player) -> Bool {
  every cell: Int {
    if other.is_free(cell) { @is_open(player, cell) }
  }
}
