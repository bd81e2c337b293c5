import random
import ../test/samples { Layout }
import ./board { Board, Shores }
import ./by_paths

test "Hex boards and plain grids are flat" {
  expect Board.hex(each(1, 2, 3, 11), each(1, 2, 7, 19)).is_flat
  expect samples.grid(6, has_diagonals: false).is_flat
}

test "a grid with diagonals isn't flat" {
  expect not samples.grid(each(2, 5), has_diagonals: true).is_flat
}

// Returns a 5 by 5 Hex board with its cells renumbered, some borders left out, and others added.
fn altered_hex(edit rng: random.Rng, kept_share: F64, tunnels: [(Int, Int)]) -> Board {
  var names: List<Int> = List.filled_by(25, cell => cell)
  rng.shuffle(edit names)
  hex = Layout.of(Board.hex(5, 5))
  borders = tunnels + hex.borders.filter(_ => rng.chance(kept_share))
  white = Shores { first: hex.white.second, second: hex.white.first }
  altered = Layout { ..hex, borders, white }.renumbered(cell => names[cell])
  Board.new(25, altered.borders, altered.black, altered.white)
}

test "a flat map stays flat when it's renumbered and loses borders" (seed: u64) {
  var rng = random.new(seed)
  expect altered_hex(edit rng, 0.7, []).is_flat
}

test "a Hex board with one tunnel isn't flat" (seed: u64) {
  var rng = random.new(seed)
  expect not altered_hex(edit rng, 1.0, [(11, 13)]).is_flat
}

test "both players can never join on a map that's called flat" (seed: u64) {
  var rng = random.new(seed)
  cells = [0, 1, 2, 3, 4, 5, 6]
  for _ in 0..5 {
    board = samples.random_board(edit rng, cells.size)
    if not board.is_flat { continue }
    for coloring in 0..1 << cells.size {
      black = cells.filter(cell => (coloring >> cell) & 1 == 1)
      full = samples.with_stones(board, black, cells.filter(cell => not black.has(cell)))
      expect not (full.has_joined(:black) and full.has_joined(:white))
    }
  }
}

// Grows a map inside the ring of shores, by putting each new cell in a face and joining it to some
// of that face's corners. Some borders are lost, which leaves holes, dead ends and islands.
fn grown_map(
  edit rng: random.Rng,
  cell_count: Size,
  kept_share: F64,
  tunnels: [(Int, Int)] = [],
) -> Board {
  var faces: List<List<Int>> = [List.filled_by(4, side => cell_count + side)]
  var borders = copy tunnels, sides = List.filled(4, List<Int>())
  for cell in 0..cell_count {
    face = faces.swap_remove(rng.below(faces.size))
    corners =
      rng.sample(List<Int>.filled_by(face.size, at => at), rng.between(2, face.size)).sorted()
    around = face + face
    for at, corner in corners {
      next = corners.get(at + 1) else (corners[0] + face.size)
      faces.push(around[corner..next + 1] + [cell])
      if not rng.chance(kept_share) { continue }
      spot = face[corner]
      if spot < cell_count {
        borders.push((cell, spot))
      } else {
        sides[spot - cell_count].push(cell)
      }
    }
  }

  black = Shores { first: sides[0], second: sides[2] }
  Board.new(cell_count, borders, black, Shores { first: sides[1], second: sides[3] })
}

test "a map that was drawn with no borders crossing is flat" (seed: u64) {
  var rng = random.new(seed)
  for kept_share in [1.0, 0.8, 0.5] {
    cell_count = rng.below(60)
    expect grown_map(edit rng, cell_count, kept_share).is_flat
  }
}

test "a map is flat just if the slow model can draw it" (seed: u64) {
  var rng = random.new(seed)
  for kept_share in [0.9, 0.6, 0.4] {
    count = rng.between(1, 40)
    tunnels = List.filled_by(rng.between(1, 3), _ => (rng.below(count), rng.below(count)))
    grown = grown_map(edit rng, count, kept_share, tunnels)
    for board in [grown, samples.random_board(edit rng, count)] {
      neighbors_of = List.filled_by(board.spot_count(), spot => copy board.neighbors(spot))
      ring = List<Size>.filled_by(4, side => count + side)
      expect board.is_flat == by_paths.can_draw(neighbors_of, ring)
    }
  }
}

test "a tangle that hangs from one cell or from none doesn't count, but one between two does" {
  ties = [4, 5].first_items(each(0, 1, 2))
  hex = Layout.of(Board.hex(3, 3))
  var borders = copy hex.borders

  // Cells 9 to 13 all touch each other, and each of the ties.
  for a in 9..14 {
    for b in 9..a { borders.push((a, b)) }
    for tie in ties { borders.push((a, tie)) }
  }

  expect Board.new(14, borders, hex.black, hex.white).is_flat == (ties.size < 2)
}
