// Times what a Hex program asks for: an analysis after every move of whole games, with each game's
// first proven win played out. The digest covers every answer, so a change in speed must keep it.
// Usage: bench [ROUNDS]
import random
import uncut { Analysis, Board, Cell, Connection, Player, Position }
import ./games

data Load { side: Size, games: Size, moves: Size }

const loads = [
  Load { side: 11, games: 60, moves: 50 },
  Load { side: 13, games: 15, moves: 70 },
  Load { side: 19, games: 2, moves: 150 },
]

fn main() -> u8 {
  rounds = rounds_from_arguments() else {
    Log.line("usage: bench [ROUNDS]")
    return 2
  }

  for load in loads { measure(load, rounds) }
  0
}

fn rounds_from_arguments() -> Size? {
  if Env.args().is_empty() { return 3 }
  [rounds] = Env.args() else return none
  Size.of(try rounds.to_int())
}

type Tally { positions: Size = 0, won: Size = 0, digest: u64 = 0 }

fn Tally.note(edit self, numbers: [Size]) {
  for number in numbers { @digest = (@digest ^ u64(number)) *% 0x100_0000_01b3 }
  @digest = @digest.rotate_left(7) +% 1
}

fn measure(load: Load, rounds: Size) {
  board = Board.hex(load.side, load.side)
  var rng = random.new(load.side), tally = Tally {}
  played = List.filled_by(load.games, _ => games.of_about(edit rng, board, load.moves))
  start = Clock.monotonic()
  for _ in 0..rounds {
    for moves in played { follow(board, moves, edit tally) }
  }

  Log.line("{load.side}x{load.side} took {Clock.monotonic() - start}")
  Console.print("{tally.positions} positions, {tally.won} won, digest {tally.digest.hex(16)}")
}

fn follow(board: Board, moves: [Cell], edit tally: Tally) {
  var position = Position.new(board), is_played_out = false
  for turn, move in moves {
    player = Player.all[turn % 2]
    position.place(player, move)
    analysis = Analysis.of(position, to_move: player.opponent())
    tally.positions += 1
    tally.note(analysis.defenses)
    tally.note(analysis.attack?.carrier() else [])
    tally.note(analysis.threat?.carrier() else [])

    winner = analysis.winner else continue
    tally.won += 1
    tally.note([Int(winner)])
    if is_played_out { continue }
    win = (if winner == player { analysis.threat } else { analysis.attack }) else panic("it's won")
    play_out(win, moves_next: winner != player, tally: edit tally)
    is_played_out = true
  }
}

// The loser intrudes on every cell that the connection relies on.
fn play_out(take win: Connection, moves_next: Bool, edit tally: Tally) {
  if moves_next { _ = win.advance() }
  while win.carrier().first() is some(intrusion) {
    reply = win.answer(intrusion) else win.advance()
    if reply is some(move) { tally.note([move]) }
  }

  if not win.position.has_joined(win.player) { panic("the replies end in a chain") }
  tally.note(win.route())
}
