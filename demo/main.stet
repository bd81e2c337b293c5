// Finds White's necessary defenses in a game of Hex. White then ignores them, and Black wins by
// following the supplied replies.
import uncut { Analysis, Board, Cell, Position }

const side = 7
const letters = "abcdefg"

fn main() {
  var position = Position.new(Board.hex(side, side))
  position.place(:black, cell_at('d', 4))
  position.place(:white, cell_at('d', 2))
  position.place(:black, cell_at('b', 3))

  defenses = Analysis.of(position, to_move: :white).defenses
  Console.print("White (O) is to move, and loses by playing anywhere but on a *.")
  draw(position, defenses)

  position.place(:white, cell_at('g', 4))
  analysis = Analysis.of(position, to_move: :black)
  if analysis.winner != :black { panic("g4 isn't a defense") }
  var connection = analysis.attack else panic("a win comes with its connection")
  if connection.advance() is some(move) {
    Console.print("White plays g4. Black (X) wins with {name(move)}, and needs only the * cells.")
    draw(connection.position, connection.carrier())
  }

  // White tries every cell that Black relies on.
  while connection.carrier().first() is some(intrusion) {
    reply = connection.answer(intrusion) else connection.advance()
    if reply is some(move) { Console.print("White {name(intrusion)}, Black {name(move)}") }
  }

  Console.print("\nBlack has joined the top to the bottom.")
  draw(connection.position, [])
}

fn cell_at(letter: u8, row: Int) -> Cell { (row - 1) * side + Int(letter - 'a') }

fn name(cell: Cell) -> Text { "{Char(letters[cell % side])}{cell / side + 1}" }

fn draw(position: Position, marked: [Cell]) {
  Console.print("  a b c d e f g")
  for row in 0..side {
    var line = "{" ".repeat(row)}{row + 1} "
    for cell in row * side..(row + 1) * side {
      line.add(match position.owner(cell) {
        some(:black) => " X"
        some(:white) => " O"
        none => if marked.has(cell) { " *" } else { " ." }
      })
    }

    Console.print(line)
  }

  Console.print("")
}
