// Checks that time and memory grow in step with a map. Each job gets several times what it needs,
// and is large enough that it would need far more if its cost grew with the square of its size.
import tasks
import uncut { Board, Links, Position, Shores }

const no_shores = Shores { first: [], second: [] }
const budget = tasks.Limits { cpu: :total(30s), memory: 1 << 30 }

fn main() {
  Console.print("a long chain")
  tasks.isolated(limits: budget, () => check_chain(200_000))
}

fn check_chain(length: Size) {
  borders = List.filled_by(length - 1, cell => (cell, cell + 1))
  black = Shores { first: [0], second: [length - 1] }
  var chain = Position.new(Board.new(length, borders, black, no_shores))
  for cell in chain.free_cells() { chain.place(:black, cell) }
  route = Links.find(chain, :black).across()?.route() else panic("a finished chain is found")
  if route.size != length + 2 { panic("the route is the whole chain") }
}
