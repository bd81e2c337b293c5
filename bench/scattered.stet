// Times the analysis of random Hex positions, and counts what it proves. Arguments, if given, are
// the four limits: scattered FIRM_LINKS THREATS BRANCHES CARRIER
import random
import uncut { Analysis, Board, Branches, Limits, ListSize, Position }
import ../test/samples

data Load { side: Size, stones: Size, positions: Size }

const loads = [
  Load { side: 7, stones: 8, positions: 100 },
  Load { side: 9, stones: 20, positions: 100 },
  Load { side: 11, stones: 10, positions: 20 },
  Load { side: 11, stones: 36, positions: 60 },
  Load { side: 13, stones: 50, positions: 20 },
  Load { side: 19, stones: 110, positions: 4 },
]

fn main() -> u8 {
  limits = limits_from_arguments() else {
    Log.line("usage: scattered [FIRM_LINKS THREATS BRANCHES CARRIER]")
    return 2
  }

  for load in loads { measure(load, limits) }
  0
}

fn limits_from_arguments() -> Limits? {
  if Env.args().is_empty() { return Limits {} }
  [firm_links, threats, branches, carrier] = Env.args() else return none
  Limits {
    firm_links: try ListSize.of(try firm_links.to_int()),
    threats: try ListSize.of(try threats.to_int()),
    branches: try Branches.of(try branches.to_int()),
    carrier: try Size.of(try carrier.to_int()),
  }
}

fn measure(load: Load, limits: Limits) {
  empty = Position.new(Board.hex(load.side, load.side))
  var rng = random.new(1), wins = 0, defenses = 0
  start = Clock.monotonic()
  for _ in 0..load.positions {
    position = samples.with_random_stones(edit rng, empty, load.stones)
    analysis = Analysis.of(position, :black, limits)
    if analysis.winner is not none { wins += 1 }
    defenses += analysis.defenses.size
  }

  each_one = (Clock.monotonic() - start) / load.positions
  name = "{load.side}x{load.side} with {load.stones} stones"
  Console.print("{name}: {each_one} each, {wins} of {load.positions} won, {defenses} defenses")
}
