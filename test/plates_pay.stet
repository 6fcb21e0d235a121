// In games for two, a computer beats a copy of itself that always passes at least 60 times in 100.
import /src/computer
import /src/game { Game }
import /src/nesting { Seat }
import ./walk

fn winners(seed: u64, plater: Seat) -> List<Seat> {
  var current = Game.new(2, seed, 2)
  while walk.next_turn(edit current) is some(turn) {
    match turn {
      :draft(_) => _ = current.draft(computer.choose_pick(current))
      :autumn(seat) =>
        current.fit(if seat == plater { computer.choose_fitting(current) } else { :pass })
    }
  }

  current.leaders()
}

fn main() -> u8 {
  // Each seed is played from both seats, and a shared win doesn't count.
  var wins = 0
  for seed in 0..50 {
    for plater in 0..2 {
      if winners(u64(seed), plater) == [plater] { wins += 1 }
    }
  }

  Console.print("The computer that plates won {wins} games of 100.")
  if wins >= 60 { 0 } else { 1 }
}
