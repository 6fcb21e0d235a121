// Tenants of the Old Oak, a bird-drafting game that reads and prints whole lines.
import ./guide

fn main() -> u8 {
  Console.print(guide.species_table())
  0
}
