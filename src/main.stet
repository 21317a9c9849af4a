// Keep Off the Grass: tend a park where every shortcut wears the lawn.
import ./maps
import ./plan

fn main() -> u8 {
  Console.print(maps.ground_map(plan.original))
  0
}
