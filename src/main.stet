// Keep Off the Grass: tend a park where every shortcut wears the lawn.
import ./layout { Layout }
import ./maps

fn main() -> u8 {
  Console.print(maps.ground_map(Layout.original().features))
  0
}
