// Playing by keyboard.
import browser
import widgets/shortcuts { Command }
import ./game
import ./stage { enter, focus_room }
import ./workshop

pub type Move =
  | steeper
  | flatter
  | harder
  | softer
  | leap
  | call_back
  | next_container
  | cancel_drag

pub live commands: List<Command<Move>> = [
  Command { id: Move.steeper, label: "Aim higher", keys: "up" },
  Command { id: Move.flatter, label: "Aim lower", keys: "down" },
  Command { id: Move.harder, label: "More power", keys: "right" },
  Command { id: Move.softer, label: "Less power", keys: "left" },
  Command { id: Move.leap, label: "Leap", keys: "space" },
  Command { id: Move.call_back, label: "Call the cat back", keys: "r" },
  Command { id: Move.next_container, label: "Next container", keys: "n" },
  Command { id: Move.cancel_drag, label: "Cancel a drag", keys: "escape" },
]

var listener = shortcuts.Listener()

pub fn press(key: KeyEvent) {
  if workshop.is_open or is_for_control(key) { return }
  move = @listener.press(key, @commands) else return
  match move {
    :steeper => game.set_angle(min(game.plan.angle + 1, 90))
    :flatter => game.set_angle(max(game.plan.angle - 1, 0))
    :harder => game.set_power(min(game.plan.power + 1, 100))
    :softer => game.set_power(max(game.plan.power - 1, 0))
    :leap => {
      // If Space is held down, the next leap would start before the portrait could be seen.
      if not key.repeat { game.leap() }
      focus_room()
    }
    :call_back => game.call_back()
    :next_container => enter(game.following else game.first_place)
    :cancel_drag => game.cancel_pull()
  }
}

// A button that has the focus keeps Space for itself, and a slider or a radio button keeps the
// arrows.
fn is_for_control(key: KeyEvent) -> Bool {
  focused = document.active_element else return false
  if key.key == " " { return focused.matches("button") }
  key.key.starts_with("Arrow") and focused.matches("input")
}
