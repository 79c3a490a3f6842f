// Playing with the keyboard.
import widgets/shortcuts { Command }
import ./session

const stride = 30

pub type Order = aim(across: Int, along: Int) | toss

const aiming: List<Command<Order>> = [
  Command { id: :aim(0, stride), label: "Aim farther", keys: "up" },
  Command { id: :aim(0, -stride), label: "Aim nearer, down to the railing", keys: "down" },
  Command { id: :aim(-stride, 0), label: "Aim left", keys: "left" },
  Command { id: :aim(stride, 0), label: "Aim right", keys: "right" },
]

const tossing: List<Command<Order>> = [Command { id: :toss, label: "Toss", keys: "space" }]

pub const commands = aiming + tossing

var listener = shortcuts.Listener()

// The arrows work anywhere, and bring the focus to the yard. Space tosses only there, so that it
// still presses buttons.
pub fn press(event: KeyEvent, is_in_yard: Bool) {
  order = @listener.press(event, if is_in_yard { tossing } else { aiming }) else return
  match order {
    :aim(across, along) => {
      Window.focus("yard")
      session.nudge_aim(across, along)
    }
    :toss => if not event.repeat { session.toss() }
  }
}
