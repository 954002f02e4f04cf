// The keyboard's shortcuts.
import widgets/shortcuts { Command }
import ./habits { Dish }

pub type Shortcut = load(Dish) | unload | send | call_back | help

// As a constant, this would keep the claims in app.stet from being proved.
pub live commands: List<Command<Shortcut>> = [
  Command { id: :load(:egg), label: "Add egg roll", keys: "1" },
  Command { id: :load(:salmon), label: "Add salmon", keys: "2" },
  Command { id: :load(:shrimp), label: "Add shrimp", keys: "3" },
  Command { id: :load(:cucumber), label: "Add cucumber", keys: "4" },
  Command { id: :unload, label: "Take off the last plate", keys: "backspace" },
  Command { id: :send, label: "Send the belt, or hurry it", keys: "s" },
  Command { id: :call_back, label: "Call the belt back", keys: "z" },
  Command { id: :help, label: "How to play", keys: "?" },
]
