// The keyboard's shortcuts.
import widgets/shortcuts { Command }

pub type Shortcut = pick(animal: Int) | light_lamp | look_closer | move_on | still_water | show_help

pub const commands: List<Command<Shortcut>> = [
  Command { id: :pick(0), label: "Pick number 1", keys: "1" },
  Command { id: :pick(1), label: "Pick number 2", keys: "2" },
  Command { id: :pick(2), label: "Pick number 3", keys: "3" },
  Command { id: :pick(3), label: "Pick number 4", keys: "4" },
  Command { id: :pick(4), label: "Pick number 5", keys: "5" },
  Command { id: :light_lamp, label: "Light the lamp", keys: "l" },
  Command { id: :look_closer, label: "Look closer", keys: "c" },
  Command { id: :move_on, label: "Move on", keys: "n" },
  Command { id: :still_water, label: "Still the water", keys: "s" },
  Command { id: :show_help, label: "How to play", keys: "?" },
]
