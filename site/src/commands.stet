// The keyboard's shortcuts.
import widgets/shortcuts
import ./fleet

pub type Command =
  | boat(Size)
  | let_go
  | wave
  | undo
  | redo
  | restart
  | hint
  | lookout
  | go_back
  | map
  | help

// There's a number key for each boat in the bay.
pub fn commands(boats: Size) -> List<shortcuts.Command<Command>> {
  var list = List<shortcuts.Command<Command>>()
  for number in 0..boats {
    list.push(shortcuts.Command {
      id: :boat(number),
      label: "Hold {fleet.name(number)}, or change ends",
      keys: "{number + 1}",
    })
  }

  list + [
    shortcuts.Command { id: :let_go, label: "Take the rope off", keys: "escape" },
    shortcuts.Command { id: :wave, label: "Let the wave come", keys: "w" },
    shortcuts.Command { id: :undo, label: "Undo", keys: "z" },
    shortcuts.Command { id: :redo, label: "Redo", keys: "y" },
    shortcuts.Command { id: :restart, label: "Restart", keys: "r" },
    shortcuts.Command { id: :hint, label: "Hint", keys: "h" },
    shortcuts.Command { id: :lookout, label: "Lookout", keys: "l" },
    shortcuts.Command { id: :go_back, label: "Go back", keys: "b" },
    shortcuts.Command { id: :map, label: "The coast", keys: "c" },
    shortcuts.Command { id: :help, label: "How to play", keys: "?" },
  ]
}
