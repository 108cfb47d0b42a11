// The keyboard's shortcuts.
import widgets/shortcuts { Command }
import ../logic/cases { Condition, conditions, letter }
import ../session

pub type Move = flip_both(Condition) | flip_second(Condition) | run | hint | go_on

// Only the commands that apply now are listed.
pub live available = commands_now()

fn commands_now() -> List<Command<Move>> {
  var commands: List<Command<Move>> = [Command { id: Move.go_on, label: "Go on", keys: "n" }]
  if session.exercise.phase is not :testing { return commands }

  commands.push(Command { id: Move.run, label: "Run both cases", keys: "r" })
  commands.push(Command { id: Move.hint, label: "Take a hint", keys: "h" })
  for condition in conditions(session.round.count) {
    name = letter(condition)
    typed = name.lower_ascii()
    commands.push(Command {
      id: Move.flip_both(condition),
      label: "Flip {name} in both cases",
      keys: typed,
    })

    commands.push(Command {
      id: Move.flip_second(condition),
      label: "Flip {name} in case 2",
      keys: "shift+{typed}",
    })
  }

  commands
}

pub fn perform(move: Move) {
  match move {
    :flip_both(condition) => session.flip(condition, :both)
    :flip_second(condition) => session.flip(condition, :second)
    :run => session.run()
    :hint => session.take_hint()
    :go_on => session.go_on()
  }
}
