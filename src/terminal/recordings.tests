// Replays each game in recordings/, and expects the same screen, line for line.
//
// To add a game, play it with a seed, and paste the session into a new file there. Begin with a
// line that says what it shows, and mark the command and each line that you typed:
//
//   # A hint names the move to make.
//   $ tmp/main --seed 5
//   ...
//   Pip, your pick? (FOOD left, FOOD right, home)
//   > hint
import server/scenarios { run_command }
import ../main { with_game }

const recordings = embed "recordings/"
const readme: Str = embed "../../README.md"

// Returns none for a line that the game printed.
fn typed(line: Str) -> Str? { line.strip_prefix(">").map(rest => rest.trim_prefix(" ")) }

// `session` is a command, and then all that was printed and typed.
fn check_session(session: [Str]) {
  options = session[0].strip_prefix("$ tmp/main ") else panic("a session begins with its command")
  var input = "", shown = ""
  for at in 1..session.size {
    if typed(session[at]) is some(answer) {
      expect session[at - 1].contains("? (")
      input.add("{answer}\n")
    } else {
      shown.add("{session[at]}\n")
    }
  }

  with_game(() => {
    played = run_command(options, input)
    expect played.stdout == shown
    expect played.exit_code == 0 and played.stderr == ""
  })
}

test "each recorded game plays as it was recorded" with scenarios {
  name = each(recordings.map(((file, _)) => file))
  (_, recording) = recordings.first_where(((file, _)) => file == name) else panic("it's listed")
  check_session((recording.utf8() else panic("a recording is text")).lines()[1..])
}

test "the README's example runs as shown" with scenarios {
  lines = readme.lines()
  example = lines[(lines.find_where(line => line.starts_with("    $ ")) else panic("it has one"))..]
  end = example.find_where(line => not line.is_empty() and not line.starts_with("    "))
    else panic("text follows it")
  check_session(example[..end - 1].map(line => line.trim_prefix("    ")))
}
