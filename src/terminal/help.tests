// What the opening lines and `help` tell a newcomer.
import server/scenarios { run_command }
import ../main { duel, with_game }

test "a newcomer is pointed to hint, undo and gentle rivals, and the help explains them"
    with scenarios {
  with_game(() => {
    lines = run_command(duel, input: "help\n").stdout.lines().map(line => "{line}")
    expect lines[3] == "New to this? Try hint, undo and --rivals gentle."
    for topic in ["HINT  ", "UNDO  ", "RIVALS  Start the game with --rivals gentle"] {
      expect lines.any(line => line.starts_with(topic))
    }
  })
}

test "the help shows how to unload a food by its name" with scenarios {
  with_game(() => {
    expect run_command(duel, input: "help\n").stdout.contains("corn, c            unload one food")
  })
}
