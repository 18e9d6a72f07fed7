// Asking for hints and taking moves back, in whole games.
import server/scenarios { becomes_true, run_command, start_command }
import ../game { HamsterCount }
import ../main { duel, wild_input, with_game }
import ./replay { exchanges, kept_moves }

// The lines that tell picks, grabs, spills, going home and scores.
fn story(transcript: Str) -> List<Text> {
  words = ["tucks", "wobble", "pops out", "scurries", " +", " win"]
  transcript.lines().filter(line => words.any(word => line.contains(word))).map(line => "{line}")
}

test "people who follow every hint play as sharp hamsters do, even with --rivals gentle"
    with scenarios {
  options = "--seed {each(5, 12)} --hamsters 4 --trips 1"
  with_game(() => {
    process = start_command("{options} --humans 4 --rivals gentle")
    var blocks = 0
    while not process.stdout().contains("=== Scores") {
      process.type_text("hint\n")
      expect becomes_true(
        1s,
        () => process.stdout().lines().last_items(2).any(line => line.starts_with("Hint: ")),
      )
      hint = process.stdout().cut_last(':').1 else panic("a hint was given")
      if hint.contains("to block") { blocks += 1 }
      seen = process.stdout().size
      process.type_text("{hint.lines()[0].cut('(').0}\n")
      expect becomes_true(1s, () => process.stdout().size > seen)
    }

    watched = run_command("{options} --humans 0").stdout
    expect story(process.stdout()) == story(watched)
    expect blocks > 0 and blocks == watched.count("remembers what")
  })
}

test "a pass is taken back, though it printed nothing, and so is the spill before it"
    with scenarios {
  with_game(() => {
    // Pip spills the corn on the sixth pick, and Mabel passes.
    picks = "al\nbl\ncl\nsl\nal\ncl\n"
    shown = run_command(duel, input: picks + "pass\nundo\nundo\ncl\n").stdout
    expect shown.contains("Mabel takes back a move (2 left this trip).")
    expect shown.contains("Pip takes back a move (1 left this trip).")
    expect shown.count("The corn pops out") == 2 and shown.count("Mabel, grab one") == 3
  })
}

test "a finished game counts everyone's hints and undos, but no refused undo" with scenarios {
  with_game(() => {
    for (input, last_line) in [
      ("hint\nhome\nhint\nhome\n", "Hints: 2. Undos: 0."),
      ("home\nhint\nundo\nundo\nhome\nhome\n", "Hints: 1. Undos: 1."),
      ("undo\nhome\nhome\n", "Pip and Mabel share the win."),
      ("hint\nhome\nundo\nquit\n", "You curl up for a nap, and leave the game unfinished."),
    ] {
      expect run_command(duel, input).stdout.lines().last() == last_line
    }
  })
}

test "a game goes just as it would have with only the moves that were kept" (
  hamsters: HamsterCount,
  is_gentle: Bool,
  seed: Int,
) with scenarios {
  // Frequent undos go several moves back, and rare ones last until the grabs and the burrow.
  (humans, aids) = each((1, "hint undo undo undo undo"), (2, "hint undo"))
  with_game(() => {
    rivals = if is_gentle { "gentle" } else { "sharp" }
    options = "--seed {seed} --hamsters {hamsters} --humans {humans} --trips 2 --rivals {rivals}"
    input = wild_input(seed, aids)
    kept = kept_moves(exchanges(run_command(options, input).stdout, input))
    plain_input = kept.map(move => move.command).join("\n")
    expect exchanges(run_command(options, plain_input).stdout, plain_input) == kept
  })
}
