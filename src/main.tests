// These tests run the real main on a simulated machine.
import random
import server/scenarios { becomes_true, run_command, start_command }
import ./reader { check_transcript }
import ./replay { exchanges, kept_moves }

// Its first dish is corn x2, apple, seed and berry, and its second is apple, corn and pea x3.
const duel = "--seed 1 --hamsters 2 --humans 2 --trips 1"

pub fn with_game(scene: fn()) { scenarios.run(main, autostart: false, scene) }

test "two people play a game to its end" with scenarios {
  with_game(() => {
    played = run_command(duel, input: "corn left\nal\ncr\nhome\npl\nhome\nleft\nauto\nl\n")
    expect played.exit_code == 0 and played.stderr == ""
    expect played.stdout.contains("Unloaded: pea (1 point)")
    expect played.stdout.ends_with("""
        Pip        4    +4  pea, corn x2
        Mabel      1    +1  apple

      Pip wins, and sleeps on a full burrow all winter.

      """)
  })
}

test "a mistake or a request for help doesn't cost the turn" with scenarios {
  with_game(() => {
    played = run_command(duel, input: concat(["nut left\nauto\nhelp\n", [0xff, '\n'], "cl\r\n"]))
    for reply in ["no nut to take", "You're at the dish", "UNLOAD", "isn't a command"] {
      expect played.stdout.contains(reply)
    }

    expect played.stdout.count("Pip, your pick?") == 5
    expect played.stdout.contains("Pip tucks the corn in on the left.")
  })
}

test "a newcomer is pointed to hint, undo and gentle rivals, and the help explains them"
    with scenarios {
  with_game(() => {
    lines = run_command(duel, input: "help\n").stdout.lines().map(line => "{line}")
    expect lines[3] == "New to this? Try hint, undo and --rivals gentle."
    for topic in ["HINT  ", "UNDO  ", "RIVALS  Start the game with --rivals gentle"] {
      expect lines.any(line => line.starts_with(topic))
    }
  })
}

test "the help shows how to unload a food by its name" with scenarios {
  with_game(() => {
    expect run_command(duel, input: "help\n").stdout.contains("corn, c            unload one food")
  })
}

test "a person grabs a spill, and is told why a move is refused" with scenarios {
  with_game(() => {
    // Pip spills the corn on the sixth pick.
    picks = "al\nbl\ncl\nsl\nal\ncl\n"
    played = run_command(duel, input: picks + "home\npl\ncr\nhome\nhome\npass\nr\nauto\nauto\n")
    for reply in [
      "Mabel, grab one for free? (FOOD left, FOOD right, pass)",
      "There's a spill. Name a spilled food and a cheek, or type pass.",
      "There's no pea to take.",
      "Mabel grabs the spilled corn, and tucks it in on the right!",
      "You're at the burrow. Type left, right, a food or auto.",
      "Your right cheek is empty.",
    ] {
      expect played.stdout.lines().has(reply)
    }

    expect played.exit_code == 0 and played.stdout.ends_with("all winter.\n")
  })
}

test "a name leaves what's behind another food, and says so" with scenarios {
  with_game(() => {
    // Pip's left cheek has corn behind an apple, and the right has corn.
    picks = "cl\nhome\ncr\nal\nhome\n"
    input = picks + "corn\ncorn\napple\ncorn\n"
    replies = exchanges(run_command(duel, input).stdout, input).map(exchange => exchange.reply)
    expect replies[5].starts_with("Pip unloads: R\n")
    expect replies[6] == "Your corn is behind other food.\n"
    expect replies[7].starts_with("Pip unloads: L\n")
    expect replies[8].contains("Pip        3    +3  corn, apple, corn\n")
  })
}

test "each question is shown before its answer is awaited" with scenarios {
  with_game(() => {
    process = start_command(duel)
    expect becomes_true(1s, () => process.stdout().contains("Pip, your pick?"))
    process.type_text("cl\n")
    expect becomes_true(1s, () => process.stdout().contains("Mabel, your pick?"))
    if each(true, false) { process.type_text("quit\n") } else { process.close_input() }
    expect process.wait_for_exit(1s) == 0
    expect process.stdout().ends_with("leave the game unfinished.\n")
  })
}

test "the computer plays the seats that people don't" with scenarios {
  with_game(() => {
    shown = run_command("--seed 1 --trips 1", input: "home\n").stdout
    expect shown.count("your pick?") == 1
    expect shown.contains("Mabel unloads") and shown.contains("Gus unloads")
    expect shown.contains("Pip        0    +0  nothing")
  })
}

// These players favor the left cheek, so that they often spill.
fn wild_input(seed: Int, more_commands: Str = "") -> Text {
  commands = "al bl cl nl pl sl ".repeat(4)
    + "ar br cr nr pr sr l r l r a b c n p s auto pass home {more_commands}"
  var rng = random.new(seed)
  List
    .filled_by(1500, _ => rng.choice(commands.words().list()) else panic("there are commands"))
    .join("\n")
}

test "the screen alone is enough to follow a whole game" (hamsters: HamsterCount, seed: Int)
    with scenarios {
  open_cheeks = each(false, true)
  with_game(() => {
    flag = if open_cheeks { " --open-cheeks" } else { "" }
    options = "--seed {seed} --hamsters {hamsters} --humans 2 --trips 2{flag}"
    check_transcript(run_command(options, input: wild_input(seed)).stdout, hamsters, open_cheeks)
  })
}

// The lines that tell picks, grabs, spills, going home and scores.
fn story(transcript: Str) -> List<Text> {
  words = ["tucks", "wobble", "pops out", "scurries", " +", " win"]
  transcript.lines().filter(line => words.any(word => line.contains(word))).map(line => "{line}")
}

test "people who follow every hint play as sharp hamsters do, even with --rivals gentle"
    with scenarios {
  options = "--seed {each(5, 12)} --hamsters 4 --trips 1"
  with_game(() => {
    process = start_command("{options} --humans 4 --rivals gentle")
    var blocks = 0
    while not process.stdout().contains("=== Scores") {
      process.type_text("hint\n")
      expect becomes_true(
        1s,
        () => process.stdout().lines().last_items(2).any(line => line.starts_with("Hint: ")),
      )
      hint = process.stdout().cut_last(':').1 else panic("a hint was given")
      if hint.contains("to block") { blocks += 1 }
      seen = process.stdout().size
      process.type_text("{hint.lines()[0].cut('(').0}\n")
      expect becomes_true(1s, () => process.stdout().size > seen)
    }

    watched = run_command("{options} --humans 0").stdout
    expect story(process.stdout()) == story(watched)
    expect blocks > 0 and blocks == watched.count("remembers what")
  })
}

test "a pass is taken back, though it printed nothing, and so is the spill before it"
    with scenarios {
  with_game(() => {
    // Pip spills the corn on the sixth pick, and Mabel passes.
    picks = "al\nbl\ncl\nsl\nal\ncl\n"
    shown = run_command(duel, input: picks + "pass\nundo\nundo\ncl\n").stdout
    expect shown.contains("Mabel takes back a move (2 left this trip).")
    expect shown.contains("Pip takes back a move (1 left this trip).")
    expect shown.count("The corn pops out") == 2 and shown.count("Mabel, grab one") == 3
  })
}

test "a finished game counts everyone's hints and undos, but no refused undo" with scenarios {
  with_game(() => {
    for (input, last_line) in [
      ("hint\nhome\nhint\nhome\n", "Hints: 2. Undos: 0."),
      ("home\nhint\nundo\nundo\nhome\nhome\n", "Hints: 1. Undos: 1."),
      ("undo\nhome\nhome\n", "Pip and Mabel share the win."),
      ("hint\nhome\nundo\nquit\n", "You curl up for a nap, and leave the game unfinished."),
    ] {
      expect run_command(duel, input).stdout.lines().last() == last_line
    }
  })
}

test "a game goes just as it would have with only the moves that were kept" (
  hamsters: HamsterCount,
  is_gentle: Bool,
  seed: Int,
) with scenarios {
  // Frequent undos go several moves back, and rare ones last until the grabs and the burrow.
  (humans, aids) = each((1, "hint undo undo undo undo"), (2, "hint undo"))
  with_game(() => {
    rivals = if is_gentle { "gentle" } else { "sharp" }
    options = "--seed {seed} --hamsters {hamsters} --humans {humans} --trips 2 --rivals {rivals}"
    input = wild_input(seed, aids)
    kept = kept_moves(exchanges(run_command(options, input).stdout, input))
    plain_input = kept.map(move => move.command).join("\n")
    expect exchanges(run_command(options, plain_input).stdout, plain_input) == kept
  })
}

test "the seed that's shown repeats the game" with scenarios {
  with_game(() => {
    first = run_command("--humans 0 --trips 1")
    seed = first.stdout.lines()[0].words().last() else panic("the title ends with the seed")
    expect run_command("--humans 0 --trips 1 --seed {seed}") == first
  })
}

fn seed_help() -> Text {
  shown = run_command("--help").stdout
  shown.lines().first_where(line => line.starts_with("  --seed")) else panic("it's an option")
}

test "the help says what else it takes for a seed to repeat a game" with scenarios {
  with_game(() => {
    expect seed_help().ends_with("with the same --hamsters and --trips")
  })
}

// The first two dishes, which Pip is shown, and then every roll of the die.
fn luck(options: Str, seed: Int) -> List<Text> {
  shown = run_command("--seed {seed} {options}", input: wild_input(seed)).stdout
  dishes = shown.lines().filter(line => line.contains("Dish: ") or line.contains("Next: "))
  rolls = shown.split_text("a roll of ").map(rest => "{rest[..1]}")
  dishes[..2].map(line => "{line}") + rolls[1..]
}

test "an option changes a seed's dishes and dice only if the help says so" (seed: Int)
    with scenarios {
  (option, changed) = each(
    ("--hamsters", "--hamsters 3 --trips 1"),
    ("--trips", "--hamsters 2 --trips 2"),
    ("--humans", "--hamsters 2 --trips 1 --humans 2"),
    ("--rivals", "--hamsters 2 --trips 1 --rivals gentle"),
    ("--open-cheeks", "--hamsters 2 --trips 1 --open-cheeks"),
  )
  with_game(() => {
    (one, other) = (luck("--hamsters 2 --trips 1", seed), luck(changed, seed))
    both = min(one.size, other.size)
    expect one[..both] == other[..both] or seed_help().contains(option)
  })
}

test "there's one trip for each hamster by default" with scenarios {
  with_game(() => {
    expect run_command("--hamsters 2").stdout.contains("Trip 1 of 2")
  })
}

test "options outside their ranges are refused" with scenarios {
  with_game(() => {
    for arguments in [
      "--hamsters 1", "--hamsters 5", "--trips 0", "--trips 10", "--seed x", "--humans 4",
      "--humans -1",
    ] {
      refused = run_command(arguments)
      expect refused.exit_code == 2 and refused.stdout == ""
    }
  })
}

test "there can't be more people than hamsters" with scenarios {
  with_game(() => {
    refused = run_command("--hamsters 2 --humans 3")
    expect refused.exit_code == 2 and refused.stdout == "" and refused.stderr.contains("humans")
  })
}

test "rivals are sharp by default, and can only be sharp or gentle" with scenarios {
  with_game(() => {
    watched = "--seed 5 --humans 0 --trips 1"
    expect run_command(watched) == run_command("{watched} --rivals sharp")
    expect run_command(watched).stdout.contains("remembers what")
    expect not run_command("{watched} --rivals gentle").stdout.contains("remembers what")
    for value in ["fierce", "Gentle", "g", "''", ""] {
      refused = run_command("--rivals {value}")
      expect refused.exit_code == 2 and refused.stdout == "" and refused.stderr.contains("rivals")
    }
  })
}
