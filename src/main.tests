// These tests run the real main on a simulated machine.
import random
import server/scenarios { becomes_true, run_command, start_command }
import ./reader { check_transcript }
import ./replay { exchanges, kept_moves }

// Its first dish is corn x2, apple, seed and berry, and its second is apple, corn and pea x3.
const duel = "--seed 1 --hamsters 2 --humans 2 --trips 1"

fn with_game(scene: fn()) { scenarios.run(main, autostart: false, scene) }

test "two people play a game to its end" with scenarios {
  with_game(() => {
    played = run_command(duel, input: "corn left\nal\ncr\nhome\npl\nhome\nleft\nauto\nl\n")
    expect played.exit_code == 0 and played.stderr == ""
    expect played.stdout.contains("Unloaded: pea (1 point)")
    expect played.stdout.ends_with("""
        Pip        4    +4  pea, corn x2
        Mabel      1    +1  apple

      Pip wins, and sleeps on a full burrow all winter.

      """)
  })
}

test "a mistake or a request for help doesn't cost the turn" with scenarios {
  with_game(() => {
    played = run_command(duel, input: concat(["nut left\nauto\nhelp\n", [0xff, '\n'], "cl\r\n"]))
    for reply in ["no nut to take", "You're at the dish", "UNLOAD", "isn't a command"] {
      expect played.stdout.contains(reply)
    }

    expect played.stdout.count("Pip, your pick?") == 5
    expect played.stdout.contains("Pip tucks the corn in on the left.")
  })
}

test "a newcomer is pointed to hint, undo and gentle rivals, and the help explains them"
    with scenarios {
  with_game(() => {
    lines = run_command(duel, input: "help\n").stdout.lines().map(line => "{line}")
    expect lines[3] == "New to this? Try hint, undo and --rivals gentle."
    for topic in ["HINT  ", "UNDO  ", "RIVALS  Start the game with --rivals gentle"] {
      expect lines.any(line => line.starts_with(topic))
    }
  })
}

test "the help shows how to unload a food by its name" with scenarios {
  with_game(() => {
    expect run_command(duel, input: "help\n").stdout.contains("corn, c            unload one food")
  })
}

test "a person grabs a spill, and is told why a move is refused" with scenarios {
  with_game(() => {
    // Pip spills the corn on the sixth pick.
    picks = "al\nbl\ncl\nsl\nal\ncl\n"
    played = run_command(duel, input: picks + "home\npl\ncr\nhome\nhome\npass\nr\nauto\nauto\n")
    for reply in [
      "Mabel, grab one for free? (FOOD left, FOOD right, pass)",
      "There's a spill. Name a spilled food and a cheek, or type pass.",
      "There's no pea to take.",
      "Mabel grabs the spilled corn, and tucks it in on the right!",
      "You're at the burrow. Type left, right, a food or auto.",
      "Your right cheek is empty.",
    ] {
      expect played.stdout.lines().has(reply)
    }

    expect played.exit_code == 0 and played.stdout.ends_with("all winter.\n")
  })
}

test "a name leaves what's behind another food, and says so" with scenarios {
  with_game(() => {
    // Pip's left cheek has corn behind an apple, and the right has corn.
    picks = "cl\nhome\ncr\nal\nhome\n"
    input = picks + "corn\ncorn\napple\ncorn\n"
    replies = exchanges(run_command(duel, input).stdout, input).map(exchange => exchange.reply)
    expect replies[5].starts_with("Pip unloads: R\n")
    expect replies[6] == "Your corn is behind other food.\n"
    expect replies[7].starts_with("Pip unloads: L\n")
    expect replies[8].contains("Pip        3    +3  corn, apple, corn\n")
  })
}

test "each question is shown before its answer is awaited" with scenarios {
  with_game(() => {
    process = start_command(duel)
    expect becomes_true(1s, () => process.stdout().contains("Pip, your pick?"))
    process.type_text("cl\n")
    expect becomes_true(1s, () => process.stdout().contains("Mabel, your pick?"))
    if each(true, false) { process.type_text("quit\n") } else { process.close_input() }
    expect process.wait_for_exit(1s) == 0
    expect process.stdout().ends_with("leave the game unfinished.\n")
  })
}

test "the computer plays the seats that people don't" with scenarios {
  with_game(() => {
    shown = run_command("--seed 1 --trips 1", input: "home\n").stdout
    expect shown.count("your pick?") == 1
    expect shown.contains("Mabel unloads") and shown.contains("Gus unloads")
    expect shown.contains("Pip        0    +0  nothing")
  })
}

// These players favor the left cheek, so that they often spill.
fn wild_input(seed: Int, more_commands: Str = "") -> Text {
  commands = "al bl cl nl pl sl ".repeat(4)
    + "ar br cr nr pr sr l r l r a b c n p s auto pass home {more_commands}"
  var rng = random.new(seed)
  List
    .filled_by(1500, _ => rng.choice(commands.words().list()) else panic("there are commands"))
    .join("\n")
}

test "the screen alone is enough to follow a whole game" (hamsters: HamsterCount, seed: Int)
    with scenarios {
  open_cheeks = each(false, true)
  with_game(() => {
    flag = if open_cheeks { " --open-cheeks" } else { "" }
    options = "--seed {seed} --hamsters {hamsters} --humans 2 --trips 2{flag}"
    check_transcript(run_command(options, input: wild_input(seed)).stdout, hamsters, open_cheeks)
  })
}

// The lines that tell picks, grabs, spills, going home and scores.
fn story(transcript: Str) -> List<Text> {
  words = ["tucks", "wobble", "pops out", "scurries", " +", " win"]
  transcript.lines().filter(line => words.any(word => line.contains(word))).map(line => "{line}")
}

test "people who follow every hint play as sharp hamsters do, even with --rivals gentle"
    with scenarios {
  options = "--seed {each(5, 12)} --hamsters 4 --trips 1"
  with_game(() => {
    process = start_command("{options} --humans 4 --rivals gentle")
    var blocks = 0
    while not process.stdout().contains("=== Scores") {
      process.type_text("hint\n")
      expect becomes_true(
        1s,
        () => process.stdout().lines().last_items(2).any(line => line.starts_with("Hint: ")),
      )
      hint = process.stdout().cut_last(':').1 else panic("a hint was given")
      if hint.contains("to block") { blocks += 1 }
      seen = process.stdout().size
      process.type_text("{hint.lines()[0].cut('(').0}\n")
      expect becomes_true(1s, () => process.stdout().size > seen)
    }

    watched = run_command("{options} --humans 0").stdout
    expect story(process.stdout()) == story(watched)
    expect blocks > 0 and blocks == watched.count("remembers what")
  })
}

test "a pass is taken back, though it printed nothing, and so is the spill before it"
    with scenarios {
  with_game(() => {
    // Pip spills the corn on the sixth pick, and Mabel passes.
    picks = "al\nbl\ncl\nsl\nal\ncl\n"
    shown = run_command(duel, input: picks + "pass\nundo\nundo\ncl\n").stdout
    expect shown.contains("Mabel takes back a move (2 left this trip).")
    expect shown.contains("Pip takes back a move (1 left this trip).")
    expect shown.count("The corn pops out") == 2 and shown.count("Mabel, grab one") == 3
  })
}

test "a finished game counts everyone's hints and undos, but no refused undo" with scenarios {
  with_game(() => {
    for (input, last_line) in [
      ("hint\nhome\nhint\nhome\n", "Hints: 2. Undos: 0."),
      ("home\nhint\nundo\nundo\nhome\nhome\n", "Hints: 1. Undos: 1."),
      ("undo\nhome\nhome\n", "Pip and Mabel share the win."),
      ("hint\nhome\nundo\nquit\n", "You curl up for a nap, and leave the game unfinished."),
    ] {
      expect run_command(duel, input).stdout.lines().last() == last_line
    }
  })
}

test "a game goes just as it would have with only the moves that were kept" (
  hamsters: HamsterCount,
  is_gentle: Bool,
  seed: Int,
) with scenarios {
  // Frequent undos go several moves back, and rare ones last until the grabs and the burrow.
  (humans, aids) = each((1, "hint undo undo undo undo"), (2, "hint undo"))
  with_game(() => {
    rivals = if is_gentle { "gentle" } else { "sharp" }
    options = "--seed {seed} --hamsters {hamsters} --humans {humans} --trips 2 --rivals {rivals}"
    input = wild_input(seed, aids)
    kept = kept_moves(exchanges(run_command(options, input).stdout, input))
    plain_input = kept.map(move => move.command).join("\n")
    expect exchanges(run_command(options, plain_input).stdout, plain_input) == kept
  })
}

test "the seed that's shown repeats the game" with scenarios {
  with_game(() => {
    first = run_command("--humans 0 --trips 1")
    seed = first.stdout.lines()[0].words().last() else panic("the title ends with the seed")
    expect run_command("--humans 0 --trips 1 --seed {seed}") == first
  })
}

fn seed_help() -> Text {
  shown = run_command("--help").stdout
  shown.lines().first_where(line => line.starts_with("  --seed")) else panic("it's an option")
}

test "the help says what else it takes for a seed to repeat a game" with scenarios {
  with_game(() => {
    expect seed_help().ends_with("with the same --hamsters and --trips")
  })
}

// The first two dishes, which Pip is shown, and then every roll of the die.
fn luck(options: Str, seed: Int) -> List<Text> {
  shown = run_command("--seed {seed} {options}", input: wild_input(seed)).stdout
  dishes = shown.lines().filter(line => line.contains("Dish: ") or line.contains("Next: "))
  rolls = shown.split_text("a roll of ").map(rest => "{rest[..1]}")
  dishes[..2].map(line => "{line}") + rolls[1..]
}

test "an option changes a seed's dishes and dice only if the help says so" (seed: Int)
    with scenarios {
  (option, changed) = each(
    ("--hamsters", "--hamsters 3 --trips 1"),
    ("--trips", "--hamsters 2 --trips 2"),
    ("--humans", "--hamsters 2 --trips 1 --humans 2"),
    ("--rivals", "--hamsters 2 --trips 1 --rivals gentle"),
    ("--open-cheeks", "--hamsters 2 --trips 1 --open-cheeks"),
  )
  with_game(() => {
    (one, other) = (luck("--hamsters 2 --trips 1", seed), luck(changed, seed))
    both = min(one.size, other.size)
    expect one[..both] == other[..both] or seed_help().contains(option)
  })
}

test "there's one trip for each hamster by default" with scenarios {
  with_game(() => {
    expect run_command("--hamsters 2").stdout.contains("Trip 1 of 2")
  })
}

test "options outside their ranges are refused" with scenarios {
  with_game(() => {
    for arguments in [
      "--hamsters 1", "--hamsters 5", "--trips 0", "--trips 10", "--seed x", "--humans 4",
      "--humans -1",
    ] {
      refused = run_command(arguments)
      expect refused.exit_code == 2 and refused.stdout == ""
    }
  })
}

test "rivals are sharp by default, and can only be sharp or gentle" with scenarios {
  with_game(() => {
    watched = "--seed 5 --humans 0 --trips 1"
    expect run_command(watched) == run_command("{watched} --rivals sharp")
    expect run_command(watched).stdout.contains("remembers what")
    expect not run_command("{watched} --rivals gentle").stdout.contains("remembers what")
    for value in ["fierce", "Gentle", "g", "''", ""] {
      refused = run_command("--rivals {value}")
      expect refused.exit_code == 2 and refused.stdout == "" and refused.stderr.contains("rivals")
    }
  })
}

// Expects a game to print just these lines.
fn check_game(options: Str, input: Str, expected: Str) {
  with_game(() => {
    played = run_command(options, input)
    expect played.stdout == expected and played.exit_code == 0 and played.stderr == ""
  })
}

const gentle_rivals_shown: Str = embed "transcripts/gentle_rivals.txt"

test "gentle rivals play a whole trip" with scenarios {
  check_game("--hamsters 3 --humans 0 --trips 1 --seed 5 --rivals gentle", "", gentle_rivals_shown)
}

const hints_shown: Str = embed "transcripts/hints.txt"

test "hints show the haul, and whom a move would block" with scenarios {
  check_game(
    "--hamsters 2 --humans 1 --trips 1 --seed 5 --rivals sharp",
    "hint\ncorn left\nHINT\nseed left\nhint\nquit\n",
    hints_shown,
  )
}

const three_undos_shown: Str = embed "transcripts/three_undos.txt"

test "undos go further back, until none are left" with scenarios {
  check_game(
    "--hamsters 3 --humans 1 --trips 3 --seed 12",
    "undo\napple left\ncorn left\nundo\nundo\nundo\nseed right\nundo\nnut left\nundo\nquit\n",
    three_undos_shown,
  )
}

const same_roll_shown: Str = embed "transcripts/same_roll.txt"

test "the same move meets the same roll, and an unloading can be undone" with scenarios {
  check_game(
    "--hamsters 2 --humans 1 --trips 1 --seed 4 --rivals gentle",
    "apple left\nberry left\napple left\nundo\napple left\nhome\nundo\nhome\nhint\nleft\nundo\nauto\n",
    same_roll_shown,
  )
}

const two_people_shown: Str = embed "transcripts/two_people.txt"

test "one person takes back another's move" with scenarios {
  check_game(
    "--hamsters 2 --humans 2 --trips 1 --seed 4",
    "apple left\nberry left\nberry left\nnut left\napple left\nhint\nundo\nquit\n",
    two_people_shown,
  )
}

const two_trips_shown: Str = embed "transcripts/two_trips.txt"

test "a scored trip stands, and the next has its own undos" with scenarios {
  check_game(
    "--hamsters 2 --humans 1 --trips 2 --seed 7 --rivals gentle",
    "apple left\nundo\napple left\napple left\nhome\nauto\nundo\nberry left\nundo\nhome\n",
    two_trips_shown,
  )
}

const named_foods_shown: Str = embed "transcripts/named_foods.txt"

test "a name unloads the left cheek and then the right" with scenarios {
  check_game(
    "--hamsters 2 --humans 1 --trips 1 --seed 3",
    "apple left\ncorn right\napple left\ncorn right\ncorn left\nhome\ncorn\napple\n",
    named_foods_shown,
  )
}

const short_names_shown: Str = embed "transcripts/short_names.txt"

test "a name ignores case and spaces, and may be shortened" with scenarios {
  check_game(
    "--hamsters 2 --humans 1 --trips 1 --seed 6 --rivals gentle",
    "apple left\ncorn right\ncorn left\npea right\ncorn left\nhome\n PEA \nco\na\n",
    short_names_shown,
  )
}

const name_undone_shown: Str = embed "transcripts/name_undone.txt"

test "a name carries on a run, and one undo takes it back" with scenarios {
  check_game(
    "--hamsters 2 --humans 1 --trips 1 --seed 3 --rivals gentle",
    "apple left\nnut right\napple left\nnut right\nnut left\nhome\nright\nnut\nundo\nhint\nn\nauto\n",
    name_undone_shown,
  )
}

const names_refused_shown: Str = embed "transcripts/names_refused.txt"

test "a name is refused at a pick, with a cheek, or if none is carried" with scenarios {
  check_game(
    "--hamsters 2 --humans 1 --trips 1 --seed 13",
    "apple\napple left\nberry right\napple left\nberry right\napple left\nhome\nseed\nberry right\nberries\nberry\nberry\napple\n",
    names_refused_shown,
  )
}

const name_at_grab_shown: Str = embed "transcripts/name_at_grab.txt"

test "a name alone doesn't grab" with scenarios {
  check_game(
    "--hamsters 2 --humans 1 --trips 1 --seed 12",
    "corn left\nnut right\napple left\napple right\nberry left\nnut\npass\nquit\n",
    name_at_grab_shown,
  )
}

const name_ends_trip_shown: Str = embed "transcripts/name_ends_trip.txt"

test "a name that ends a turn can be undone, but not one that scores the trip" with scenarios {
  check_game(
    "--hamsters 2 --humans 2 --trips 2 --seed 4",
    "apple left\nberry left\nberry right\nhome\nhome\napple\nberry\nundo\nberry\nberry\nundo\nquit\n",
    name_ends_trip_shown,
  )
}

const behind_other_food_shown: Str = embed "transcripts/behind_other_food.txt"

test "a name is refused for food that's behind another, and a alone means apple" with scenarios {
  check_game(
    "--hamsters 2 --humans 2 --trips 1 --seed 3",
    "al\nhome\ncl\nar\nhome\napple\na\na\ncorn\na\n",
    behind_other_food_shown,
  )
}

const no_false_gloat_shown: Str = embed "transcripts/no_false_gloat.txt"

test "a hint names no rival for a morsel that it would take anyway" with scenarios {
  check_game(
    "--hamsters 4 --humans 4 --trips 1 --seed 121",
    "al\nal\ncl\ncl\ncl\npl\nsl\nsl\nar\ncr\nsl\npr\nbl\nbl\nnr\nnl\ncr\nnr\npr\nar\ncr\nsl\nar\nbl\nnr\nnl\nar\nbl\nal\nbl\nbl\nbr\npl\npass\npl\ncr\nbl\nbl\npass\npass\nhint\nquit\n",
    no_false_gloat_shown,
  )
}

const free_grab_shown: Str = embed "transcripts/free_grab.txt"

test "with no safe pick left, a hint takes a free morsel" with scenarios {
  check_game(
    "--hamsters 2 --humans 2 --trips 1 --seed 52",
    "nl\nal\nnl\ncl\nar\nsr\nbl\npl\nsr\nsl\nsr\ncr\ncr\npl\nal\nal\nal\nsr\ncr\npl\nhint\npl\nhome\nnr\nhome\nauto\nauto\n",
    free_grab_shown,
  )
}

const saved_room_shown: Str = embed "transcripts/saved_room.txt"

test "with a safe pick left, a hint passes to save room" with scenarios {
  check_game(
    "--hamsters 2 --humans 2 --trips 1 --seed 291",
    "nl\npl\npl\nbl\npr\npl\nbl\nnr\ncl\nhint\nquit\n",
    saved_room_shown,
  )
}

const helpful_block_shown: Str = embed "transcripts/helpful_block.txt"

test "a hint goes home rather than risk a block that would help the rival" with scenarios {
  check_game(
    "--hamsters 2 --humans 2 --trips 1 --seed 5804",
    "bl\nbl\nal\npl\nbr\nbr\nal\nnl\npl\nsl\nnr\npr\ncl\npass\nar\nsl\ncl\nar\npass\npr\npass\npl\npr\nnl\nar\nnr\nhint\nhome\nnr\nauto\nauto\n",
    helpful_block_shown,
  )
}

const worthwhile_block_shown: Str = embed "transcripts/worthwhile_block.txt"

test "a hint keeps a block that's worth its risk" with scenarios {
  check_game(
    "--hamsters 2 --humans 2 --trips 1 --seed 252",
    "cl\ncl\nbl\nal\ncr\nbl\nnl\npr\nbl\ncr\nar\nnl\nbl\nbr\nal\nar\nsr\nar\nnr\nnl\nhint\nquit\n",
    worthwhile_block_shown,
  )
}

const block_at_grab_shown: Str = embed "transcripts/block_at_grab.txt"

test "a hint grabs the spilled morsel that the next picker needs" with scenarios {
  check_game(
    "--hamsters 3 --humans 3 --trips 1 --seed 471",
    "al\nbl\ncl\npl\npl\nnl\nbr\nal\nar\nbr\nal\nar\nhint\nquit\n",
    block_at_grab_shown,
  )
}
