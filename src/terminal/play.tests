// Playing at the terminal: questions, moves, refusals and what the screen shows.
import server/scenarios { becomes_true, run_command, start_command }
import ../game { HamsterCount }
import ../main { duel, wild_input, with_game }
import ./reader { check_transcript }
import ./replay { exchanges }

test "two people play a game to its end" with scenarios {
  with_game(() => {
    played = run_command(duel, input: "corn left\nal\ncr\nhome\npl\nhome\nleft\nauto\nl\n")
    expect played.exit_code == 0 and played.stderr == ""
    expect played.stdout.contains("Unloaded: pea (1 point)")
    expect played.stdout.ends_with("""
        Pip        4    +4  pea, corn x2
        Mabel      1    +1  apple

      Pip wins, and sleeps on a full burrow all winter.

      """)
  })
}

test "the computer plays the seats that people don't" with scenarios {
  with_game(() => {
    shown = run_command("--seed 1 --trips 1", input: "home\n").stdout
    expect shown.count("your pick?") == 1
    expect shown.contains("Mabel unloads") and shown.contains("Gus unloads")
    expect shown.contains("Pip        0    +0  nothing")
  })
}

test "each question is shown before its answer is awaited" with scenarios {
  with_game(() => {
    process = start_command(duel)
    expect becomes_true(1s, () => process.stdout().contains("Pip, your pick?"))
    process.type_text("cl\n")
    expect becomes_true(1s, () => process.stdout().contains("Mabel, your pick?"))
    if each(true, false) { process.type_text("quit\n") } else { process.close_input() }
    expect process.wait_for_exit(1s) == 0
    expect process.stdout().ends_with("leave the game unfinished.\n")
  })
}

test "a mistake or a request for help doesn't cost the turn" with scenarios {
  with_game(() => {
    played = run_command(duel, input: concat(["nut left\nauto\nhelp\n", [0xff, '\n'], "cl\r\n"]))
    for reply in ["no nut to take", "You're at the dish", "UNLOAD", "isn't a command"] {
      expect played.stdout.contains(reply)
    }

    expect played.stdout.count("Pip, your pick?") == 5
    expect played.stdout.contains("Pip tucks the corn in on the left.")
  })
}

test "a person grabs a spill, and is told why a move is refused" with scenarios {
  with_game(() => {
    // Pip spills the corn on the sixth pick.
    picks = "al\nbl\ncl\nsl\nal\ncl\n"
    played = run_command(duel, input: picks + "home\npl\ncr\nhome\nhome\npass\nr\nauto\nauto\n")
    for reply in [
      "Mabel, grab one for free? (FOOD left, FOOD right, pass)",
      "There's a spill. Name a spilled food and a cheek, or type pass.",
      "There's no pea to take.",
      "Mabel grabs the spilled corn, and tucks it in on the right!",
      "You're at the burrow. Type left, right, a food or auto.",
      "Your right cheek is empty.",
    ] {
      expect played.stdout.lines().has(reply)
    }

    expect played.exit_code == 0 and played.stdout.ends_with("all winter.\n")
  })
}

test "a name leaves what's behind another food, and says so" with scenarios {
  with_game(() => {
    // Pip's left cheek has corn behind an apple, and the right has corn.
    picks = "cl\nhome\ncr\nal\nhome\n"
    input = picks + "corn\ncorn\napple\ncorn\n"
    replies = exchanges(run_command(duel, input).stdout, input).map(exchange => exchange.reply)
    expect replies[5].starts_with("Pip unloads: R\n")
    expect replies[6] == "Your corn is behind other food.\n"
    expect replies[7].starts_with("Pip unloads: L\n")
    expect replies[8].contains("Pip        3    +3  corn, apple, corn\n")
  })
}

test "the screen alone is enough to follow a whole game" (hamsters: HamsterCount, seed: Int)
    with scenarios {
  open_cheeks = each(false, true)
  with_game(() => {
    flag = if open_cheeks { " --open-cheeks" } else { "" }
    options = "--seed {seed} --hamsters {hamsters} --humans 2 --trips 2{flag}"
    check_transcript(run_command(options, input: wild_input(seed)).stdout, hamsters, open_cheeks)
  })
}
