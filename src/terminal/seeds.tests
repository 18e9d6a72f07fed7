// What a seed repeats, and what `--help` says of that.
import server/scenarios { run_command }
import ../main { wild_input, with_game }

test "the seed that's shown repeats the game" with scenarios {
  with_game(() => {
    first = run_command("--humans 0 --trips 1")
    seed = first.stdout.lines()[0].words().last() else panic("the title ends with the seed")
    expect run_command("--humans 0 --trips 1 --seed {seed}") == first
  })
}

fn seed_help() -> Text {
  shown = run_command("--help").stdout
  shown.lines().first_where(line => line.starts_with("  --seed")) else panic("it's an option")
}

test "the help says what else it takes for a seed to repeat a game" with scenarios {
  with_game(() => {
    expect seed_help().ends_with("with the same --hamsters and --trips")
  })
}

// The first two dishes, which Pip is shown, and then every roll of the die.
fn luck(options: Str, seed: Int) -> List<Text> {
  shown = run_command("--seed {seed} {options}", input: wild_input(seed)).stdout
  dishes = shown.lines().filter(line => line.contains("Dish: ") or line.contains("Next: "))
  rolls = shown.split_text("a roll of ").map(rest => "{rest[..1]}")
  dishes[..2].map(line => "{line}") + rolls[1..]
}

test "an option changes a seed's dishes and dice only if the help says so" (seed: Int)
    with scenarios {
  (option, changed) = each(
    ("--hamsters", "--hamsters 3 --trips 1"),
    ("--trips", "--hamsters 2 --trips 2"),
    ("--humans", "--hamsters 2 --trips 1 --humans 2"),
    ("--rivals", "--hamsters 2 --trips 1 --rivals gentle"),
    ("--open-cheeks", "--hamsters 2 --trips 1 --open-cheeks"),
  )
  with_game(() => {
    (one, other) = (luck("--hamsters 2 --trips 1", seed), luck(changed, seed))
    both = min(one.size, other.size)
    expect one[..both] == other[..both] or seed_help().contains(option)
  })
}
