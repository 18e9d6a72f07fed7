// The options' defaults, and the values that are refused.
import server/scenarios { run_command }
import ../main { with_game }

test "there's one trip for each hamster by default" with scenarios {
  with_game(() => {
    expect run_command("--hamsters 2").stdout.contains("Trip 1 of 2")
  })
}

test "options outside their ranges are refused" with scenarios {
  with_game(() => {
    for arguments in [
      "--hamsters 1", "--hamsters 5", "--trips 0", "--trips 10", "--seed x", "--humans 4",
      "--humans -1",
    ] {
      refused = run_command(arguments)
      expect refused.exit_code == 2 and refused.stdout == ""
    }
  })
}

test "there can't be more people than hamsters" with scenarios {
  with_game(() => {
    refused = run_command("--hamsters 2 --humans 3")
    expect refused.exit_code == 2 and refused.stdout == "" and refused.stderr.contains("humans")
  })
}

test "rivals are sharp by default, and can only be sharp or gentle" with scenarios {
  with_game(() => {
    watched = "--seed 5 --humans 0 --trips 1"
    expect run_command(watched) == run_command("{watched} --rivals sharp")
    expect run_command(watched).stdout.contains("remembers what")
    expect not run_command("{watched} --rivals gentle").stdout.contains("remembers what")
    for value in ["fierce", "Gentle", "g", "''", ""] {
      refused = run_command("--rivals {value}")
      expect refused.exit_code == 2 and refused.stdout == "" and refused.stderr.contains("rivals")
    }
  })
}
