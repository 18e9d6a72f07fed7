// Works out which moves the players kept, from what they typed and what was printed. It checks each
// answer to `hint` and `undo` on the way, and uses none of the game's code.

const refusals: List<Text> = ["There's no ", "There's a spill", "You're at", "Your "]

// `reply` is all that was printed between this question and the next.
pub data Exchange { question: Text, command: Text, reply: Text = "" }

pub fn exchanges(transcript: Str, input: Str) -> List<Exchange> {
  commands = input.lines()
  var found = List<Exchange>()
  for line in transcript.lines() {
    if line.contains("? (") {
      found.push(Exchange { question: line, command: commands[found.size] })
    } else if edit found.last() is some(latest) {
      latest.reply.add("{line}\n")
    }
  }

  found
}

// The game has to have been finished. Its closing count is checked, and left out of the last reply.
pub fn kept_moves(played: [Exchange]) -> List<Exchange> {
  var kept = List<Exchange>(), scored = 0, undos_left = 3, hints = 0, undos = 0
  for at, exchange in played {
    reply = exchange.reply
    if exchange.command == "hint" {
      expect reply.starts_with("Hint: ") and reply.lines().size == 1
      hints += 1
    } else if exchange.command == "undo" and undos_left == 0 {
      expect reply == "No undos are left on this trip.\n"
    } else if exchange.command == "undo" and kept.size == scored {
      expect reply == "There's nothing to undo on this trip.\n"
    } else if exchange.command == "undo" {
      question = (kept.pop() else panic("a move stands")).question
      (undos_left, undos) = (undos_left - 1, undos + 1)
      expect reply.lines()[0]
        == "{question.cut(',').0} takes back a move ({undos_left} left this trip)."
      expect played[at + 1].question == question
    } else if not refusals.any(refusal => reply.starts_with(refusal)) {
      kept.push(exchange)
      if reply.contains("=== Scores") { (scored, undos_left) = (kept.size, 3) }
    }
  }

  edit last = kept.last() else panic("a game takes moves")
  counts = if hints + undos > 0 { "Hints: {hints}. Undos: {undos}.\n" } else { "" }
  last.reply = "{last.reply.strip_suffix(counts) else panic("the game ends with its counts")}"
  expect last.reply.lines().last() is some(verdict) and verdict.contains(" win")
  kept
}
