// Follows a game from its printed lines alone, as a person would, and checks every picture, risk
// and score against what the earlier lines have told. It uses none of the game's code.
import ../every_order { haul }

const names: List<Text> = ["Pip", "Mabel", "Gus", "Tilly"]

data Player {
  left: List<Text> = [],
  right: List<Text> = [],
  pile: List<Text> = [],
  total: Int = 0,
  is_home: Bool = false,
}

pub fn check_transcript(transcript: Str, hamsters: Size, open_cheeks: Bool) {
  var players = List.filled(hamsters, Player {})
  lines = transcript.lines()
  for at, line in lines {
    words = line.words().map(word => word.trim_chars(ascii_set(".,!:")).trim_suffix("'s"))
    seat = names.find_where(name => words.has(name))
    if words is ["Dish", ..] {
      player = players[asked(lines[at..])]
      totals = List.filled_by(hamsters, who => "{names[who]} {players[who].total}").join(", ")
      expect lines[at - 1] == "  Haul: {haul(player.left, player.right)}. Totals: {totals}"
    } else if seat is some(who) and line.contains("=") {
      is_open = open_cheeks or who == asked(lines[at..])
      players[who].check_portrait(line, is_open)
    } else if seat is some(who) {
      players[who].follow(words, lines.get(at + 1) else "")
    } else if words is ["Spill", "risk", ..] {
      player = players[asked(lines[at..])]
      expect line == "  Spill risk: left {player.risk(1, 0)}, right {player.risk(0, 1)}"
    }
  }

  verdict = lines.last() else panic("a game prints something")
  expect verdict.contains(" win")
  for seat, player in players {
    expect verdict.contains(names[seat]) == players.all(rival => rival.total <= player.total)
  }
}

// The seat that the next question is put to.
fn asked(lines: [Str]) -> Size {
  question = lines.first_where(line => line.contains("? (")) else panic("a question follows")
  names.find_where(name => question.starts_with(name)) else panic("it names a hamster")
}

fn Player.follow(edit self, words: [Str], next_line: Str) {
  match words {
    [_, "tucks", "the", food, "in", "on", "the", side] => {
      @cheek(side).push(food)
      expect next_line.contains("wobble") == (@strain() > 0)
    }
    [_, "cheeks", "wobble", _, _, _, roll, _, _, _, _, strain, outcome, ..] => {
      is_spill = (roll.to_int() else panic("a roll is a number")) <= @strain()
      expect strain == "{@strain()}" and (outcome == "Splutter") == is_spill
      expect next_line.contains("pops out") == is_spill
    }
    ["The", food, "pops", "out", "of", _, side, "cheek"] => {
      expect @cheek(side).pop() == food
      expect next_line.contains("pops out") == (@strain() > 0)
    }
    [_, "grabs", "the", "spilled", food, _, _, _, _, _, _, side] => @cheek(side).push(food)
    [_, "scurries", "home"] => @is_home = true
    [_, "unloads", ..] => for side in words[2..] {
      @pile.push(@cheek(side).pop() else panic("that cheek has a morsel"))
    }
    [_, total, points, ..] if points.starts_with("+") => {
      runs = @pile.chunks_by(food => food).map(run => run.size)
      earned = runs.sum(length => length * (length + 1) / 2)
      expect @left.is_empty() and @right.is_empty()
      expect points == "+{earned}" and total == "{@total + earned}"
      self = Player { total: @total + earned }
    }
    else => {}
  }
}

fn Player.cheek(self, side: Str) -> edit List<Text> {
  if side is "left" | "L" { @left } else { @right }
}

fn Player.strain(self, more_left: Int = 0, more_right: Int = 0) -> Int {
  (left, right) = (@left.size + more_left, @right.size + more_right)
  [left - 4, right - 4, left - right - 2, right - left - 2].sum(excess => max(excess, 0))
}

fn Player.risk(self, more_left: Int, more_right: Int) -> Text {
  faces = [1, 2, 3, 4, 5, 6].count(roll => roll <= @strain(more_left, more_right))
  if faces == 0 { "safe" } else { "{faces} in 6" }
}

fn Player.check_portrait(self, line: Str, is_open: Bool) {
  expect line.contains("({shown(@left, is_open).join(" ")} =")
  expect line.contains("= {shown(@right, is_open).reversed().join(" ")})")
  expect line.ends_with("at home") == @is_home
}

fn shown(cheek: [Text], is_open: Bool) -> List<Text> {
  var labels: List<Text> = copy cheek
  if not is_open {
    for at in 0..cheek.size - 1 { labels[at] = "?" }
  }

  labels
}
