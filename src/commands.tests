test "every tuck can be typed in full or by its initials" {
  food = each(Food.all)
  side = each(Side.all)
  expected = Command.play(:tuck(food, side))
  expect parse("{food.name} {side.name}") == expected
  expect parse("  {food.name[..2].upper_ascii()}\t{side.name[..1]} ") == expected
  expect parse("{food.name[..1]}{side.name[..1]}") == expected
}

test "a food's name alone unloads it, however it's shortened" {
  food = each(Food.all)
  for size in 1..=food.name.size {
    expect parse(food.name[..size]) == :play(:unload_food(food))
    expect parse(" {food.name[..size].upper_ascii()}\t") == :play(:unload_food(food))
  }
}

test "commands of one word" {
  expect parse("l") == :play(:unload(:left))
  expect parse("ri") == :play(:unload(:right))
  expect parse("Home") == :play(:go_home)
  expect parse("pass") == :play(:pass)
  expect parse("auto") == :play(:unload_best)
  expect parse(" HINT\t") == :hint
  expect parse("  Undo ") == :undo
  expect parse("?") == :help
  expect parse("quit") == :quit
}

test "nothing else is taken for a move" {
  expect parse(each("", " ", "berries", "corn up", "corns left", "corn left now", "é", "h", "xl"))
    is none
}

test "no line makes the parser panic" (line: Text) { _ = parse(line) }
