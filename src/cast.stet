// Who sits in each seat.

pub data Character { name: Text }

pub const cast: List<Character> = [
  Character { name: "Pip" },
  Character { name: "Mabel" },
  Character { name: "Gus" },
  Character { name: "Tilly" },
]
