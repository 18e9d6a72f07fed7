// Who sits in each seat, and how they play when the computer plays them.

pub data Character {
  name: Text,
  spite: F64,    // what a point that's denied to a rival is worth, against one of their own
  caution: F64,  // how much more a spilled point hurts than a new one pleases
  gloat: Text,   // what they do as they block a rival
}

pub const cast: List<Character> = [
  Character { name: "Pip", spite: 0.6, caution: 1.0, gloat: "twitches a whisker" },
  Character { name: "Mabel", spite: 0.75, caution: 1.0, gloat: "smiles sweetly" },
  Character { name: "Gus", spite: 0.5, caution: 0.4, gloat: "barges in" },
  Character { name: "Tilly", spite: 0.6, caution: 1.6, gloat: "squeaks an apology" },
]
