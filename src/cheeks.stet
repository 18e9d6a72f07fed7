// A hamster's two stacks of food, and how close they are to spilling.
import ./foods { Food }

// A cheek is overfull if it holds more morsels than this.
pub const comfortable_size = 4

// Cheeks are lopsided if they differ by more morsels than this.
pub const comfortable_gap = 2

pub type Side = left | right

// Each cheek's outermost morsel is the last in its list.
pub type Cheeks { pub readonly left: List<Food>, pub readonly right: List<Food> }
  // Nothing can reach past the outermost morsel.
  claim every method {
    differ_only_outside(old @left, @left) and differ_only_outside(old @right, @right)
  }

spec fn differ_only_outside(before: [Food], after: [Food]) -> Bool {
  kept = min(before.size, after.size)
  max(before.size, after.size) <= kept + 1 and before[..kept] == after[..kept]
}

pub fn Cheeks.new(take left: List<Food> = [], take right: List<Food> = []) -> Cheeks {
  Cheeks { left, right }
}

pub fn Cheeks.on(self, side: Side) -> [Food] {
  match side {
    :left => @left
    :right => @right
  }
}

pub fn Cheeks.size(self) -> Int { @left.size + @right.size }

pub spec fn Cheeks.count(self, food: Food) -> Int { @left.count_of(food) + @right.count_of(food) }

pub spec fn Cheeks.has_outermost(self, food: Food) -> Bool {
  @left.last() == food or @right.last() == food
}

// True if these cheeks are `inner` with one more morsel, which is outermost on this side.
pub spec fn Cheeks.extends(self, inner: Cheeks, side: Side, food: Food) -> Bool {
  match side {
    :left => @left == inner.left + [food] and @right == inner.right
    :right => @right == inner.right + [food] and @left == inner.left
  }
}

pub fn Cheeks.push(edit self, side: Side, food: Food) {
  claim @extends(old self, side, food)

  match side {
    :left => @left.push(food)
    :right => @right.push(food)
  }
}

// Returns these cheeks as they would be with one more morsel.
pub fn Cheeks.with_morsel(self, side: Side, food: Food) -> Cheeks {
  var fuller = copy self
  fuller.push(side, food)
  fuller
}

pub fn Cheeks.pop(edit self, side: Side) -> Food {
  require not @on(side).is_empty()
  claim (old self).extends(self, side, result)

  outermost = match side {
    :left => @left.pop()
    :right => @right.pop()
  }

  outermost else panic("the cheek isn't empty")
}

// The side that a spill comes from.
pub fn Cheeks.fuller_side(self) -> Side {
  if @left.size >= @right.size { :left } else { :right }
}

// Returns what a spill would leave of these cheeks, and the morsels that it would drop.
pub fn Cheeks.after_spill(self) -> (Cheeks, List<Food>) {
  claim result.0.size() + result.1.size == @size()

  var kept = copy self, dropped = List<Food>()
  while kept.strain() > 0 {
    decreases kept.size()

    dropped.push(kept.pop(kept.fuller_side()))
  }

  (kept, dropped)
}

pub fn Cheeks.strain(self) -> Int {
  claim result >= 0
  claim (result == 0) == @are_comfortable()

  strain_at(@left.size, @right.size)
}

// Returns the strain that there would be with one more morsel on this side.
pub fn Cheeks.strain_with(self, side: Side) -> Int {
  match side {
    :left => strain_at(@left.size + 1, @right.size)
    :right => strain_at(@left.size, @right.size + 1)
  }
}

// Counts each morsel by which cheeks are overfull, and each by which they're lopsided.
fn strain_at(left_size: Int, right_size: Int) -> Int {
  overfull = max(left_size - comfortable_size, 0) + max(right_size - comfortable_size, 0)
  lopsided = max((left_size - right_size).abs() - comfortable_gap, 0)
  overfull + lopsided
}

// True if a pick into one cheek or the other would risk no spill.
pub fn Cheeks.has_safe_side(self) -> Bool { Side.all.any(side => @strain_with(side) == 0) }

pub spec fn Cheeks.are_comfortable(self) -> Bool { is_comfortable(@left.size, @right.size) }

pub spec fn is_comfortable(left_size: Int, right_size: Int) -> Bool {
  left_size <= 4 and right_size <= 4 and -2 <= left_size - right_size <= 2
}
