// The ogre's four hands, and how a spin carries an answer from one to another.

// The hands stand in a ring, in this order.
pub table Hand | label: Str {
  name         | "NAME"
  fear         | "FEAR"
  supper       | "SUPPER"
  home         | "HOME"
}

// How many hands everything slips along. Four would be no muddle at all.
pub type Spin = Int where 1 <= it <= 3

// Returns the hand where this hand's answer lands.
pub fn Hand.after(self, spin: Spin) -> Hand {
  claim Int(result) == (Int(self) + spin) % 4
  claim result != self

  Hand.all[(Int(self) + spin) % Hand.all.size]
}

// Returns the hand whose answer lands in this one.
pub fn Hand.before(self, spin: Spin) -> Hand {
  claim result.after(spin) == self

  @after(Hand.all.size - spin)
}

// Returns a value for each hand, in the ring's order.
pub inline fn for_each_hand<T>(value: fn(Hand) -> T) -> [T; 4] {
  [value(:name), value(:fear), value(:supper), value(:home)]
}

test "a spin of one moves along the ring, and HOME wraps round to NAME" {
  expect Hand.all.map(hand => hand.after(1)) == [:fear, :supper, :home, :name]
}

test "a spin of two makes the spec's muddle" {
  expect Hand.supper.after(2) == :name
  expect Hand.home.after(2) == :fear
  expect Hand.name.after(2) == :supper
}
