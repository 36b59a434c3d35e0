// Boulders, and the piles that they make on a cell.

pub table Side | title: Str {
  gold         | "Gold"
  teal         | "Teal"
}

pub fn Side.other(self) -> Side {
  claim result != self

  if self == :gold { :teal } else { :gold }
}

pub type Weight = Int where 1 <= it <= 3

// The id lets a picture follow one boulder from cell to cell.
pub data Boulder { key id: Int, side: Side, weight: Weight }

pub type Pile = empty | loose(Boulder) | stack(under: Boulder, over: Boulder)

// From the bottom up.
pub fn Pile.boulders(self) -> List<Boulder> {
  match self {
    :empty => []
    :loose(boulder) => [boulder]
    :stack(under, over) => [under, over]
  }
}

pub fn Pile.top(self) -> Boulder? {
  claim result == @boulders().last()

  match self {
    :empty => none
    :loose(boulder) | :stack(_, boulder) => boulder
  }
}

pub fn Pile.is_stack(self) -> Bool { self is :stack(_, _) }

pub fn Pile.weight(self) -> Int {
  claim result == @boulders().sum(boulder => boulder.weight)

  match self {
    :empty => 0
    :loose(boulder) => boulder.weight
    :stack(under, over) => under.weight + over.weight
  }
}

pub fn Pile.count(self, side: Side) -> Int {
  claim result == @boulders().count(boulder => boulder.side == side)

  match self {
    :empty => 0
    :loose(boulder) => Int(boulder.side == side)
    :stack(under, over) => Int(under.side == side) + Int(over.side == side)
  }
}

pub fn Pile.with_top(self, boulder: Boulder) -> Pile {
  require not @is_stack()
  claim result.boulders() == @boulders() + [boulder]

  if self is :loose(under) { :stack(under, boulder) } else { :loose(boulder) }
}

pub fn Pile.without_top(self) -> Pile {
  claim if @top() is some(top) { result.boulders() + [top] == @boulders() }

  if self is :stack(under, _) { :loose(under) } else { :empty }
}
