// The words that every other module shares: the two servers, blocks, regions and writes.

pub type Side = a | b

pub fn Side.other(self) -> Side {
  if self is :a { :b } else { :a }
}
