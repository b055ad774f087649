import json { Json }

// Left and right are always the viewer's. Each side of the head has a cutter of its own, and
// `title` is what that one is called.
pub table Side | title: Str | sign: F64 {
  left         | "Ruby"     | -1.0
  right        | "Cobalt"   | 1.0
}

Side is Json

pub fn Side.other(self) -> Side {
  if self == :left { :right } else { :left }
}

// One of something for each side.
pub data Both<T> { left: T, right: T }

pub fn Both.on(self, side: Side) -> edit T {
  if side == :left { @left } else { @right }
}

pub fn both<T>(make: fn(Side) -> T) -> Both<T> { Both { left: make(:left), right: make(:right) } }
