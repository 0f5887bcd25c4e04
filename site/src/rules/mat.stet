// The lake is divided into columns, and a mat lies on a run of whole ones.

pub const columns = 25

// The mooring stake goes down through this column.
pub const anchor = 12

// A line between two columns. Edge 3 has column 2 on its left and column 3 on its right.
pub type Edge = Int where 0 <= it <= columns

// The columns from `left` up to, but not including, `right`.
pub data Span { left: Edge, right: Edge } where left <= right

pub fn Span.width(self) -> Int { @right - @left }

pub fn Span.covers(self, column: Int) -> Bool { @left <= column < @right }

// A span that only ends at a seam doesn't cross it.
pub fn Span.crosses(self, seam: Int) -> Bool { @left < seam < @right }

pub fn Span.contains(self, other: Span) -> Bool { @left <= other.left and other.right <= @right }

pub fn Span.overlaps(self, other: Span) -> Bool {
  claim result == any column in 0..columns { @covers(column) and other.covers(column) }

  shared = max(@left, other.left)
  @covers(shared) and other.covers(shared)
}

// A mat never changes once it's laid. Its age is read from `laid_at`, on its island's clock.
pub data Mat { span: Span, laid_at: Int } where span.left < span.right
