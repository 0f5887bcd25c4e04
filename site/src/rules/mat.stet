// The lake is divided into columns, and a mat lies on a run of whole ones.

pub const columns = 25

// The mooring stake goes down through this column.
pub const anchor = 12

// A line between two columns. Edge 3 has column 2 on its left and column 3 on its right.
pub type Edge = Int where 0 <= it <= columns

// The columns from `left` up to, but not including, `right`.
pub data Span { left: Edge, right: Edge } where left <= right

pub fn Span.width(self) -> Int { @right - @left }

pub fn Span.covers(self, column: Int) -> Bool { @left <= column < @right }

// A span that only ends at a seam doesn't cross it.
pub fn Span.crosses(self, seam: Int) -> Bool { @left < seam < @right }

pub fn Span.contains(self, other: Span) -> Bool { @left <= other.left and other.right <= @right }

pub fn Span.overlaps(self, other: Span) -> Bool {
  claim result == any column in 0..columns { @covers(column) and other.covers(column) }

  shared = max(@left, other.left)
  @covers(shared) and other.covers(shared)
}

// How many of this span's columns the other doesn't cover.
pub fn Span.width_outside(self, other: Span) -> Int {
  claim result
    == range_list(0, columns).count(column => @covers(column) and not other.covers(column))

  proof counts_outside(self, other, columns)
  @width() - max(min(@right, other.right) - max(@left, other.left), 0)
}

proof fn counts_outside(span: Span, other: Span, end: Size) {
  spec right = min(span.right, end)
  claim range_list(0, end).count(column => span.covers(column) and not other.covers(column))
    == max(right - span.left, 0) - max(min(right, other.right) - max(span.left, other.left), 0)

  if end > 0 { counts_outside(span, other, end - 1) }
}

// A mat never changes once it's laid. Its age is read from `laid_at`, on its island's clock.
pub data Mat { span: Span, laid_at: Int } where span.left < span.right
