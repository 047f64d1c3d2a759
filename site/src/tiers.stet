// Stacking the things in a drawing, so that none covers another.

// The part of a drawing that something takes up, in percent from the left edge.
pub data Extent { left: F64, right: F64 }

// It's centered on `middle`, unless that would take it off the drawing.
pub fn Extent.around(middle: F64, width: F64) -> Extent {
  left = max(0.0, min(middle - width / 2.0, 100.0 - width))
  Extent { left, right: left + width }
}

pub fn Extent.width(self) -> F64 { @right - @left }

pub fn Extent.including(self, other: Extent) -> Extent {
  Extent { left: min(@left, other.left), right: max(@right, other.right) }
}

// Going from left to right, each takes the first tier that has room for it. They count from 0.
pub fn assign_tiers(extents: [Extent]) -> List<Int> {
  var tiers = List.filled(extents.size, 0), free_from = List<F64>()
  for i in List.filled_by(extents.size, at => at).sorted_by(at => extents[at].left) {
    tier = free_from.find_where(from => from <= extents[i].left) else free_from.size
    if tier == free_from.size { free_from.push(0.0) }
    free_from[tier] = extents[i].right
    tiers[i] = tier
  }

  tiers
}

// A drawing's labels are stacked for two widths, since what fits one fits any that's wider. Each
// drawing has a table of its own two, and passes them to its style sheet, which picks between them.
pub type Fit = narrow | roomy

// A thing's tier at each of those widths.
pub data Tier { narrow: Int = 0, roomy: Int = 0 }

// `extent_of` gives the room that the thing at an index needs.
pub fn assign_for_each_fit(count: Size, extent_of: fn(Size, Fit) -> Extent) -> List<Tier> {
  narrow = assign_tiers(List.filled_by(count, i => extent_of(i, :narrow)))
  roomy = assign_tiers(List.filled_by(count, i => extent_of(i, :roomy)))
  List.filled_by(count, i => Tier { narrow: narrow[i], roomy: roomy[i] })
}

test "no two things on one tier overlap" (drawn: List<(u8, u8)>) {
  extents = drawn.map(((middle, width)) => Extent.around(F64(middle % 101), F64(1 + width % 100)))
  tiers = assign_tiers(extents)
  for i, one in extents {
    expect 0.0 <= one.left and one.right <= 100.0
    for j, other in extents[..i] {
      expect tiers[i] != tiers[j] or one.right <= other.left or other.right <= one.left
    }
  }
}

expect assign_tiers([80.0, 25.0, 20.0].map(middle => Extent.around(middle, 10.0))) == [0, 1, 0]

test "two labels that share a tier when there's room don't when it's narrow" {
  tiers = assign_for_each_fit(2, (i, fit) => {
    Extent.around(20.0 + 15.0 * F64(i), if fit is :narrow { 20.0 } else { 10.0 })
  })

  expect tiers == [Tier { narrow: 0, roomy: 0 }, Tier { narrow: 1, roomy: 0 }]
}
