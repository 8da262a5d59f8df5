// Finds where each label was given, for a sheet's marks and for the combined spans alike.

import ./stretches { Coverage, Extent, is_covered }

// The extents of the items that have each label.
pub fn extents_by_label<Item, Label: Key + Copy>(
  items: [Item],
  label_of: pure fn(Item) -> Label,
  extent_of: pure fn(Item) -> Extent,
) -> Map<Label, List<Extent>> {
  claim every label: Label {
    every extent: Extent {
      (result.get(label) is some(own) and own.has(extent))
        == any item in items { label_of(item) == label and extent_of(item) == extent }
    }
  }

  var extents = Map<Label, List<Extent>>()
  for at, next in items {
    invariant every label: Label {
      every extent: Extent {
        (extents.get(label) is some(own) and own.has(extent))
          == any item in items[..at] { label_of(item) == label and extent_of(item) == extent }
      }
    }

    extents.get_or_insert(label_of(next), []).push(extent_of(next))
  }

  extents
}

// The positions that have each label.
pub fn coverage_by_label<Label: Key + Copy>(
  extents: Map<Label, List<Extent>>,
) -> Map<Label, Coverage> {
  claim every label: Label {
    every position: Int {
      (result.get(label) is some(own) and own.has(position))
        == (extents.get(label) is some(given) and is_covered(given, position))
    }
  }

  var covered = Map<Label, Coverage>()
  for label, own in extents {
    invariant every done: Label {
      every position: Int {
        (covered.get(done) is some(one) and one.has(position))
          == (not _rest.has(done)
            and extents.get(done) is some(given)
            and is_covered(given, position))
      }
    }

    covered[label] = Coverage.new(own)
  }

  covered
}
