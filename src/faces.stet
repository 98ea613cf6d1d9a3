// A set of a die's faces. It's kept as ranges, since it's built before the state limit is checked,
// and a die may have more faces than would fit in memory.

pub data FaceRange { low: Int, high: Int } where 1 <= low <= high

// The ranges are in order, and don't overlap.
pub type Faces { pub readonly ranges: List<FaceRange> }

pub fn Faces.new(listed: [FaceRange]) -> Faces {
  var ranges = List<FaceRange>(), highest = 0
  for range in listed.sorted_by(each => each.low) {
    if range.high <= highest { continue }
    ranges.push(FaceRange { low: max(range.low, highest + 1), high: range.high })
    highest = range.high
  }

  Faces { ranges }
}

pub fn Faces.count(self) -> Int { @ranges.sum(range => range.high - range.low + 1) }

test "a face that's listed twice counts once" {
  listed = [(7, 9), (1, 4), (2, 3), (4, 5), (8, 8)]
  expect Faces(listed.map(((low, high)) => FaceRange { low, high })).count() == 8
}
