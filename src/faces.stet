// A set of a die's faces. It's kept as ranges, since it's built before the state limit is checked,
// and a die may have more faces than would fit in memory.
part proofs/faces

pub data FaceRange { low: Int, high: Int } where 1 <= low <= high

// The ranges are in order, and don't overlap.
pub type Faces { pub readonly ranges: List<FaceRange> }
  claim are_apart(@ranges)

spec fn are_apart(ranges: [FaceRange]) -> Bool {
  every later in 0..ranges.size {
    every earlier in 0..later { ranges[earlier].high < ranges[later].low }
  }
}

pub spec fn covers(ranges: [FaceRange], face: Int) -> Bool {
  any range in ranges { range.low <= face <= range.high }
}

pub spec fn Faces.has(self, face: Int) -> Bool { covers(@ranges, face) }

pub fn Faces.new(listed: [FaceRange]) -> Faces {
  // It has the faces that were listed, and no others.
  claim every face: Int { result.has(face) == covers(listed, face) }

  var ranges = List<FaceRange>(), highest = 0
  sorted = listed.sorted_by(each => each.low)
  for at, range in sorted {
    invariant every each in ranges { each.high <= highest }
    invariant every face: Int { covers(ranges, face) == covers(sorted[..at], face) }
    invariant every later in at..sorted.size {
      every face in sorted[later].low..=highest { covers(ranges, face) }
    }

    if range.high <= highest { continue }
    ranges.push(FaceRange { low: max(range.low, highest + 1), high: range.high })
    highest = range.high
  }

  Faces { ranges }
}

pub fn Faces.count(self) -> Int {
  // On any die that has all of these faces, each of them counts once.
  claim every sides: Int {
    if every range in @ranges { range.high <= sides } { result == faces_covered(@ranges, sides) }
  } by {
    ranges_count_each_face_once(@ranges, sides)
  }

  @ranges.sum(range => range.high - range.low + 1)
}

pub fn Faces.is_empty(self) -> Bool { @ranges.is_empty() }

// Returns the lowest of these faces that's in `range`.
pub fn Faces.first_in(self, range: FaceRange) -> Int? {
  claim if result is some(face) { @has(face) and range.low <= face <= range.high }
  claim if result is none {
    every face in range.low..=range.high { not @has(face) }
  }

  next = try @ranges.get(@ranges.partition_point(each => each.high < range.low))
  if next.low <= range.high { max(next.low, range.low) } else { none }
}

pub fn Faces.contains(self, face: Int) -> Bool {
  require face >= 1
  claim result == @has(face)

  @first_in(FaceRange { low: face, high: face }) is not none
}

// How many of the faces from 1 to `sides` are in one of the ranges.
pub spec fn faces_covered(ranges: [FaceRange], sides: Int) -> Int {
  range_list(1, sides + 1).count(face => covers(ranges, face))
}

test "a face that's listed twice counts once" {
  listed = [(7, 9), (1, 4), (2, 3), (4, 5), (8, 8)]
  expect Faces(listed.map(((low, high)) => FaceRange { low, high })).count() == 8
}

test "the lowest face in a range is found, if there is one" {
  faces = Faces([FaceRange { low: 7, high: 9 }, FaceRange { low: 2, high: 3 }])
  for low in 1..=11 {
    for high in low..=11 {
      first = [2, 3, 7, 8, 9].first_where(face => low <= face <= high)
      expect faces.first_in(FaceRange { low, high }) == first
    }
  }
}
