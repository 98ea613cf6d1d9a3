part of faces

proof fn ranges_count_each_face_once(ranges: [FaceRange], sides: Int) {
  require are_apart(ranges), every range in ranges { range.high <= sides }
  claim ranges.sum(range => range.high - range.low + 1) == faces_covered(ranges, sides)

  if ranges.size == 0 { return }
  ranges_count_each_face_once(ranges[..ranges.size - 1], sides)
  last_range_adds_its_faces(ranges, sides)
}

proof fn last_range_adds_its_faces(ranges: [FaceRange], sides: Int) {
  require are_apart(ranges), ranges.size > 0
  decreases sides

  spec last = ranges[ranges.size - 1]
  claim faces_covered(ranges, sides)
    == faces_covered(ranges[..ranges.size - 1], sides)
      + max(min(last.high, sides) - last.low + 1, 0)

  if sides > 0 { last_range_adds_its_faces(ranges, sides - 1) }
}
