fn items_of(bits: Int) -> List<Size> {
  List.filled_by(4, item => Size(item)).filter(item => (bits >> item) & 1 == 1)
}

fn bits_cross(a: Int, b: Int) -> Bool { a & b != 0 and a & b != a and a & b != b }

test "a crossing is found just if there is one, among any three groups of four items" {
  for all_bits in 0..1 << 12 {
    groups = [all_bits & 15, (all_bits >> 4) & 15, all_bits >> 8]
    if find_crossing(groups.map(items_of), 4) is some(found) {
      expect bits_cross(groups[found.first], groups[found.second])
      expect items_of(groups[found.first] & groups[found.second]).has(found.shared_item)
    } else {
      expect not groups.any(a => groups.any(b => bits_cross(a, b)))
    }
  }
}

test "a crossing is found deep inside groups that nest" {
  members: List<List<Size>> = [[2, 3], [0, 1, 2, 3, 4, 5], [5], [4, 3, 2, 1], [1, 2, 3], [2, 1]]
  expect find_crossing(members[1..], 6) is none
  expect find_crossing(members, 6) == Crossing { shared_item: 2, first: 0, second: 5 }
}
