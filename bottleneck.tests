// Item 4 only waits for item 3, which item 2 could replace but for item 1, which item 0 could
// replace but for item 5. Items 6 and 7 have nothing to do with those.
fn chain() -> List<Candidate> {
  [
    Candidate { item: 0, first: :blocked_by([5]), second: :blocked_by([1]) },
    Candidate { item: 2, first: :blocked_by([1]), second: :blocked_by([3, 7]) },
    Candidate { item: 4, first: :blocked_by([3]), second: :free },
    Candidate { item: 6, first: :free, second: :blocked_by([7]) },
  ]
}

test "a bottleneck follows a chain of swaps, in whatever order the candidates come" {
  none_required = List.filled(8, false)
  expect find(chain(), none_required) == [0, 1, 2, 3, 4, 5]
  expect find(chain().reversed(), none_required) == [0, 1, 2, 3, 4, 5]
}

test "a chain stops short of a required item" {
  expect find(chain(), List.filled_by(8, item => item == 1)) == [2, 3, 4]
}
