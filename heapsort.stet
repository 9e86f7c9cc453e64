// Sorts without allocating. lib/sorted's `sort_unstable` does that too, but it doesn't claim that
// its result is in order, which the proofs about the lookout's lists need.

must not panic

pub fn sort(edit keys: [Int]) {
  for top in reverse 0..keys.size / 2 { sift_down(edit keys, top, keys.size) }
  for end in reverse 0..keys.size {
    keys.swap(0, end)
    sift_down(edit keys, 0, end)
  }
}

// Moves a key down the heap in `keys[..end]`, until neither of its children is greater.
fn sift_down(edit keys: [Int], top: Size, end: Size) {
  require end <= keys.size

  var parent: Int = top
  while 2 * parent + 1 < end {
    left = 2 * parent + 1
    child = if left + 1 < end and keys[left + 1] > keys[left] { left + 1 } else { left }
    if keys[parent] >= keys[child] { return }
    keys.swap(parent, child)
    parent = child
  }
}

test "it agrees with std's sort" (keys: List<Int>) {
  var mine = copy keys
  sort(edit mine)
  expect mine == keys.sorted()
}
