// Sorts without allocating. lib/sorted's `sort_unstable` does that too, but it doesn't claim that
// its result is in order, which the proofs in ranked_list.stet need.

must not panic

pub fn sort(edit keys: [Int]) {
  claim is_permutation(keys, old keys) and keys.size == old keys.size
  claim every i in 0..keys.size {
    every j in i..keys.size { keys[i] <= keys[j] }
  }

  for top in reverse 0..keys.size / 2 {
    invariant is_permutation(keys, old keys) and is_heap_from(keys, top, keys.size)

    sift_down(edit keys, top, keys.size)
  }

  for end in reverse 0..keys.size {
    // The heap is before `end`, and the greatest keys are in order after it.
    invariant is_heap_from(keys, 0, end)
    invariant every j in end..keys.size {
      every i in 0..j { keys[i] <= keys[j] }
    }

    proof root_is_greatest(keys, end + 1)
    keys.swap(0, end)
    sift_down(edit keys, 0, end)
  }
}

// Moves a key down the heap in `keys[..end]`, until neither of its children is greater.
fn sift_down(edit keys: [Int], top: Size, end: Size) {
  require end <= keys.size
  proved require is_heap_from(keys, top + 1, end)

  claim is_permutation(keys, old keys) and is_heap_from(keys, top, end)
  claim every i in end..keys.size { keys[i] == old keys[i] }
  claim every i in 0..end {
    any j in 0..end { keys[i] == old keys[j] }
  }

  var parent: Int = top
  while 2 * parent + 1 < end {
    // Only the moving key may be out of place, and its children would fit under its parent.
    invariant every i in 2 * top + 1..end {
      if (i - 1) / 2 != parent {
        keys[i] <= keys[(i - 1) / 2]
      } else {
        parent == top or keys[i] <= keys[(parent - 1) / 2]
      }
    }

    left = 2 * parent + 1
    child = if left + 1 < end and keys[left + 1] > keys[left] { left + 1 } else { left }
    if keys[parent] >= keys[child] { return }
    keys.swap(parent, child)
    parent = child
  }
}

// Whether no key from `top` on has a greater child before `end`.
spec fn is_heap_from(keys: [Int], top: Int, end: Int) -> Bool {
  0 <= top and end <= keys.size and every i in 2 * top + 1..end { keys[i] <= keys[(i - 1) / 2] }
}

proof fn root_is_greatest(keys: [Int], end: Int) {
  require is_heap_from(keys, 0, end)

  claim every i in 0..end { keys[i] <= keys[0] }

  if end > 1 { root_is_greatest(keys, end - 1) }
}

test "it agrees with std's sort" (keys: List<Int>) {
  var mine = copy keys
  sort(edit mine)
  expect mine == keys.sorted()
}
