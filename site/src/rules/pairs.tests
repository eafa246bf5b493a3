test "a gap of exactly the limit isn't suspicious" {
  expect count_pairs([0, 2000], 2000) == 0
  expect count_pairs([0, 1999], 2000) == 1
}

test "every pair in a burst counts, and so do spikes at the same moment" {
  expect count_pairs([0, 500, 1000, 9000], 2000) == 3
  expect count_pairs([0, 1500, 3000], 2000) == 2
  expect count_pairs([7, 7, 7, 7], 2000) == 6
  expect count_pairs([], 2000) == 0
}
