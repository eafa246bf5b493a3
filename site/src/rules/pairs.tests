test "a gap of exactly the limit isn't suspicious" {
  expect count_pairs([0, 2000], 2000) == 0
  expect count_pairs([0, 1999], 2000) == 1
}

test "every pair in a burst counts, and so do spikes at the same moment" {
  expect count_pairs([0, 500, 1000, 9000], 2000) == 3
  expect count_pairs([0, 1500, 3000], 2000) == 2
  expect count_pairs([7, 7, 7, 7], 2000) == 6
  expect count_pairs([], 2000) == 0
}

test "stepping visits every pair that's counted" (moments: [u8; 12]) {
  times = moments.sorted().map(moment => Time(moment))
  var seen = List<(Size, Size)>()
  while next_pair(times, 20, seen.last()) is some(pair) and not seen.has(pair) { seen.push(pair) }
  expect seen.size == count_pairs(times, 20)
}
