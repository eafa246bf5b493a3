// A row of places that can be marked, and counted by range in logarithmic time (a Fenwick tree). It
// keeps the search for suggestions quick even when thousands of spikes share one moment.

pub type Marks { sums: List<Int> }

pub fn Marks.new(size: Size) -> Marks { Marks { sums: List.filled(size, 0) } }

pub fn Marks.mark(edit self, place: Size) {
  var at: Int = place
  while at < @sums.size {
    @sums[at] += 1
    at |= at + 1
  }
}

pub fn Marks.count_between(self, from: Int, to: Int) -> Int {
  @count_before(to) - @count_before(from)
}

fn Marks.count_before(self, place: Int) -> Int {
  var count = 0, end = place
  while end > 0 {
    count += @sums[end - 1]
    end &= end - 1
  }

  count
}

test "it counts as a plain list would" (places: List<u8>, from: u8, to: u8) {
  var marks = Marks(256)
  for place in places { marks.mark(place) }
  (low, high) = (min(from, to), max(from, to))
  expect marks.count_between(low, high) == places.count(place => low <= place < high)
}
