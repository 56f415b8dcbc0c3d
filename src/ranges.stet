// A set of record numbers, kept as the fewest ascending ranges.
import ./records { RecordNumber }

// Each range has its first number and its last.
pub type Ranges = List<(RecordNumber, RecordNumber)>

pub spec fn has(ranges: Ranges, number: Int) -> Bool {
  any range in ranges { range.0 <= number <= range.1 }
}

pub spec fn numbers(ranges: Ranges) -> [Int] {
  claim every number in result { has(ranges, number) }

  ranges.flat_map(range => range_list(range.0, range.1 + 1))
}

// Whether the ranges ascend, with a gap between each two, and all their numbers are below `end`.
pub spec fn is_tidy(ranges: Ranges, end: Int) -> Bool {
  (every range in ranges { range.0 <= range.1 < end })
    and every later in 0..ranges.size, i in 0..later { ranges[i].1 + 1 < ranges[later].0 }
}

// Adds a number that's higher than any that's there.
pub fn append(edit ranges: Ranges, number: RecordNumber) {
  claim if is_tidy(old ranges, number) {
    is_tidy(ranges, number + 1)
      and numbers(ranges) == numbers(old ranges) + [number]
      and every other: RecordNumber {
        has(ranges, other) == (other == number or has(old ranges, other))
      }
  }

  if ranges.last()?.1 == number - 1 {
    ranges[ranges.size - 1].1 = number
  } else {
    ranges.push((number, number))
  }
}

test "numbers that follow each other share a range" {
  var ranges: Ranges = []
  for number in [1, 2, 5, 7, 8, 9] { append(edit ranges, number) }
  expect ranges == [(1, 2), (5, 5), (7, 9)]
}
