type Number = Int where 0 <= it <= 30
type Count = Int where 0 <= it <= 4

test "only the gaps that are left take any room" (batches: List<(Number, Count)>) {
  var coverage = Coverage.new(), folded = Set<Int>()
  for (first, count) in batches {
    if coverage.has_any(first, count) { continue }
    coverage.add(first, count)
    for number in first..first + count { folded.add(number) }

    runs = folded.count(number => not folded.has(number - 1))
    expect coverage.gaps.size == max(runs - 1, 0)
  }
}
