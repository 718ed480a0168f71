type Bin = u32 where it < 3

test "a tally agrees with plain sums" (batches: List<List<(i32, Bin)>>) {
  var tally = Tally.new(3), sums = [i128(0); 3], counts = [0; 3]
  for batch in batches {
    tally.add(batch.map(entry => entry.0), batch.map(entry => u32(entry.1)))
    for (sample, bin) in batch {
      sums[bin] += sample
      counts[bin] += 1
    }

    expect tally.profile() == Profile { sums: copy sums[..], counts: copy counts[..] }
  }
}

test "a bin stays exact when its cells fill up with extreme samples" {
  sample = each(i32.min_value(), i32(-1), i32.max_value())
  batch_size = each(3, 4001)
  samples = List.filled(batch_size, sample)
  bins = List.filled(batch_size, u32(1))

  var tally = Tally.new(2), count = 0
  while count < 300_000 {
    tally.add(samples, bins)
    count += batch_size
  }

  expect tally.profile() == Profile { sums: [0, i128(sample) * count], counts: [0, count] }
}

test "narrow samples keep their signs" {
  var tally = Tally.new(4)
  tally.add([u8(255)], [0])
  tally.add([i8(-128)], [1])
  tally.add([u16(65_535)], [2])
  tally.add([i16(-32_768)], [3])
  expect tally.profile().sums == [255, -128, 65_535, -32_768]
}

test "an empty bin has no mean" {
  var tally = Tally.new(2)
  tally.add([i8(-3), i8(8)], [1, 1])
  expect tally.profile().mean(0) is none and tally.profile().mean(1) == 2.5
}
