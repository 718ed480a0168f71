import random
import ./exact { any_span, any_star, any_time, seconds_of }

fn fold_for(rates: [Str], start: Str, interval: Str, bins: Int) -> Fold {
  model = Model.new(Seconds.parse("0"), rates)
  Fold.new(model, Seconds.parse(start), Seconds.parse(interval), bins)
}

fn noise(count: Size) -> List<i16> {
  var rng = random.new(7)
  List.filled_by(count, _ => i16.wrap(rng.next()))
}

const recording = noise(20_000)

// The plain version never uses rows.
fn Fold.plain_add<T: Sample>(edit self, samples: [T]) {
  var done: Size = 0
  while done < samples.size { done += @add_one_by_one(samples[done..]) }
}

test "rows give the plain version's profile, through any batches and gaps" (seed: u64) {
  var rng = random.new(seed)
  model = any_star(edit rng).model()
  start = seconds_of(any_time(edit rng, min(model.reach() / 2, 1 << 31)))
  interval = seconds_of(any_span(edit rng, rng.between(-20, -10)).add_int(1))
  var fold = Fold.new(model, start, interval, rng.between(1, 1 << rng.between(0, 8)))
  fold.skip(min(1_000_000, fold.stepper.samples_in_reach / 2))  // So that rows are worth starting
  var plain = copy fold
  for _ in 0..4 {
    fold.samples_to_wait = 0
    batch =
      recording[..min(rng.below(4000), (fold.stepper.samples_in_reach - fold.next_sample) / 2)]
    match rng.below(8) {
      0 => {
        fold.skip(batch.size)
        plain.skip(batch.size)
        continue
      }
      1 => fold.add(batch.map(sample => i32(sample)))
      else => fold.add(batch)
    }

    plain.plain_add(batch)
    expect fold.next_sample == plain.next_sample and fold.profile() == plain.profile()
  }
}

test "a real star is folded in rows, whatever the type of its narrow samples" {
  var fold =
    fold_for(["29.946923", "-3.77535e-10", "1.1147e-20"], "1e9", "64e-6", each(1, 64, 1000))
  var plain = copy fold
  unsigned = recording.map(sample => u16.wrap(sample))
  bytes = recording.map(sample => u8.wrap(sample))
  signed_bytes = recording.map(sample => i8.wrap(sample))
  fold.add(recording)
  fold.add(unsigned)
  fold.add(bytes)
  fold.add(signed_bytes)
  plain.plain_add(recording)
  plain.plain_add(unsigned)
  plain.plain_add(bytes)
  plain.plain_add(signed_bytes)
  expect fold.rows is not none and fold.profile() == plain.profile()
}

// The lead is 1.16415321827e-10 turns. So with it, one sample in 625 is on an edge, or nearer to
// one than any bound can settle.
test "a sample that stepping only just puts in a bin is put in the same one by rows" {
  phase = each("-1.2e-10", "-1.16415321827e-10", "-1.16415321826e-10", "-1.1e-10")
  model = Model.new(Seconds.parse("0"), ["100"], phase)
  var fold = Fold.new(model, Seconds.parse("0"), Seconds.parse("64e-6"), each(64, 127))
  fold.skip(1_000_000)
  var plain = copy fold
  for batch in recording.chunks(each(7, 10_000)) { fold.add(batch) }
  plain.plain_add(recording)
  expect fold.samples_to_wait <= 0 and fold.profile() == plain.profile()
}

test "rows go right up to the last sample that's in reach, or that can be numbered" {
  (rates, start, interval, problem) = each(
    (["716.123"][..], "4503599627370000", "64e-6", Problem.out_of_reach),
    (["1e-9", "-1e-14"][..], "18014398509481000", "64e-6", Problem.out_of_reach),  // Backward
    (["716123.456"][..], "0", "64e-9", Problem.too_many_samples),
  )
  var fold = fold_for(rates, start, interval, each(1, 100))
  fold.skip(fold.stepper.samples_in_reach - recording.size)
  var plain = copy fold
  fold.add(recording[..recording.size - 1])
  expect fold.rows is not none

  fold.add(recording.last_items(1))
  plain.plain_add(recording)
  expect fold.add(recording[..1]) fails refusal and refusal == problem
  expect fold.profile() == plain.profile()
}

test "rows that keep being cut short are tried less and less often" {
  var fold = fold_for(["641.92822458211"], "0", "64e-6", 128), tries = 0
  for _ in 0..200 {
    fold.add(recording[..1000])
    tries += Int(fold.rows is not none)
    fold.skip(1)
  }

  expect 1 <= tries <= 5
}

test "a short observation isn't folded in rows, but a longer one comes to be" {
  var fold = fold_for(["641.92822458211"], "0", "64e-6", 128)
  fold.add(recording[..each(1, 4095, 5000)])
  expect fold.rows is none

  for _ in 0..5 { fold.add(recording) }
  expect fold.rows is not none
}

// A turn takes 16 samples, and each is in the middle of a sixteenth, so none is ever borderline.
test "no sample is lost or wrapped when rows restart at a limit" {
  set_time_limit(120s)
  (width, bins, limit) = each(
    (16, 16, 16 << 15),   // The limit on rows
    (4096, 1, 1 << 23),   // On the samples in a bin
    (4096, 16, 1 << 25),  // On all the samples
  )
  var fold = fold_for(["1"], "0.03125", "0.0625", bins)
  layout = Layout.best(fold.stepper, 0) else panic("rows pay for this star")
  fold.rows = Rows.new(fold.stepper, 0, Layout { ..layout, width })

  batch = List.filled(1 << 16, u16.max_value())
  for _ in 1..limit / batch.size { fold.add(batch) }
  fold.add(batch[1..])
  expect fold.rows is not none

  var at_limit = copy fold
  at_limit.add(batch[..1])
  expect at_limit.rows is none

  fold.add(batch[..20_001])
  count = (limit + 20_000) / bins
  expect fold.rows is not none
  expect fold.profile()
    == Profile { sums: List.filled(bins, i128(65_535) * count), counts: List.filled(bins, count) }
}

// Says that two folds have the same answers, and will go on in the same way.
fn Fold.is_like(self, other: Fold) -> Bool {
  @profile() == other.profile()
    and (@next_sample, @folded) == (other.next_sample, other.folded)
    and (@rows is none, @samples_to_wait) == (other.rows is none, other.samples_to_wait)
}

test "a batch's time leaves the fold as a skip would, and so keeps rows if there's no gap" {
  var timed = fold_for(["641.92822458211"], "0", "64e-6", 128)
  timed.skip(1_000_000)
  timed.add(recording)
  expect timed.rows is not none

  var skipped = copy timed
  (gap, batch) = (each(0, 1, 4096, 1 << 50), recording[..each(0, 1, 20_000)])
  timed.add_at(Seconds.parse("{64 * (timed.next_sample + gap)}e-6"), batch)
  skipped.skip(gap)
  skipped.add(batch)
  expect timed.is_like(skipped)
}

test "a refused batch leaves the fold as it was, with its rows" {
  var fold = fold_for(["716.123"], "4503599627370000", "64e-6", 100)
  fold.skip(1_000_000)
  fold.add(recording)
  expect fold.rows is not none

  // The reach ends 496 s after the start.
  before = copy fold
  time = each("0", "4503599627370000.000032", "4503599627370495", "4503599627370497")
  expect fold.add_at(Seconds.parse(time), recording) fails
  expect fold.is_like(before)
}

test "so does a repeat, with a time or without" {
  var fold = fold_for(["641.92822458211"], "0", "64e-6", 128)
  fold.add_at(Seconds.parse("65.28"), recording[..1].map(sample => i32(sample)))
  fold.add_at(Seconds.parse("64"), recording[1..])  // This leaves a gap of one sample.
  expect fold.rows is not none

  before = copy fold
  expect fold.add(recording[..2]) fails :already_folded
  expect fold.add([i32(1), i32(2)]) fails :already_folded
  expect fold.add_at(Seconds.parse(each("63", "64", "65.28")), recording) fails :already_folded
  expect fold.is_like(before)
}
