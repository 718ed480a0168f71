// Samples that are given twice, as a user of the package sees them.

import pulsar { Fold, Profile, Seconds }
import ./helpers { add, add_at, exact_star, fold_from, is_just_above, one_hertz_fold }

test "a batch that repeats or overlaps an earlier one is refused, whatever its values" {
  var fold = one_hertz_fold()
  add_at(edit fold, "0", [1, 2, 3, 4])
  expect add_at(edit fold, "0", [1, 2, 3, 4]) fails :already_folded
  expect add_at(edit fold, "0.5", [30, 40, 50, 60]) fails :already_folded
  expect add_at(edit fold, "0.8", [9]) fails :already_folded
  expect fold.next_sample == 4

  add_at(edit fold, "1", [50, 60])
  expect fold.profile() == Profile { sums: [51, 62, 3, 4], counts: [2, 2, 1, 1] }
}

test "a batch with no time can't run on into one that's already folded" {
  var fold = one_hertz_fold()
  add_at(edit fold, "1", [10, 20, 30, 40])
  add_at(edit fold, "0", [1, 2, 3])
  expect add(edit fold, [4, 5]) fails :already_folded
  expect fold.next_sample == 3

  add(edit fold, [4])
  expect add(edit fold, [5]) fails :already_folded
  fold.skip(4)
  add(edit fold, [100])
  expect fold.profile() == Profile { sums: [111, 22, 33, 44], counts: [3, 2, 2, 2] }
  expect fold.next_sample == 9
}

test "samples that were skipped or refused can still be folded" {
  var fold = one_hertz_fold()
  add(edit fold, [1, 2])
  fold.skip(3)
  add(edit fold, [6])
  expect add_at(edit fold, "0.5", [3, 4, 5, 6]) fails :already_folded

  add_at(edit fold, "0.5", [3, 4, 5])
  expect fold.profile() == Profile { sums: [6, 8, 3, 4], counts: [2, 2, 1, 1] }
  expect fold.next_sample == 5
}

test "an empty batch and a skip can trim an overlap" {
  var fold = one_hertz_fold()
  add_at(edit fold, "0", [1, 2, 3, 4, 5, 6])
  add_at(edit fold, "1", [])
  expect fold.next_sample == 4

  add(edit fold, [])
  expect add(edit fold, [5, 6, 7, 8]) fails :already_folded
  fold.skip(2)
  add(edit fold, [7, 8])
  expect fold.profile() == Profile { sums: [6, 8, 10, 12], counts: [2, 2, 2, 2] }
  expect fold.next_sample == 8
}

// It's `one_hertz_fold` with an uncertain F0, for the tests that look at the smear.
fn fold_with_smear() -> Fold {
  fold_from(exact_star(["1"]).with_uncertainties(["0.001"]), "0", interval: "0.25")
}

test "a batch around an earlier one is refused, and leaves the smear as it was" {
  var fold = fold_with_smear()
  add_at(edit fold, "1", [1, 1, 1, 1])
  expect add_at(edit fold, "0", List.filled(12, i16(1))) fails :already_folded
  expect fold.next_sample == 8 and fold.profile().counts == [1, 1, 1, 1]
  expect is_just_above(fold.smear(), "0.00075")

  add_at(edit fold, "0", [1, 1, 1, 1])
  expect is_just_above(fold.smear(), "0.00175")
}

test "a repeat that's refused for another reason too keeps that reason" {
  var fold = one_hertz_fold()
  add_at(edit fold, "0", [1, 2, 3, 4])
  expect add_at(edit fold, "0.125", [1, 2]) fails :between_samples
  expect add_at(edit fold, "-0.25", [1, 2]) fails :before_start

  // This is the last sample that can be numbered.
  add_at(edit fold, "2305843009213693951.5", [1])
  expect add_at(edit fold, "2305843009213693951.5", [1]) fails :already_folded
  expect add_at(edit fold, "2305843009213693951.5", [1, 2]) fails :too_many_samples

  // This fold has only one sample in reach.
  model = exact_star(["716"])
  var late = fold_from(model, "{model.reach() - 1}")
  add(edit late, [1])
  add_at(edit late, "{model.reach() - 1}", [])
  expect add(edit late, [1, 2]) fails :out_of_reach
  expect add(edit late, [1]) fails :already_folded
}

test "a copy of a fold goes by its own samples, and merging counts those of both" {
  var fold = one_hertz_fold()
  add(edit fold, [1, 2])
  var other = copy fold
  add(edit fold, [3])
  add(edit other, [30])

  var profile = fold.profile()
  profile.merge(other.profile())
  expect profile == Profile { sums: [2, 4, 33, 0], counts: [2, 2, 2, 0] }
}

// These are small, so that batches often touch, overlap, or land in each other's gaps.
type Count = Int where 0 <= it <= 6
type Number = Int where 0 <= it <= 30
type Step = add(Count) | skip(Count) | add_at(Number, Count)

// Each sample's value is a bit of its own, so a profile's sums show just which samples it has.
fn marked(first: Int, count: Int) -> List<i32> {
  List.filled_by(count, i => i32(1) << ((first + i) / 4 % 31))
}

// Folds these samples in order, without ever going back.
fn fold_of(numbers: Set<Int>) -> Fold {
  var fold = fold_with_smear()
  for number in numbers.keys().sorted() {
    fold.skip(number - fold.next_sample)
    fold.add(marked(number, 1))
  }

  fold
}

fn Step.apply(self, edit fold: Fold) {
  match self {
    :add(count) => fold.add(marked(fold.next_sample, count))
    :skip(count) => fold.skip(count)
    :add_at(first, count) => fold.add_at(Seconds.parse("{25 * first}e-2"), marked(first, count))
  }
}

test "whatever the calls, each sample is counted once, and only a repeat is refused" (
  steps: List<Step>,
) {
  var fold = fold_with_smear(), folded = Set<Int>(), next = 0
  for step in steps {
    (first, count) = match step {
      :add(count) => (next, Int(count))
      :skip(count) => (next + count, 0)
      :add_at(first, count) => (Int(first), Int(count))
    }

    numbers = List.filled_by(count, i => first + i)
    if numbers.any(number => folded.has(number)) {
      expect step.apply(edit fold) fails :already_folded
    } else {
      step.apply(edit fold)
      folded.extend(numbers)
      next = first + count
    }

    expected = fold_of(folded)
    expect fold.next_sample == next and fold.profile().counts.sum() == folded.size
    expect fold.profile() == expected.profile() and fold.smear() == expected.smear()
  }
}
