// Times two million batches of one sample, given forward, backward and shuffled. The first million
// leave a gap after each sample, and the second million fill those. It fails if an answer is wrong.

import pulsar { Fold, Model, Problem, Seconds }
import random

const batch_count = 1_000_000

data WrongAnswer { what: Text }

type Order = forward | backward | shuffled

// Returns the times of every other sample, from number `first` on.
fn Order.times(self, first: Int) -> List<Seconds> {
  var times = List.filled_by(batch_count, i => Seconds.parse("{25 * (first + 2 * i)}e-2"))
  var rng = random.new(u64(first))
  match self {
    :forward => {}
    :backward => times.reverse()
    :shuffled => rng.shuffle(edit times)
  }

  times
}

fn is_refused(edit fold: Fold, time: Seconds) -> Bool {
  fold.add_at(time, [u8(1)]) catch Problem(:already_folded) { return true }
  false
}

// Gives each batch once, which has to leave these counts, and then gives each again.
fn add_twice(edit fold: Fold, name: Str, times: [Seconds], counts: [Int]) {
  started = Clock.monotonic()
  for time in times { fold.add_at(time, [u8(1)]) }
  Console.print("{name}: {(Clock.monotonic() - started).ms()} ms")

  for time in times {
    if not is_refused(edit fold, time) { fail WrongAnswer { what: "a repeat, {name}" } }
  }

  if fold.profile().counts != counts { fail WrongAnswer { what: "the counts, {name}" } }
}

fn main() {
  model = Model.new(Seconds.parse("0"), ["1"])
  half = batch_count / 2
  for order in Order.all {
    var fold = Fold.new(model, Seconds.parse("0"), Seconds.parse("0.25"), bins: 4)
    add_twice(edit fold, "{order.name}, leaving gaps", order.times(0), [half, 0, half, 0])
    add_twice(edit fold, "{order.name}, filling them", order.times(1), [half; 4])
  }
}
