// Writes lists of channels as people would say them.

// The numbers from `first` to `last`, with both of those.
pub data Run { first: Int, last: Int }

// Writes numbers in order, with runs of three or more joined up, as in "1, 2, 5–8".
pub fn in_runs(numbers: [Int]) -> Text { runs_of(numbers).map(run => run.text()).join(", ") }

pub fn runs_of(numbers: [Int]) -> List<Run> {
  // The runs take in every one of the numbers, and no other.
  claim every number: Int { is_in_a_run(result, number) == numbers.has(number) }
  claim every run in result { run.first <= run.last }

  var runs = List<Run>()
  in_order = numbers.sorted()
  for index, number in in_order {
    invariant every other: Int { is_in_a_run(runs, other) == in_order[..index].has(other) }
    invariant every run in runs { run.first <= run.last }

    if runs.last() is some(run) and run.last + 1 == number {
      runs[runs.size - 1].last = number
    } else {
      runs.push(Run { first: number, last: number })
    }
  }

  runs
}

pub spec fn is_in_a_run(runs: [Run], number: Int) -> Bool {
  any run in runs { run.first <= number <= run.last }
}

pub fn Run.text(self) -> Text {
  // It's written as a range, or else with each of its numbers.
  claim result == "{@first}–{@last}"
    or (result == "{@first}, {@last}" and @last == @first + 1)
    or (result == "{@first}" and @last == @first)

  match @last - @first {
    0 => "{@first}"
    1 => "{@first}, {@last}"
    else => "{@first}–{@last}"
  }
}

// Writes numbers for a sentence, as in "3, 7 and 12".
pub fn in_words(numbers: [Int]) -> Text {
  words = numbers.map(number => "{number}")
  if words.size < 2 { return words.join("") }
  "{words[..words.size - 1].join(", ")} and {words[words.size - 1]}"
}
