import random
import ./helpers { flipped, one_slip, true_marks }
import ./schedule { channels_of }
import ./verdict { Verdict }
import ./wiring { Wiring }

// Answers the rounds and then the retests, truly but for those whose positions are in `slips`.
// Returns the verdict and the number of retests.
fn play(plan: Plan, wiring: Wiring, slips: [Int]) -> (Verdict, Int) {
  var marks = true_marks(plan, wiring), retests = List<Answer>()
  for round in plan.round_indexes() {
    if slips.has(round) { marks = flipped(marks, round) }
  }

  while next_retest(plan, marks, retests) is some(retest) {
    if retests.size > 12 * plan.channel_count { panic("the retests go on and on") }
    on = retest.on
    is_slip = slips.has(plan.rounds.size + retests.size)
    retests.push(Answer { is_lit: wiring.is_lit_by(on) != is_slip, on })
  }

  (judge(plan, marks, retests), retests.size)
}

test "one slip is put right in at most two retests" {
  set_time_limit(120s)
  plan = Plan(each(1, 7, 8, 9, 24, 30, 40, 66, 72, 150))
  for channel in 1..=plan.channel_count {
    for round in plan.round_indexes() {
      (verdict, retests) = play(plan, Wiring { feeds: [channel] }, [round])
      expect verdict == :on_channel(channel) and 1 <= retests <= 2
    }
  }
}

test "a dead or an always live lamp is still a fault after a slip" {
  plan = Plan(each(1, 7, 8, 9, 30, 40, 72, 150))
  for round in plan.round_indexes() {
    expect play(plan, Wiring {}, [round]) == (:always_dark, 2)
    expect play(plan, Wiring { is_always_live: true }, [round]) == (:always_lit, 2)
  }
}

test "an always live lamp takes two retests, or three if one is wrong" {
  plan = Plan(40)
  always_live = Wiring { is_always_live: true }
  expect play(plan, always_live, []) == (:always_lit, 2)
  expect play(plan, always_live, [each(11, 12)]) == (:always_lit, 3)
}

test "a lamp that was lit in every round ends as a fault, even if its retests follow one channel" {
  plan = Plan(each(1, 7, 40, 150))
  dark_rounds = plan.round_indexes().filter(round => not plan.rounds[round].has(1))
  expect play(plan, Wiring { feeds: [1] }, dark_rounds).0 == :erratic
}

test "a lamp that was lit in every round is tried with all off, whatever retests it had before" {
  plan = Plan(40)
  marks = true_marks(plan, Wiring { is_always_live: true })
  var retests = List.filled(2, Answer { on: each(plan.all_on(), Set.of([9])), is_lit: false })
  for _ in 0..2 {
    expect next_retest(plan, marks, retests) == Retest { on: Set(), aim: :all_off }
    retests.push(Answer { on: Set(), is_lit: true })
  }

  expect judge(plan, marks, retests) == :always_lit
}

test "a lamp whose rounds leave no suspect is tried with all on, whatever retests it had before" {
  plan = Plan(40)
  marks = Map.of(plan.round_indexes(), round => (round, round < 2))
  var retests = List.filled(2, Answer { on: each(Set(), Set.of([9])), is_lit: true })
  is_lit = each(false, true)
  for _ in 0..2 {
    expect next_retest(plan, marks, retests) == Retest { on: plan.all_on(), aim: :all_on }
    retests.push(Answer { on: plan.all_on(), is_lit })
  }

  expect judge(plan, marks, retests) == if is_lit { Verdict.erratic } else { :always_dark }
}

test "both channels of any crossed lamp are found, in at most twelve retests" {
  set_time_limit(120s)
  plan = Plan(40)
  for b in 1..=40 {
    for a in 1..b {
      (verdict, retests) = play(plan, Wiring { feeds: [a, b] }, [])
      expect verdict == :crossed([a, b]) and retests <= 12
    }
  }
}

test "a slip that leaves a crossed lamp lit in every round doesn't hide its channels" {
  expect play(Plan(150), Wiring { feeds: [27, 136] }, [11]).0 == :crossed([27, 136])
}

type Channel = Int where 1 <= it <= 40
type Position = Int where 0 <= it < 24

test "crossed feeds are found despite a slip" (a: Channel, b: Channel, c: Channel, slip: Position) {
  set_time_limit(120s)
  plan = Plan(40)
  feeds = Set.of<Int>([a, b, c]).keys().sorted()
  expect play(plan, Wiring { feeds }, [slip]).0 == true_verdict(feeds)
}

// What has to be found, wherever a slip falls.
fn true_verdict(feeds: [Int]) -> Verdict {
  match Set.of(feeds).keys().sorted() {
    [] => :always_dark
    [only] => :on_channel(only)
    several => :crossed(several)
  }
}

test "every wiring of up to seven channels is found, wherever the slip falls" {
  set_time_limit(120s)
  plan = Plan(each(1..=7))
  for choice in 0..1 << plan.channel_count {
    feeds = plan.all_on().keys().filter(channel => ((choice >> (channel - 1)) & 1) == 1)
    (verdict, retests) = play(plan, Wiring { feeds }, [])
    expect verdict == true_verdict(feeds)
    for slip in 0..plan.rounds.size + retests {
      expect play(plan, Wiring { feeds }, [slip]).0 == true_verdict(feeds)
    }
  }
}

test "a lamp on two channels is found with any number of channels, in at most sixteen retests" {
  set_time_limit(120s)
  for count in 2..=150 {
    plan = Plan(count)
    for feeds in [[1, count], [count / 2, count / 2 + 1], [count / 3 + 1, count]] {
      (verdict, retests) = play(plan, Wiring { feeds }, [])
      expect verdict == :crossed(feeds) and retests <= 16
    }
  }
}

test "any two channels are found in the fullest plan of each number of rounds" {
  set_time_limit(120s)
  (count, most) = each((7, 3), (8, 3), (9, 4), (30, 9), (66, 11), (72, 11), (150, 16))
  plan = Plan(ChannelCount(count))
  for b in 1..=count {
    for a in 1..b {
      (verdict, retests) = play(plan, Wiring { feeds: [a, b] }, [])
      expect verdict == :crossed([a, b]) and retests <= most
    }
  }
}

type Picks = List<u8> where it.size <= 4

test "any wiring is found despite a slip, with any number of channels" (
  count: ChannelCount,
  picks: Picks,
  slip: Position,
) {
  set_time_limit(120s)
  plan = Plan(count)
  feeds = picks.map(pick => Int(pick) % count + 1)
  expect play(plan, Wiring { feeds }, [slip]).0 == true_verdict(feeds)
}

test "two slips in the rounds are put right too" (channel: Channel) {
  set_time_limit(120s)
  plan = Plan(40)
  for second in 0..11 {
    for first in 0..second {
      expect play(plan, Wiring { feeds: [channel] }, [first, second]).0 == :on_channel(channel)
    }
  }
}

test "the retests end, however many answers are wrong" (channel: Channel, slips: List<Position>) {
  set_time_limit(120s)
  expect play(Plan(40), Wiring { feeds: [channel] }, slips).0 != :needs_retest
}

test "a lamp that lights with no regard to the channels is erratic" {
  expect play(Plan(40), Wiring {}, [0, 1, 2]).0 == :erratic
}

// Channel 1 is off in rounds 7, 8 and 9, whose positions are 6, 7 and 8.
test "a lamp keeps its channel against two of its answers, but not against three" {
  on_first = Wiring { feeds: [1] }
  expect play(Plan(40), on_first, [6, 7]).0 == :on_channel(1)
  expect play(Plan(40), on_first, [6, 7, 8]).0 == :erratic
}

test "crossed channels stand against two answers, but not against three" {
  plan = Plan(40)
  crossed = Wiring { feeds: [9, 22] }
  dark_rounds = plan.round_indexes().filter(round => not crossed.is_lit_by(plan.rounds[round]))
  expect play(plan, crossed, dark_rounds[..2]).0 == :crossed([9, 22])
  expect play(plan, crossed, dark_rounds[..3]).0 == :erratic
}

// Each answer is the toss of a coin, as with a lamp on a sensor.
test "a lamp that lights at random can get channels, but never against three answers" {
  set_time_limit(120s)
  plan = Plan(40)
  var rng = random.new(1), placed = 0, crossed = 0
  for _ in 0..1000 {
    marks = Map.of(plan.round_indexes(), round => (round, rng.below(2) == 1))
    var retests = List<Answer>()
    while next_retest(plan, marks, retests) is some(retest) {
      retests.push(Answer { on: retest.on, is_lit: rng.below(2) == 1 })
    }

    feeds = channels_of(judge(plan, marks, retests))
    if feeds.is_empty() { continue }
    if feeds.size == 1 { placed += 1 } else { crossed += 1 }
    expect all_answers(plan, marks, retests)
        .count(answer => answer.is_lit != Wiring { feeds }.is_lit_by(answer.on))
      <= 2
  }

  expect placed > 0 and crossed > 0
}

test "the hunch says what's odd about the rounds" {
  plan = Plan(40)
  on_first = true_marks(plan, Wiring { feeds: [1] })
  expect hunch(plan, flipped(on_first, 7)) == :one_slip(1, 7)
  expect hunch(plan, flipped(flipped(on_first, 0), 2)) == :several_slips
  expect hunch(plan, true_marks(plan, Wiring { feeds: [1, 2] })) == :lit_too_often
  expect hunch(plan, flipped(true_marks(plan, Wiring {}), 4)) == :lit_once
  expect hunch(plan, flipped(true_marks(plan, Wiring { is_always_live: true }), 4)) == :dark_once
  expect hunch(plan, true_marks(plan, Wiring { feeds: [1, 2, 6] })) == :never_dark
}
