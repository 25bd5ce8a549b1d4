// Which channels are switched on in each round. A channel's pattern is the rounds that it's on in.

pub const max_channels = 150

pub type ChannelCount = Int where 1 <= it <= max_channels

// The channels that are on, which are numbered from 1. All the others are off.
pub type Setting = Set<Int>

// Whether these are all real channels, from the lowest to the highest, with none repeated.
pub spec fn are_channels_in_order(channels: [Int], channel_count: ChannelCount) -> Bool {
  (every channel in channels { 1 <= channel <= channel_count })
    and (every i in 1..channels.size { channels[i - 1] < channels[i] })
}

pub type Plan { pub readonly channel_count: ChannelCount, pub readonly rounds: List<Setting> }
  // Any channel is on at least twice while any other is off. So their patterns are distinct, and
  // one wrong answer can't hide the difference.
  claim every channel in 1..=@channel_count { stands_apart(@rounds, channel, @channel_count) }
  // No pattern is within one answer of always dark, or within two of always lit.
  claim every channel in 1..=@channel_count { is_varied(@rounds, channel) }

pub fn stands_apart(rounds: [Setting], channel: Int, channel_count: ChannelCount) -> Bool {
  every other in 1..=channel_count {
    other == channel or times_on_without(rounds, channel, other) >= 2
  }
}

pub fn times_on_without(rounds: [Setting], channel: Int, other: Int) -> Int {
  rounds.count(setting => setting.has(channel) and not setting.has(other))
}

pub fn is_varied(rounds: [Setting], channel: Int) -> Bool {
  rounds.count(setting => setting.has(channel)) >= 2
    and rounds.count(setting => not setting.has(channel)) >= 3
}

// The patterns of a plan are the rotations of a few seeds, where # is a round that the channel is
// on in. These are constant-weight codes of distance 4, which were found by a search. Each is on
// for less than half of the rounds, so a lamp that two channels feed is still dark in one.
// Saved answers refer to these patterns, so a change here would give them another meaning.
// golden/patterns.txt pins every one.
const seed_sets: List<List<Text>> = [
  ["#.##..."],
  ["#.##...."],
  ["###.#...."],
  ["##.##.....", "###...#...", "#.#.#..#.."],
  ["#.####.....", "###..##....", "###.#..#...", "##.#.#.#...", "#..##.##...", "#.##..#.#.."],
  ["####..#.....", "##..###.....", "#.#.#.##....", "#..#.###....", "##.##...#...", "#.#..##..#.."],
  [
    "#.#####......", "###.##..#....", "##.##.#.#....", "#.##..###....", "##...####....",
    "###.#.#..#...", "#.###..#.#...", "##.#.#.#.#...", "#..###..##...", "#.#..#.###...",
    "#.#.##.#..#..", "##.#..##..#..",
  ],
]

// The seeds only propose a plan, and it's checked here before it's used.
pub fn Plan.new(channel_count: ChannelCount) -> Plan {
  claim result.channel_count == channel_count

  rounds = proposed_rounds(channel_count)
  is_sound = every channel in 1..=channel_count {
    stands_apart(rounds, channel, channel_count) and is_varied(rounds, channel)
  }

  if not is_sound { panic("the seeds give patterns that are too alike") }
  Plan { channel_count, rounds }
}

fn seeds_for(channel_count: ChannelCount) -> List<Text> {
  seed_sets.first_where(seeds => seeds.size * seeds[0].size >= channel_count)
    else panic("the last seeds are enough for max_channels")
}

pub fn rounds_needed(channel_count: ChannelCount) -> Int { seeds_for(channel_count)[0].size }

fn proposed_rounds(channel_count: ChannelCount) -> List<Setting> {
  seeds = seeds_for(channel_count)
  round_count = rounds_needed(channel_count)

  List.filled_by(round_count, round => Set.of(channels_up_to(channel_count).filter(channel => {
    seed = seeds[(channel - 1) / round_count]
    seed[(round - (channel - 1)).floor_mod(round_count)] == '#'
  })))
}

pub fn channels_up_to(channel_count: ChannelCount) -> List<Int> {
  claim result == range_list(1, channel_count + 1)

  List.filled_by(channel_count, index => index + 1)
}

// The plain words of the first rule: no two channels have the same pattern.
pub proof fn patterns_are_distinct(plan: Plan, a: Int, b: Int) {
  require 1 <= a < b <= plan.channel_count
  claim any setting in plan.rounds { setting.has(a) != setting.has(b) }

  prove stands_apart(plan.rounds, a, plan.channel_count)

  prove times_on_without(plan.rounds, a, b) >= 2
}

// Whether the channel is on, for each round.
pub fn Plan.pattern(self, channel: Int) -> List<Bool> {
  @rounds.map(setting => setting.has(channel))
}

pub fn Plan.round_indexes(self) -> List<Int> { List.filled_by(@rounds.size, round => round) }

pub fn Plan.all_on(self) -> Setting {
  claim every channel: Int { result.has(channel) == (1 <= channel <= @channel_count) }

  Set.of(channels_up_to(@channel_count))
}

pub fn Plan.is_all_on(self, setting: Setting) -> Bool {
  every channel in 1..=@channel_count { setting.has(channel) }
}

// The rounds beyond those that it would take just to tell the channels apart.
pub fn Plan.spare_rounds(self) -> Int { @rounds.size - (@channel_count - 1).bit_width() }
