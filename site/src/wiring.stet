// How a lamp is really wired, and what's seen of it. The page never knows a real lamp's wiring,
// so the claims about its verdicts are made for every wiring that there could be.
import json { Json }
import ./plan { ChannelCount, Setting }

// What the installer saw of one lamp while these channels were on.
pub data Answer { on: Setting, is_lit: Bool }
Answer is Json

// A dead lamp has no feeds, a sound one has one, and a crossed one has several.
pub data Wiring { feeds: List<Int> = [], is_always_live: Bool = false }

pub fn Wiring.is_lit_by(self, setting: Setting) -> Bool {
  @is_always_live or @feeds.any(channel => setting.has(channel))
}

// Whether a lamp that's wired this way could have got these answers, with one wrong at most.
pub spec fn Wiring.explains(self, answers: [Answer], channel_count: ChannelCount) -> Bool {
  (every channel in @feeds { 1 <= channel <= channel_count })
    and answers.count(answer => answer.is_lit != @is_lit_by(answer.on)) <= 1
}

// How many of these answers a lamp that's wired this way wouldn't give.
pub spec fn Wiring.contrary_answers(self, answers: [Answer]) -> Int {
  answers.count(answer => answer.is_lit != @is_lit_by(answer.on))
}

// Whether these channels feed the lamp, and nothing else does.
pub spec fn Wiring.is_fed_by_just(self, channels: [Int]) -> Bool {
  not @is_always_live
    and (every channel in channels { @feeds.has(channel) })
    and (every channel in @feeds { channels.has(channel) })
}
