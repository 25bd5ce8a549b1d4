// A lamp's answers, or a channel's pattern, as a row with a dot for each round.
import ../plan { Plan }
import ../retest
import ../verdict { Marks }
import ./house_picture { glow_of }

// `channel` is one to compare the answers with. Where they differ, the answer has a ring.
pub view PatternStrip(plan: Plan, marks: Marks, channel: Int?) {
  live slips = if channel is some(number) { retest.slipped_rounds(plan, marks, number) } else { [] }

  <div class="strip" style.--rounds="{plan.rounds.size}">
    <span class="label">"Round"</span>
    for round in plan.round_indexes() { <span class="number-of-round">"{round + 1}"</span> }
    <span class="label">"This lamp"</span>
    for round in plan.round_indexes() {
      glow = glow_of(marks.get(round))
      <span
        class="dot seen"
        class.slip={@slips.has(round)}
        data-glow={glow.name}
        role="img"
        aria-label="Round {round + 1}: {glow.name}"
      ></span>
    }
    if channel is some(number) {
      <span class="label">"Channel {number}"</span>
      for round, is_on in plan.pattern(number) key round {
        <span
          class="dot planned"
          data-glow={glow_of(is_on).name}
          role="img"
          aria-label="Round {round + 1}: {if is_on { "on" } else { "off" }}"
        ></span>
      }
    }
  </div>
}
