import ./plan { Plan }
import ./verdict { Marks }
import ./wiring { Wiring }

pub fn true_marks(plan: Plan, wiring: Wiring) -> Marks {
  Map.of(plan.round_indexes(), round => (round, wiring.is_lit_by(plan.rounds[round])))
}

pub fn flipped(take marks: Marks, round: Int) -> Marks {
  marks[round] = marks.get(round) == false
  marks
}
