// The count of a sitting's verdicts, which the closing words and the outage go by.
import ./mistakes { Mistake }
import ./outage
import ./recovery { Step }
import ./verdicts { Verdict, are_all_safe, is_first_unsafe, writes_in }

pub data FirstMistake { number: Int, step: Step, mistake: Mistake }

pub type Tally {
  pub readonly verdicts: ProofOnly<List<Verdict>> = proof_only([]),
  pub readonly decisions: Int = 0,
  pub readonly unsafe_decisions: Int = 0,
  pub readonly first_mistake: FirstMistake? = none,
  pub readonly writes: Int = 0,
}
  // All of it follows from the judge's verdicts.
  claim @decisions == @verdicts.size
  claim @unsafe_decisions == @verdicts.count(verdict => not verdict.is_safe)
  claim @writes == writes_in(@verdicts)
  claim match @first_mistake {
    some(first) => is_first_unsafe(@verdicts, first.number, first.step)
    none => are_all_safe(@verdicts)
  }

pub fn Tally.new() -> Tally { Tally {} }

// Adds a verdict. A step that was accepted has no `mistake`.
pub fn Tally.record(edit self, step: Step, mistake: Mistake? = none) {
  @verdicts = proof_only(@verdicts + [Verdict { step, is_safe: mistake is none }])
  @decisions += 1
  if mistake is some(made) {
    @unsafe_decisions += 1
    if @first_mistake is none {
      @first_mistake = FirstMistake { number: @decisions, step, mistake: made }
    }
  } else {
    @writes += outage.writes_of(step).size
  }
}
