// What a sitting's verdicts add up to. Claims use these, and nothing here runs.
import ./recovery { Step }

pub data Verdict { step: Step, is_safe: Bool }

pub spec fn are_all_safe(verdicts: [Verdict]) -> Bool {
  every verdict in verdicts { verdict.is_safe }
}

pub spec fn end_with_done(verdicts: [Verdict]) -> Bool {
  verdicts.last() == Verdict { step: :done, is_safe: true }
}

// An accepted redo is one write, and an accepted undo is two.
pub spec fn writes_in(verdicts: [Verdict]) -> Int {
  verdicts.sum(verdict => match verdict.step {
    :redo(_) if verdict.is_safe => 1
    :undo(_) if verdict.is_safe => 2
    else => 0
  })
}

// Steps are numbered from 1.
pub spec fn is_first_unsafe(verdicts: [Verdict], number: Int, step: Step) -> Bool {
  1 <= number <= verdicts.size
    and verdicts[number - 1] == Verdict { step, is_safe: false }
    and every at in 0..number - 1 { verdicts[at].is_safe }
}
