// Which answers to look at again when nothing fits.
import ./faults { Fault }
import ./machine { Part }
import ./questions { Answer, Gaps, Reading }
import ./suspects { fits, is_true_of, parts_of, remaining, repeats_within, size_fits }

fn clashes(fault: Fault, answers: [Answer]) -> List<Answer> {
  claim every answer in answers { result.has(answer) == not fits(fault, answer) }
  claim every answer in result { answers.has(answer) }
  claim result.size == answers.count(answer => not fits(fault, answer))

  answers.filter(answer => not fits(fault, answer))
}

// A recheck is a list of answers that would let some fault fit if they were withdrawn. These are as
// short as any can be, which is usually one answer. The likeliest mistake comes first.
pub fn rechecks(faults: [Fault], answers: [Answer]) -> List<List<Answer>> {
  claim result.is_empty() == faults.is_empty()
  claim every recheck in result { not fit_without(recheck, faults, answers).is_empty() }
  claim every recheck in result {
    every fault in faults { recheck.size <= clashes(fault, answers).size }
  }

  // Every shortest list is offered, just once, and nothing else is.
  claim every fault in faults {
    result.has(clashes(fault, answers))
      or any other in faults { clashes(other, answers).size < clashes(fault, answers).size }
  }

  claim every recheck in result { result.count_of(recheck) == 1 }
  claim every recheck in result {
    any fault in faults { recheck == clashes(fault, answers) }
  }

  fewest = faults.map(fault => clashes(fault, answers).size).min() else return []
  var found = List<List<Answer>>()
  for at, fault in faults {
    invariant found.size > 0 or every done in faults[..at] { clashes(done, answers).size != fewest }

    recheck = clashes(fault, answers)
    if recheck.size == fewest and not found.has(recheck) { found.push(recheck) }
  }

  found.sorted_by(recheck => rank(recheck, faults, answers))
}

// A wrong measurement seldom lands on a real size by chance. So the eye is rechecked before the
// tape if that would bring back a part of the measured size, and otherwise after it. Beyond that,
// an answer is likelier to be wrong the more faults it alone shuts out.
fn rank(recheck: [Answer], faults: [Fault], answers: [Answer]) -> (Bool, Bool, Int) {
  revived = fit_without(recheck, faults, answers)
  matches_the_tape = answers.any(
    answer => answer is :measured(reading) and revived.any(fault => size_fits(fault, reading))
  )
  has_the_tape = recheck.any(answer => answer is :measured(_))
  (not matches_the_tape, not has_the_tape, -revived.size)
}

// The faults that fit all of the answers but those of the recheck.
pub fn fit_without(recheck: [Answer], faults: [Fault], answers: [Answer]) -> List<Fault> {
  claim every fault in result {
    faults.has(fault) and every answer in answers { fits(fault, answer) or recheck.has(answer) }
  }

  claim every fault in faults {
    result.has(fault) == every answer in answers { fits(fault, answer) or recheck.has(answer) }
  }

  faults.filter(fault => answers.all(answer => recheck.has(answer) or fits(fault, answer)))
}

// The harm to avoid is having someone recheck everything but the one answer that he got wrong.
pub proof fn a_lone_mistake_is_offered(
  faults: [Fault],
  answers: [Answer],
  culprit: Fault,
  mistake: Answer,
) {
  require faults.has(culprit) and remaining(faults, answers).is_empty()
  require answers.filter(answer => not is_true_of(culprit, answer)) == [mistake]
  claim any recheck in rechecks(faults, answers) { recheck == [mistake] }
}

// Take any answers whose withdrawal would let a fault fit. No offer is longer, and if none is
// shorter, then just those answers are offered too.
pub proof fn every_smallest_recheck_is_offered(
  faults: [Fault],
  answers: [Answer],
  withdrawn: [Answer],
) {
  require not fit_without(withdrawn, faults, answers).is_empty()

  spec given = answers.filter(answer => withdrawn.has(answer))
  claim every recheck in rechecks(faults, answers) { recheck.size <= given.size }
  claim any recheck in rechecks(faults, answers) { recheck.size < given.size or recheck == given }

  spec revived = fit_without(withdrawn, faults, answers)[0]
  clashes_are_among(revived, answers, withdrawn)
}

proof fn clashes_are_among(fault: Fault, answers: [Answer], withdrawn: [Answer]) {
  require every answer in answers { fits(fault, answer) or withdrawn.has(answer) }

  spec given = answers.filter(answer => withdrawn.has(answer))
  spec clashing = answers.filter(answer => not fits(fault, answer))
  claim clashing.size < given.size or clashing == given

  if answers.size > 0 {
    clashes_are_among(fault, answers[..answers.size - 1], withdrawn)
  }
}

pub data Miscount { gaps: Gaps, parts: List<Part> }

// A faint mark is easily missed, and marks are easily counted in place of the gaps between them.
// These are the nearby counts of gaps for which the distance would fit.
pub fn miscounts(reading: Reading, faults: [Fault]) -> List<Miscount> {
  claim every hint in result { hint.gaps != reading.gaps and not hint.parts.is_empty() }
  claim every hint in result {
    every part: Part {
      hint.parts.has(part) == any fault in faults {
        fault.part == part and repeats_within(fault, Reading { ..reading, gaps: hint.gaps })
      }
    }
  }

  // No such count is left out, and no other is suggested.
  claim every gaps: Gaps {
    (any hint in result { hint.gaps == gaps })
      == (((gaps - reading.gaps).abs() == 1 or gaps == 2 * reading.gaps)
        and any fault in faults { repeats_within(fault, Reading { ..reading, gaps }) })
  }

  var found = List<Miscount>()
  counts = Set.of([reading.gaps - 1, reading.gaps + 1, reading.gaps * 2])
  for count in counts {
    invariant every hint in found {
      any fault in faults {
        repeats_within(fault, Reading { ..reading, gaps: hint.gaps })
      }
    }

    invariant every done: Gaps {
      if counts.has(done)
          and not _rest.has(done)
          and (any fault in faults { repeats_within(fault, Reading { ..reading, gaps: done }) }) {
        any hint in found { hint.gaps == done }
      }
    }

    gaps = Gaps.of(count) else continue
    parts = parts_of(faults.filter(fault => size_fits(fault, Reading { ..reading, gaps })))
    if not parts.is_empty() { found.push(Miscount { gaps, parts }) }
  }

  found
}
