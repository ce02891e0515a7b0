// Which answers to look at again when nothing fits.
import ./faults { Fault }
import ./machine { Part }
import ./questions { Answer, Gaps, Reading }
import ./suspects { fits, parts_of }

fn clashes(fault: Fault, answers: [Answer]) -> List<Answer> {
  claim every answer in answers { result.has(answer) == not fits(fault, answer) }
  claim result.size == answers.count(answer => not fits(fault, answer))

  answers.filter(answer => not fits(fault, answer))
}

// Each list holds answers that would let some fault fit if they were withdrawn, and is as short as
// any such list can be. That's usually one answer. The likeliest mistake comes first.
pub fn doubts(faults: [Fault], answers: [Answer]) -> List<List<Answer>> {
  claim result.is_empty() == faults.is_empty()
  claim every doubted in result { not fit_without(doubted, faults, answers).is_empty() }
  claim every doubted in result {
    every fault in faults { doubted.size <= clashes(fault, answers).size }
  }

  fewest = faults.map(fault => clashes(fault, answers).size).min() else return []
  var found = List<List<Answer>>()
  for at, fault in faults {
    invariant found.size > 0 or every done in faults[..at] { clashes(done, answers).size != fewest }

    doubted = clashes(fault, answers)
    if doubted.size == fewest and not found.has(doubted) { found.push(doubted) }
  }

  // A wrong measurement seldom lands on a real size by chance, so the eye is doubted before the
  // tape. After that, an answer is likelier to be wrong the more faults it alone shuts out.
  found.sorted_by(
    doubted => (
      doubted.any(answer => answer is :measured(_)),
      -fit_without(doubted, faults, answers).size,
    )
  )
}

// The faults that fit all of the answers but the doubted ones.
pub fn fit_without(doubted: [Answer], faults: [Fault], answers: [Answer]) -> List<Fault> {
  claim every fault in result {
    faults.has(fault) and every answer in answers { fits(fault, answer) or doubted.has(answer) }
  }

  faults.filter(fault => answers.all(answer => doubted.has(answer) or fits(fault, answer)))
}

pub data Miscount { gaps: Gaps, parts: List<Part> }

// A faint mark is easily missed, and marks are easily counted in place of the gaps between them.
// These are the nearby counts of gaps for which the distance would fit.
pub fn miscounts(reading: Reading, faults: [Fault]) -> List<Miscount> {
  var found = List<Miscount>()
  for count in Set.of([reading.gaps - 1, reading.gaps + 1, reading.gaps * 2]) {
    gaps = Gaps.of(count) else continue
    recounted = Answer.measured(Reading { ..reading, gaps })
    parts = parts_of(faults.filter(fault => fits(fault, recounted)))
    if not parts.is_empty() { found.push(Miscount { gaps, parts }) }
  }

  found
}
