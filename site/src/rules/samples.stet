// Spoiled strips to practice on.
import ./machine { Part }
import ./notes { Notes }
import ./questions { Answer, Question, Reading, Sign, Subject }
import ./settings { standard }

// `signs` has one sign for each question. `tape` is laid from one clear mark to the next, and any
// marks between those are faint.
pub data Sample { culprit: Part, story: Text, signs: List<Sign>, tape: Reading? = none }

pub const all: List<Sample> = [
  Sample {
    culprit: :smooth_roll,
    story: "The winder crew cut this from the last reel.",
    signs: [:repeats, :hole, :underside, :rough, :pale, :steady],
    tape: Reading { distance_mm: 2_830 },
  },
  Sample {
    culprit: :top_felt,
    story: "It has been getting worse all shift.",
    signs: [:unbroken, :streak, :top, :plain, :dark, :wanders],
  },
  Sample {
    culprit: :calender_roll,
    story: "It began after a break, and was measured in a hurry.",
    signs: [:repeats, :dent, :top, :glazed, :pale, :steady],
    tape: Reading { distance_mm: 3_765, gaps: 2 },
  },
  Sample {
    culprit: :headbox,
    story: "It’s been a warm week, and the wash-up is overdue.",
    signs: [:scattered, :hole, :both, :glazed, :pale, :wanders],
  },
  Sample {
    culprit: :bottom_size_roll,
    story: "A printer sent it back, since the ink skips.",
    signs: [:repeats, :streak, :underside, :glazed, :even, :steady],
    tape: Reading { distance_mm: 2_520 },
  },
  Sample {
    culprit: :bottom_felt,
    story: "This one had to be rolled out along the aisle.",
    signs: [:repeats, :dent, :underside, :plain, :even, :wanders],
    tape: Reading { distance_mm: 9_515 },
  },
]

pub fn Sample.sign(self, question: Question) -> Sign {
  require question != :spacing

  @signs.first_where(sign => sign.question == question) else panic("a sample has every sign")
}

// The questions whose answers aren't what this strip shows, and its culprit if that's crossed off.
pub fn Sample.misread(self, notes: Notes) -> List<Subject> {
  notes.answers.filter(answer => not @bears_out(answer)).map(answer => answer.subject())
}

fn Sample.bears_out(self, answer: Answer) -> Bool {
  match answer {
    :saw(sign) => @signs.has(sign)
    :measured(reading) =>
      @tape is not none and standard.range(@culprit) is some(range) and reading.allows(range)
    :cant_tell(_) => true
    :clean(part) => part != @culprit
  }
}
