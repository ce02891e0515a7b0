// What to recheck when no fault fits the answers.
import ../inquiry
import ../rules/faults { Fault }
import ../rules/questions { Answer, Reading, Subject }
import ../rules/recheck { fit_without, miscounts }
import ../rules/suspects { parts_of }
import ../words
import ./gauge { Gauge }

pub view NoFit() {
  live is_match_crossed_off = inquiry.rechecks.any(recheck => recheck is [:clean(_)])

  <p class="kicker">"No match"</p>
  <h2>"Nothing on this machine fits"</h2>
  <p class="advice">
    if @is_match_crossed_off {
      "You’ve crossed off every part that fits, so a look or an answer is probably off. "
    } else {
      "No known fault leaves all of that, so an answer is probably off. "
    }
    "If they and the machine’s settings all hold up, the cause is one that this key doesn’t know."
  </p>
  <ul class="checks">
    for rank, recheck in inquiry.rechecks key rank {
      <Recheck recheck={recheck} is_first={rank == 0}/>
    }
  </ul>
}

view Recheck(recheck: [Answer], is_first: Bool) {
  revived = fit_without(recheck, inquiry.all_faults, inquiry.notes.answers)

  <li>
    <p class="aside">
      if is_first { "Recheck first" } else { "Or else" }
    </p>
    for answer in recheck key answer.subject() {
      <h3>"{words.subject(answer.subject())}: {words.given(answer)}"</h3>
    }
    <p class="revived">
      "Without {if recheck.size == 1 { "this answer" } else { "these answers" }}, "
      "{words.named(parts_of(revived))} would fit."
    </p>
    if inquiry.notes.reading() is some(reading) and recheck.has(:measured(reading)) {
      <TapeHints reading={reading} faults={revived}/>
    }
    <div class="row">
      for answer in recheck key answer.subject() {
        <RecheckButton subject={answer.subject()} is_first={is_first}/>
      }
    </div>
  </li>
}

// A question is opened again, and a crossing-off is withdrawn.
view RecheckButton(subject: Subject, is_first: Bool) {
  <button
    class="small"
    class.primary={is_first}
    on.click={match subject {
      :question(question) => inquiry.pick(question)
      :part(_) => inquiry.withdraw(subject)
    }}
  >
    match subject {
      :question(question) => "Recheck the {words.topic(question).lower_ascii()}"
      :part(part) => "Suspect the {words.name(part)} again"
    }
  </button>
}

view TapeHints(reading: Reading, faults: [Fault]) {
  for miscount in miscounts(reading, faults) key miscount.gaps {
    <p class="miscount">
      if miscount.gaps > reading.gaps {
        "Did you miss a faint mark? "
      } else {
        "Did you count marks, not gaps? "
      }
      "As {miscount.gaps.with_noun("gap", "gaps")}, that distance fits {words.named(miscount.parts)}."
    </p>
  }
  <Gauge reading={reading} faults={faults}/>
}
