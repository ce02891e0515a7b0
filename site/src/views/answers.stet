// Every question, with the answer that it has so far, and then the parts that are crossed off. Any
// of them can be withdrawn, and an answer to a question can be changed.
import icons { Icon }
import ../inquiry
import ../rules/machine { Part }
import ../rules/questions { Answer, Question, Subject }
import ../words

pub view Answers() {
  <section class="answers" aria-label="Your answers">
    <header>
      <h2 class="kicker">"Your answers"</h2>
      <p class="aside" id="tally" role="status">"{words.parts(inquiry.suspect_parts.size)} left"</p>
    </header>
    <ul>
      for question in Question.all { <Row question={question}/> }
      for answer in inquiry.notes.answers key answer.subject() {
        if answer is :clean(part) { <CrossedOff part={part}/> }
      }
    </ul>
    <footer>
      <button
        class="small"
        disabled={inquiry.notes.answers.is_empty()}
        on.click={inquiry.withdraw_last()}
      >
        <Icon name={icons.arrow_left}/>
        "Take one back"
      </button>
      <button
        class="small"
        disabled={inquiry.notes.answers.is_empty()}
        on.click={inquiry.start_over()}
      >
        <Icon name={icons.rotate_ccw}/>
        "Start over"
      </button>
    </footer>
  </section>
}

view Row(question: Question) {
  live given = inquiry.notes.answer_to(question)
  live shown = @given.map(answer => words.given(answer)) else "Not asked"

  <li
    class.open={inquiry.open_question == question}
    class.blank={@given is none}
    class.to-recheck={@given is some(answer) and is_to_recheck(answer)}
  >
    <button
      class="plain entry"
      aria-label="{words.topic(question)}: {@shown}"
      on.click={inquiry.pick(question)}
    >
      <span>{words.topic(question)}</span>
      <b>{@shown}</b>
    </button>
    if @given is not none { <Withdraw subject={:question(question)}/> }
  </li>
}

view CrossedOff(part: Part) {
  <li class="crossed-off" class.to-recheck={is_to_recheck(:clean(part))}>
    <p class="entry">
      <span>{part.label}</span>
      <b>{words.given(:clean(part))}</b>
    </p>
    <Withdraw subject={:part(part)}/>
  </li>
}

view Withdraw(subject: Subject) {
  <button
    class="ghost icon small"
    aria-label="Withdraw {words.subject(subject)}"
    on.click={inquiry.withdraw(subject)}
  >
    <Icon name={icons.x}/>
  </button>
}

fn is_to_recheck(answer: Answer) -> Bool { inquiry.rechecks.any(recheck => recheck.has(answer)) }
