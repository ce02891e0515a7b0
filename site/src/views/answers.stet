// Every question, with the answer that it has so far. Any of them can be changed or withdrawn.
import icons { Icon }
import ../inquiry
import ../rules/questions { Question }
import ../words

pub view Answers() {
  <section class="answers" aria-label="Your answers">
    <header>
      <h2 class="kicker">"Your answers"</h2>
      <p class="aside" id="tally" role="status">"{words.parts(inquiry.suspect_parts.size)} left"</p>
    </header>
    <ul>
      for question in Question.all { <Row question={question}/> }
    </ul>
    <footer>
      <button
        class="small"
        disabled={inquiry.notes.answers.is_empty()}
        on.click={inquiry.withdraw_last()}
      >
        <Icon name={icons.arrow_left}/>
        "Take one back"
      </button>
      <button
        class="small"
        disabled={inquiry.notes.answers.is_empty()}
        on.click={inquiry.start_over()}
      >
        <Icon name={icons.rotate_ccw}/>
        "Start over"
      </button>
    </footer>
  </section>
}

view Row(question: Question) {
  live given = inquiry.notes.answer_to(question)
  live shown = @given.map(answer => words.given(answer)) else "Not asked"
  live is_doubted = @given is some(answer) and inquiry.doubts.any(doubted => doubted.has(answer))

  <li
    class.open={inquiry.open_question == question}
    class.blank={@given is none}
    class.doubted={@is_doubted}
  >
    <button
      class="plain entry"
      aria-label="{words.topic(question)}: {@shown}"
      on.click={inquiry.pick(question)}
    >
      <span>{words.topic(question)}</span>
      <b>{@shown}</b>
    </button>
    if @given is not none {
      <button
        class="ghost icon small"
        aria-label="Withdraw {words.topic(question)}"
        on.click={inquiry.withdraw(:question(question))}
      >
        <Icon name={icons.x}/>
      </button>
    }
  </li>
}
