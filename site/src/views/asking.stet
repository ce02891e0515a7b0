// One question, with its choices of answer.
import ../inquiry
import ../rules/choosing
import ../rules/questions { Question, Sign }
import ../rules/suspects { parts_of }
import ../words
import ./measuring { Measuring }
import ./swatch { Swatch }

pub view Asking(question: Question) {
  live is_picked = inquiry.picked_question is not none
  live answered = inquiry.notes.answers.count(answer => answer.question() is not none)

  <p class="kicker">
    if @is_picked { "A closer look" } else { "Question {@answered + 1}" }
  </p>
  <h2>{words.prompt(question)}</h2>
  <p class="advice">{words.advice(question, inquiry.settings)}</p>
  if question == :spacing {
    <Measuring key={inquiry.notes.reading()}/>
  } else {
    <div class="choices">
      for sign in question.signs() { <Choice sign={sign}/> }
    </div>
  }
  <footer>
    <button on.click={inquiry.give(:cant_tell(question))}>"Can’t tell"</button>
    <p class="aside">"That rules nothing out."</p>
    if @is_picked {
      <button class="ghost" on.click={inquiry.leave(question)}>"Leave it as it is"</button>
    } else {
      <WhyAsked question={question}/>
    }
  </footer>
}

view Choice(sign: Sign) {
  live left = parts_of(inquiry.suspects_after(:saw(sign))).size

  <button
    class="plain choice"
    aria-label={words.choice(sign)}
    aria-current={if inquiry.notes.answers.has(:saw(sign)) { "true" }}
    aria-describedby="about-{sign.name}"
    on.click={inquiry.give(:saw(sign))}
  >
    <Swatch sign={sign}/>
    <span>
      <b>{words.choice(sign)}</b>
      <span id="about-{sign.name}">
        "{words.meaning(sign)} "
        <small>
          if @left == 0 { "Nothing would fit" } else { "Leaves {words.parts(@left)}" }
        </small>
      </span>
    </span>
  </button>
}

view WhyAsked(question: Question) {
  live average = choosing.average_ruled_out(question, inquiry.suspects)

  <p class="aside why">
    "Asked now as the best split: on average it rules out {@average.to_fixed(1)} "
    "of {inquiry.suspects.size} possible faults."
  </p>
}
