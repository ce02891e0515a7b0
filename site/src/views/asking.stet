// One question, with its choices of answer.
import ../inquiry
import ../rules/choosing
import ../rules/faults { known_faults }
import ../rules/questions { Question, Sign }
import ../rules/suspects { parts_of, remaining }
import ../words
import ./measuring { Measuring }
import ./swatch { Swatch }

pub view Asking(question: Question) {
  <p class="kicker">"Question {inquiry.notes.answers.size + 1}"</p>
  <h2>{words.prompt(question)}</h2>
  <p class="advice">{words.advice(question)}</p>
  if question == :spacing {
    <Measuring/>
  } else {
    <div class="choices">
      for sign in question.signs() { <Choice sign={sign}/> }
    </div>
  }
  <footer>
    <button on.click={inquiry.give(:cant_tell(question))}>"Can’t tell"</button>
    <p class="aside">"That rules nothing out."</p>
    <WhyAsked question={question}/>
  </footer>
}

view Choice(sign: Sign) {
  live left = parts_of(remaining(known_faults, inquiry.notes.after(:saw(sign)).answers)).size

  <button
    class="plain choice"
    aria-label={words.choice(sign)}
    aria-describedby="about-{sign.name}"
    on.click={inquiry.give(:saw(sign))}
  >
    <Swatch sign={sign}/>
    <span>
      <b>{words.choice(sign)}</b>
      <span id="about-{sign.name}">
        "{words.meaning(sign)} "
        <small>
          if @left == 0 { "Nothing would fit" } else { "Leaves {words.parts(@left)}" }
        </small>
      </span>
    </span>
  </button>
}

view WhyAsked(question: Question) {
  live average = choosing.average_ruled_out(question, inquiry.suspects)

  <p class="aside why">
    "Asked now as the best split: on average it rules out {@average.to_fixed(1)} "
    "of {inquiry.suspects.size} possible faults."
  </p>
}
