// Where to look, once there's nothing left to ask.
import ../inquiry
import ../rules/follow_ups
import ../rules/machine { Part }
import ../rules/questions { Question }
import ../words
import ./settings_form

// A longer list than this is no help to someone who's walking the machine.
const most_parts_listed = 4

pub view Verdict() {
  if inquiry.suspect_parts is [part] { <Found part={part}/> } else { <Tied/> }
}

view Found(part: Part) {
  live confirmations = follow_ups.confirmations(inquiry.suspects, inquiry.notes)

  <p class="kicker">"Where to look"</p>
  <h2>"It’s probably the " <em>{words.name(part)}</em></h2>
  <p class="advice">
    "No other part fits your answers. Look for this before you stop the machine."
  </p>
  <Checks/>
  if not @confirmations.is_empty() {
    <MoreQuestions lead="To be surer, also check" questions={@confirmations}/>
  }
}

view Tied() {
  live tiebreakers = follow_ups.tiebreakers(inquiry.suspects, inquiry.notes)

  <p class="kicker">"Where to look"</p>
  <h2><em>{words.parts(inquiry.suspect_parts.size)}</em> " are tied"</h2>
  if inquiry.suspect_parts.size <= most_parts_listed {
    <p class="advice">"Each fits all of your answers. They’re in order from the wet end."</p>
    <Checks/>
  } else {
    <p class="advice">
      "They’re the ones still in color above. Another answer would shorten the walk."
    </p>
  }
  if @tiebreakers.is_empty() {
    <p class="more">"No other question separates them, so look at each."</p>
  } else {
    <MoreQuestions lead="To break the tie, look closer at" questions={@tiebreakers}/>
  }
  if follow_ups.needs_narrower_stretch(inquiry.suspects, inquiry.notes) {
    <p class="more">
      <span>
        "A better tape can’t help, since your measurement lies inside every suspect’s range."
      </span>
      <button class="small" aria-haspopup="dialog" on.click={settings_form.open()}>
        "Narrow the stretch"
      </button>
    </p>
  }
}

view Checks() {
  <ul class="checks">
    for part in inquiry.suspect_parts { <Check part={part}/> }
  </ul>
}

// A part's faults stand together, since its button crosses off all of them.
view Check(part: Part) {
  <li>
    <p class="aside">
      <b id="check-{part.name}">{part.label}</b> " · {words.size_of(part, inquiry.settings)}"
    </p>
    for fault in inquiry.suspects.filter(fault => fault.part == part) key fault.title {
      <h3>{fault.title}</h3>
      <p>{fault.check}</p>
    }
    <button
      class="small"
      aria-describedby="check-{part.name}"
      on.click={inquiry.give(:clean(part))}
    >
      {words.cross_off}
    </button>
  </li>
}

view MoreQuestions(lead: Str, questions: [Question]) {
  <p class="more">
    <span>{lead}</span>
    for question in questions {
      <button class="small" on.click={inquiry.pick(question)}>{words.topic(question)}</button>
    }
  </p>
}
