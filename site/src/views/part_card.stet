// What a part does, each way that it can mark the sheet, and whether that still fits the answers.
import icons { Icon }
import widgets/dialog
import ../inquiry
import ../rules/faults { Fault, faults_of }
import ../rules/machine { Part }
import ../rules/questions { Question }
import ../rules/suspects { fits }
import ../words

pub view PartCard(part: Part, on.close) {
  fn cross_off() {
    inquiry.give(:clean(part))
    on.close()
  }

  <dialog.Dialog class="part-card" aria-label={part.label} on.close={on.close()}>
    <header>
      <div>
        <p class="kicker">"{part.section.label} · {words.size_of(part, inquiry.settings)}"</p>
        <h2>{part.label}</h2>
        if inquiry.settings.range(part) is some(range) {
          stretch = inquiry.settings.stretch(part.section)
          <p class="aside range">
            "Marks come {words.extent(range)} apart, with {words.stretch(stretch)}."
          </p>
        }
      </div>
      <button class="ghost icon" aria-label="Close" on.click={on.close()}>
        <Icon name={icons.x}/>
      </button>
    </header>
    <p class="advice">{job(part)}</p>
    if inquiry.suspect_parts.has(part) {
      <p><button on.click={cross_off()}>{words.cross_off}</button></p>
    } else if inquiry.notes.answers.has(:clean(part)) {
      <p class="clash">"You said: {words.given(:clean(part)).lower_ascii()}"</p>
    }
    for fault in faults_of(part, inquiry.settings) key fault.title { <FaultEntry fault={fault}/> }
  </dialog.Dialog>
}

view FaultEntry(fault: Fault) {
  live is_suspect = inquiry.suspects.has(fault)

  <article class.suspect={@is_suspect}>
    <header>
      <h3>{fault.title}</h3>
      <p class="kicker standing">
        if @is_suspect { "Still fits" } else { "Ruled out" }
      </p>
    </header>
    <dl>
      for question in Question.all { <Trait fault={fault} question={question}/> }
    </dl>
    <p>{fault.check}</p>
  </article>
}

view Trait(fault: Fault, question: Question) {
  <div>
    <dt>{words.topic(question)}</dt>
    <dd>{expected(fault, question)}</dd>
    if inquiry.notes.answer_to(question) is some(answer) and not fits(fault, answer) {
      <dd class="clash">"You said: {words.given(answer).lower_ascii()}"</dd>
    }
  </div>
}

fn expected(fault: Fault, question: Question) -> Text {
  if question == :spacing { return fault.spacing().map(words.extent) else "none" }

  words.listed(fault.signs_for(question).map(sign => words.choice(sign).lower_ascii()), "or")
}

table job(part: Part) -> Str {
  :headbox           => "It spreads the stock, which is 99 percent water, through a slot called the slice."
  :breast_roll       => "It turns the wire up to meet the jet from the headbox."
  :wire              => "It’s an endless mesh. Water drains through it, and the fibers left on top are the sheet."
  :dandy_roll        => "It’s a light mesh drum that rides on the wet sheet and evens out the fibers."
  :couch_roll        => "It sucks water out through the wire, just before the sheet is lifted off."
  :bottom_felt       => "It carries the sheet through the first press, and soaks up water from below."
  :granite_roll      => "It’s the bare top roll of the first press. A blade called a doctor keeps it clean."
  :suction_roll      => "It backs the bottom felt, and draws water out through its drilled shell."
  :top_felt          => "It meets the sheet at the second press, and soaks up water from above."
  :grooved_roll      => "It backs the top felt. Its grooves give the water somewhere to go."
  :smooth_roll       => "It’s the bare bottom roll of the second press, and irons out the wire’s pattern."
  :top_dryer_felt    => "It holds the sheet against the three top cylinders."
  :bottom_dryer_felt => "It holds the sheet against the three bottom cylinders."
  :top_dryers        => "These three steam-heated cylinders boil off water that the presses couldn’t squeeze out. The sheet runs over them, so they touch its underside."
  :bottom_dryers     => "These three steam-heated cylinders boil off water that the presses couldn’t squeeze out. The sheet runs under them, so they touch its top face."
  :top_size_roll     => "It lays a film of starch on the top face."
  :bottom_size_roll  => "It lays a film of starch on the underside."
  :calender_roll     => "It’s a hot steel roll that polishes the dry sheet against the king roll."
  :king_roll         => "It’s the heavy bottom roll of the calender, and drives the one above."
  :reel_drum         => "It presses on the growing reel, and winds the finished paper onto it."
}
