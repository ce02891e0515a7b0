// The practice strip that's on the table.
import widgets/tabs
import ../address { SampleNumber }
import ../inquiry
import ../rules/samples { Sample }
import ../words
import ./strip { Look, Loupe, Strip }

pub view Practice(number: SampleNumber) {
  var look = Look.top
  live sample = samples.all[number - 1]

  <section id="practice" class="practice" tabindex="-1" aria-label="Practice strip">
    <header>
      <h2 class="kicker">"Practice strip {number} of {samples.all.size}"</h2>
      <button class="link" on.click={inquiry.next_sample()}>"Next strip"</button>
    </header>
    if inquiry.open_question is none {
      <p class="outcome">{outcome(@sample)}</p>
    } else {
      <p class="story">{@sample.story}</p>
    }
    <Strip sample={@sample}/>
    <tabs.Tabs
      id="looks"
      aria-label="Ways to look"
      items={Look.all}
      selected={@look}
      on.select={@look = value}
    >
      view label(each_look) { {each_look.label} }
    </tabs.Tabs>
    <tabs.Panel id="looks" class="close-up">
      <Loupe sample={@sample} look={@look}/>
      <p>{seen(@sample, @look)}</p>
    </tabs.Panel>
  </section>
}

fn outcome(sample: Sample) -> Text {
  misread = sample.misread(inquiry.notes).map(it => "the {words.subject(it).lower_ascii()}")
  if not misread.is_empty() {
    return "Not quite. Look again at {words.listed(misread, "and")}."
  }

  if inquiry.suspect_parts.size > 1 { return "Right so far, but the strip has more to tell." }
  "Solved. It was the {words.name(sample.culprit)}."
}

fn seen(sample: Sample, look: Look) -> Text {
  if look == :backlit { return words.meaning(sample.sign(:light)) }
  if strip.is_faint(sample, look) { return "It’s harder to make out from this face." }
  "It’s clear on this face. {words.meaning(sample.sign(:shape))} {words.meaning(sample.sign(:surface))}"
}
