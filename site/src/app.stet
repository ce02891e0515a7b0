import ./inquiry
import ./views/answers { Answers }
import ./views/asking { Asking }
import ./views/figure { Figure }
import ./views/no_fit { NoFit }
import ./views/overview { Overview }
import ./views/practice { Practice }
import ./views/settings_form { SettingsForm }
import ./views/verdict { Verdict }

view Page() {
  <main>
    <header class="masthead">
      <h1>"Trace a Paper Defect"</h1>
      <p>"Follow a mark in the sheet back to the roll, felt or wire that probably made it."</p>
      <div class="tools">
        if inquiry.sample_number is none {
          <button class="small" on.click={inquiry.next_sample()}>"Try a practice strip"</button>
        } else {
          <button class="small" on.click={inquiry.stop_practicing()}>"Stop practicing"</button>
        }
        <button class="small" aria-haspopup="dialog" on.click={settings_form.open()}>
          "Machine settings"
        </button>
        if not inquiry.settings.is_standard() { <strong>"Not standard"</strong> }
      </div>
    </header>
    if inquiry.address.has_damaged_setting {
      <p class="notice" role="alert">
        "A setting in this link couldn’t be read, so it’s taken as standard."
      </p>
    }
    <Figure/>
    <Overview/>
    <div class="desk">
      if inquiry.sample_number is some(number) { <Practice number={number} key={number}/> }
      <section id="stage" tabindex="-1">
        if inquiry.overrides_saved_settings and inquiry.sample_number is none {
          <SavedSettingsNotice/>
        }
        if inquiry.open_question is some(question) {
          <Asking question={question} key={(question, inquiry.sample_number)}/>
        } else if inquiry.suspects.is_empty() {
          <NoFit/>
        } else {
          <Verdict/>
        }
      </section>
      <Answers/>
    </div>
    <SmallPrint/>
    if settings_form.is_open { <SettingsForm/> }
  </main>
}

// It stands on the stage, since each step scrolls there, and the top of the page may be out of
// sight.
view SavedSettingsNotice() {
  <div class="notice">
    <p role="alert">"Your saved settings aren’t in use."</p>
    <button class="small" on.click={inquiry.use_saved_settings()}>"Use my saved settings"</button>
  </div>
}

view SmallPrint() {
  <footer class="small-print">
    <p class="aside">
      <b>"Why the spacing matters. "</b>
      "A flaw on a roll or a loop of fabric touches the sheet once each time round. So the gap "
      "between marks is the roll’s circumference, or the loop’s length."
    </p>
    <p class="aside">
      <b>"This machine is invented. "</b>
      "So are its faults. A real sheet stretches by a few percent, so give that in Machine settings. "
      "On a running machine, look only from outside the guards."
    </p>
    <p class="aside">
      <b>"Handing over? "</b>
      "Your answers, crossed-off parts and settings are in this page’s address. Send the link, "
      "and the next shift starts where you left off."
    </p>
  </footer>
}
