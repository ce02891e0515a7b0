import ./inquiry
import ./views/answers { Answers }
import ./views/asking { Asking }
import ./views/figure { Figure }

view Page() {
  <main>
    <header class="masthead">
      <h1>"Trace a Paper Defect"</h1>
      <p>"Follow a mark in the sheet back to the roll, felt or wire that probably made it."</p>
    </header>
    <Figure/>
    <div class="desk">
      <section id="stage" tabindex="-1">
        if inquiry.open_question is some(question) { <Asking question={question} key={question}/> }
      </section>
      <Answers/>
    </div>
  </main>
}
