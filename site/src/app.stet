import ./views/figure { Figure }

view Page() {
  <main>
    <header class="masthead">
      <h1>"Trace a Paper Defect"</h1>
      <p>"Follow a mark in the sheet back to the roll, felt or wire that probably made it."</p>
    </header>
    <Figure/>
  </main>
}
