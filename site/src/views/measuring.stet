// The form for the spacing.
import ../inquiry
import ../rules/questions { Distance, Gaps, Reading, Tolerance, usual_tolerance_mm }
import ./gauge { Gauge }

// What the fields hold. A figure is none while it's blank or bad.
data Figures { distance_mm: Distance?, tolerance_mm: Tolerance?, gaps: Gaps? }

fn Figures.of(reading: Reading?) -> Figures {
  Figures {
    distance_mm: reading?.distance_mm,
    tolerance_mm: reading?.tolerance_mm else usual_tolerance_mm,
    gaps: reading?.gaps else 1,
  }
}

fn Figures.reading(self) -> Reading? {
  Reading { distance_mm: try @distance_mm, tolerance_mm: try @tolerance_mm, gaps: try @gaps }
}

pub view Measuring() {
  var figures = Figures.of(inquiry.latest_reading)
  live typed = @figures.reading()

  // Typing keeps the address level with the fields. So if the two differ, a step has given up what
  // was typed or brought back earlier figures, and the fields have to follow.
  task follow_the_address {
    restart on inquiry.typed

    if inquiry.typed != @typed { @figures = Figures.of(inquiry.latest_reading) }
  }

  <div class="measuring">
    <form
      on.input={inquiry.keep_typed(@typed)}
      on.submit={if @typed is some(reading) { inquiry.give(:measured(reading)) }}
    >
      <label>
        "Distance, mm"
        <input inputmode="numeric" autocomplete="off" required value={edit @figures.distance_mm}/>
      </label>
      <label>
        "Give or take, mm"
        <input inputmode="numeric" autocomplete="off" required value={edit @figures.tolerance_mm}/>
      </label>
      <label>
        "Gaps spanned"
        <input inputmode="numeric" autocomplete="off" required value={edit @figures.gaps}/>
      </label>
      <button class="primary">"Use this measurement"</button>
    </form>
    if @typed is some(reading) {
      <Gauge reading={reading} faults={inquiry.suspects_after(:cant_tell(:spacing))}/>
    } else {
      <HowToMeasure gaps={@figures.gaps else 1}/>
    }
  </div>
}

view HowToMeasure(gaps: Gaps) {
  caption = "{gaps.with_noun("gap", "gaps")} between {gaps + 1} marks"

  <svg viewBox="0 0 320 100" role="img" aria-label={caption}>
    <path class="paper" d="M4 5h312l-3 9 4 8-3 11 4 9-3 13H3l3-10-4-9 4-11-4-9z"/>
    <path d="M30 38v40M290 38v40M30 72h260M37 68l-7 4 7 4M283 68l7 4-7 4"/>
    for mark in 0..=gaps {
      <circle cx={30.0 + 260.0 * F64(mark) / F64(gaps)} cy="30" r="4"/>
    }
    <text x="160" y="92" text-anchor="middle">{caption}</text>
  </svg>
}
