// The form for the spacing.
import ../inquiry
import ../rules/questions { Distance, Gaps, Reading, Tolerance, usual_tolerance_mm }
import ./gauge { Gauge }

pub view Measuring(earlier: Reading?) {
  var distance_mm: Distance? = earlier?.distance_mm
  var tolerance_mm: Tolerance? = earlier?.tolerance_mm else usual_tolerance_mm
  var gaps: Gaps? = earlier?.gaps else 1
  live draft = complete(@distance_mm, @tolerance_mm, @gaps)

  <div class="measuring">
    <form
      on.input={inquiry.keep_typed(@draft)}
      on.submit={if @draft is some(reading) { inquiry.give(:measured(reading)) }}
    >
      <label>
        "Distance, mm"
        <input inputmode="numeric" autocomplete="off" required value={edit @distance_mm}/>
      </label>
      <label>
        "Give or take, mm"
        <input inputmode="numeric" autocomplete="off" required value={edit @tolerance_mm}/>
      </label>
      <label>
        "Gaps spanned"
        <input inputmode="numeric" autocomplete="off" required value={edit @gaps}/>
      </label>
      <button class="primary">"Use this measurement"</button>
    </form>
    if @draft is some(reading) {
      <Gauge reading={reading} faults={inquiry.suspects_after(:cant_tell(:spacing))}/>
    } else {
      <HowToMeasure gaps={@gaps else 1}/>
    }
  </div>
}

fn complete(distance_mm: Distance?, tolerance_mm: Tolerance?, gaps: Gaps?) -> Reading? {
  Reading { distance_mm: try distance_mm, tolerance_mm: try tolerance_mm, gaps: try gaps }
}

view HowToMeasure(gaps: Gaps) {
  caption = "{gaps.with_noun("gap", "gaps")} between {gaps + 1} marks"

  <svg viewBox="0 0 320 100" role="img" aria-label={caption}>
    <path class="paper" d="M4 5h312l-3 9 4 8-3 11 4 9-3 13H3l3-10-4-9 4-11-4-9z"/>
    <path d="M30 38v40M290 38v40M30 72h260M37 68l-7 4 7 4M283 68l7 4-7 4"/>
    for mark in 0..=gaps {
      <circle cx={30.0 + 260.0 * F64(mark) / F64(gaps)} cy="30" r="4"/>
    }
    <text x="160" y="92" text-anchor="middle">{caption}</text>
  </svg>
}
