// Parts' sizes, plotted against the tolerance of a measurement.
import ../rules/faults { Fault }
import ../rules/nearby { Comparison, kept_at_any_distance, sizes_near }
import ../rules/questions { Reading }
import ../words

pub view Gauge(reading: Reading, faults: [Fault]) {
  sizes = sizes_near(reading, faults)
  kept_anyway = kept_at_any_distance(faults)

  <div class="gauge">
    <p class="aside">
      if sizes.is_empty() {
        "Nothing that fits your other answers leaves evenly spaced marks."
      } else {
        "Nearest to {words.reading(reading)}, given your other answers"
      }
    </p>
    <ul>
      for size in sizes {
        <Row size={size} tolerance_mm={reading.tolerance_mm}/>
      }
    </ul>
    if not kept_anyway.is_empty() {
      <p class="aside kept-anyway">
        "Scattered marks can be any distance apart, so {words.named(kept_anyway)} would stay anyway."
      </p>
    }
  </div>
}

// The scale runs from -100 to 100, with the reading at 0.
view Row(size: Comparison, tolerance_mm: Int) {
  per_mm = 100.0 / F64(max(3 * tolerance_mm, 30))
  band = F64(tolerance_mm) * per_mm
  x = F64(size.miss_mm) * per_mm

  <li class.fits={size.fits}>
    <b>{size.part.label}</b>
    <svg viewBox="-106 0 212 26" aria-hidden="true">
      <rect x={-band} width={2.0 * band} height="26"/>
      <path class="axis" d="M-100 13h200M0 0v26"/>
      if x.abs() <= 100.0 {
        <circle cx={x.to_fixed(1)} cy="13" r="4.5"/>
      } else {
        <path d={if x < 0.0 { "M-94 8l-6 5 6 5" } else { "M94 8l6 5-6 5" }}/>
      }
    </svg>
    <span>{verdict(size)}</span>
  </li>
}

fn verdict(size: Comparison) -> Text {
  if size.fits { return "Fits" }
  "{words.millimeters(size.miss_mm.abs())} {if size.miss_mm > 0 { "over" } else { "under" }}"
}
