// Parts' ranges, plotted against the tolerance of a measurement.
import ../rules/faults { Fault }
import ../rules/nearby { Comparison, kept_at_any_distance, sizes_near }
import ../rules/questions { Reading }
import ../words

pub view Gauge(reading: Reading, faults: [Fault]) {
  sizes = sizes_near(reading, faults)
  kept_anyway = kept_at_any_distance(faults)

  <div class="gauge">
    <p class="aside">
      if sizes.is_empty() {
        "Nothing that fits your other answers leaves evenly spaced marks."
      } else {
        "Nearest to {words.reading(reading)}, given your other answers"
      }
    </p>
    <ul>
      for size in sizes {
        <Row size={size} reading={reading}/>
      }
    </ul>
    if not kept_anyway.is_empty() {
      <p class="aside kept-anyway">
        "Scattered marks can be any distance apart, so {words.named(kept_anyway)} would stay anyway."
      </p>
    }
  </div>
}

// The scale runs from -100 to 100, with the reading at 0.
view Row(size: Comparison, reading: Reading) {
  per_mm = 100.0 / F64(max(3 * reading.tolerance_mm, 30))
  band = F64(reading.tolerance_mm) * per_mm
  x = F64(size.miss_mm) * per_mm
  left = F64(size.range.low_mm * reading.gaps - reading.distance_mm) * per_mm
  right = F64(size.range.high_mm * reading.gaps - reading.distance_mm) * per_mm

  <li class.fits={size.fits}>
    <b>{size.part.label}</b>
    <svg viewBox="-106 0 212 26" aria-hidden="true">
      <rect x={-band} width={2.0 * band} height="26"/>
      <path class="axis" d="M-100 13h200M0 0v26"/>
      if x.abs() > 100.0 {
        <path d={if x < 0.0 { "M-94 8l-6 5 6 5" } else { "M94 8l6 5-6 5" }}/>
      } else if size.range.low_mm == size.range.high_mm {
        <circle cx={x.to_fixed(1)} cy="13" r="4.5"/>
      } else {
        <path class="range" d={bar(left, right)}/>
      }
    </svg>
    <span>{verdict(size)}</span>
  </li>
}

// An end that runs off the scale is drawn as a point.
fn bar(left: F64, right: F64) -> Text {
  left_end = if left < -100.0 { "M-100 17l-5-4 5-4" } else { "M{left.to_fixed(1)} 17v-8" }
  right_end = if right > 100.0 { "H100l5 4-5 4" } else { "H{right.to_fixed(1)}v8" }
  "{left_end}{right_end}z"
}

fn verdict(size: Comparison) -> Text {
  if size.fits { return "Fits" }
  "{words.millimeters(size.miss_mm.abs())} {if size.miss_mm > 0 { "over" } else { "under" }}"
}
