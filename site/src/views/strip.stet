// Pictures of a practice strip: all of it, and one mark under a loupe.
import ../drawing/belt { Point, at }
import ../rules/questions { Reading, Sign }
import ../rules/samples { Sample }
import ../words

// These are the ways to look at a strip.
pub table Look | label: Str {
  top          | "Top"
  underside    | "Underside"
  backlit      | "Backlit"
}

pub fn is_faint(sample: Sample, look: Look) -> Bool {
  (look, sample.sign(:face)) is (:top, :underside) | (:underside, :top)
}

pub view Strip(sample: Sample) {
  <svg class="strip" viewBox="0 0 320 98" role="img" aria-label={overview(sample)}>
    <path class="paper" d="M4 2h312l-3 11 4 9-3 13 4 12-3 19H3l3-13-4-12 4-14-4-12z"/>
    if sample.sign(:rhythm) == :unbroken {
      <path
        class="line"
        d={if sample.sign(:track) == :steady { "M5 36h310" } else { "M5 40q70-30 150-4t160-8" }}
      />
    }
    for i, mark in marks(sample) key i {
      <g
        class.faint={i % (sample.tape?.gaps else 1) != 0}
        transform="translate({mark.in_path()}) scale(0.36)"
      >
        <Mark shape={sample.sign(:shape)}/>
      </g>
    }
    if sample.tape is some(tape) {
      <path d="M30 52v30M160 52v30M30 77h130M36 74l-6 3 6 3M154 74l6 3-6 3"/>
      <text x="95" y="94" text-anchor="middle">{printed(tape)}</text>
    }
  </svg>
}

// The gaps are left for the learner to count.
fn printed(tape: Reading) -> Text { words.reading(Reading { ..tape, gaps: 1 }) }

fn marks(sample: Sample) -> List<Point> {
  if sample.sign(:rhythm) == :scattered {
    return [at(28.0, 22.0), at(52.0, 48.0), at(158.0, 30.0), at(186.0, 52.0), at(284.0, 18.0)]
  }

  gaps = sample.tape?.gaps else return []
  sway = if sample.sign(:track) == :wanders { 14.0 } else { 0.0 }
  List.filled_by(
    2 * gaps + 1,
    i => at(30.0 + 130.0 * F64(i) / F64(gaps), 34.0 - sway * (2.0 * F64(i)).sin()),
  )
}

fn overview(sample: Sample) -> Text {
  seen = "{words.meaning(sample.sign(:rhythm))} {words.meaning(sample.sign(:track))}"
  tape = sample.tape else return "A mark on a strip. {seen}"
  between = if tape.gaps > 1 { ", with a faint mark between" } else { "" }
  "A mark on a strip. {seen} The tape reads {printed(tape)}{between}."
}

pub view Loupe(sample: Sample, look: Look) {
  <svg class="loupe" class.backlit={look == :backlit} viewBox="-50 -50 100 100" aria-hidden="true">
    <circle class="paper" r="46"/>
    <circle r="49"/>
    if look == :backlit {
      <ellipse class="halo {sample.sign(:light).name}" rx="36" ry="26"/>
    }
    <g class.faint={is_faint(sample, look)}>
      <Mark shape={sample.sign(:shape)}/>
      if look != :backlit and not is_faint(sample, look) {
        <path d={texture(sample.sign(:surface))}/>
      }
    </g>
  </svg>
}

view Mark(shape: Sign) { <path class="mark {shape.name}" d={outline(shape)}/> }

table outline(shape: Sign) -> Str {
  :hole => "M-16-4l7-10 10 3 9-3 7 11-4 7 1 8-12 3-9-4-8-3z"
  :dent => "M-17 0a17 15 0 1 0 34 0a17 15 0 1 0-34 0M-12 2a12 11 0 0 1 13-12M-6 2a6 6 0 0 1 7-6"
  else  => "M-30-4h56M-42 0h84M-22 4h54"
}

table texture(surface: Sign) -> Str {
  :glazed => "M22-30v18M13-21h18M18-25l8 8M26-25l-8 8M-23 14v12M-29 20h12"
  :rough  => "M-27-9l9 2M-25-3l6-9M-14-19l10 1M-6-22l5 6M8-19l9 4M17-16l3 8M20-4l8-3M19 4l9 3M24 0l-6 13M7 19l9-4M-2 22l8-4M-16 13l9 6M-25 5l7 7"
  else    => ""
}
