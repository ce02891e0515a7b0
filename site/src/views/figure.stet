// The machine, with a label for each part.
import browser
import page
import ../drawing/layout
import ../inquiry
import ../rules/machine { Part, Section }
import ../rules/settings { Settings }
import ../spotlight { Spotlight }
import ../words
import ./part_card { PartCard }
import ./side_view { SideView }

// This many pixels are left beside a part that the drawing slides to.
const slide_margin = 12.0

pub view Figure() {
  var opened: Part? = none
  var is_paused = false

  task keep_a_suspect_in_sight {
    restart on inquiry.suspect_parts

    _ = await Window.next_frame()
    slide_to(inquiry.suspect_parts)
  }

  <figure style.--motion={if @is_paused { "paused" } else { "running" }}>
    <div class="sections">
      for section in Section.all { <SectionTally section={section}/> }
    </div>
    <div id="scroller">
      <div class="plate">
        <Labels side="above" parts={layout.labels_above} on.open={@opened = value}/>
        <SideView on.open={@opened = value}/>
        <Labels side="below" parts={layout.labels_below} on.open={@opened = value}/>
      </div>
    </div>
    <figcaption>
      <p>{caption(spotlight.current, inquiry.settings, not inquiry.suspects.is_empty())}</p>
      <button class="link" on.click={@is_paused = not @is_paused}>
        if @is_paused { "Run" } else { "Pause" }
      </button>
    </figcaption>
  </figure>
  if @opened is some(part) { <PartCard part={part} on.close={@opened = none}/> }
}

// Where the drawing is wider than the screen, this slides it to the leftmost of these parts and
// their labels, without scrolling the page.
fn slide_to(parts: [Part]) {
  if not can_slide() { return }
  selectors = parts.flat_map(part => ["[data-part={part.name}]", "#label-{part.name}"])
  left = selectors.filter_map(selector => page.rect(selector)?.x).min() else return
  plate = page.rect(".plate") else return
  Window.scroll("scroller", (left - plate.x - slide_margin).to_int_clamped(), 0)
}

// figure.css shows the columns' own headings just where the drawing can slide. Measuring the
// drawing instead would move every page test to Chromium.
fn can_slide() -> Bool {
  document.query_selector(".group .kicker") is some(heading) and heading.check_visibility()
}

fn caption(current: Spotlight?, settings: Settings, has_suspects: Bool) -> Text {
  shown = current else {
    standing = if has_suspects {
      "Parts in color are still suspects."
    } else {
      "Every part is ruled out."
    }

    return "{standing} Press any part to see its faults."
  }

  name = words.name(shown.part)
  if shown.rhythm == :repeats and settings.range(shown.part) is some(range) {
    opening = if shown.is_example { "For example, a" } else { "A" }
    spacing = words.extent(range)
    "{opening} flaw on the {name} prints once a turn, so its marks are {spacing} apart."
  } else if shown.rhythm == :unbroken {
    "A fault at the {name} that never lets up draws one line, all the way to the reel."
  } else {
    "Trouble that comes and goes at the {name} leaves marks with no rhythm."
  }
}

// The section's column, as a percentage of the drawing's width.
fn share(section: Section) -> F64 {
  (start, end) = layout.column(section)
  100.0 * (end - start) / layout.width
}

view SectionTally(section: Section) {
  live count = inquiry.suspect_parts.count(part => part.section == section)

  <button
    class="plain"
    style.--share="{share(section)}%"
    on.click={slide_to(Part.all.filter(part => part.section == section))}
  >
    <span class="kicker">{section.label}</span>
    <span class="tally">
      if @count == 0 { "Ruled out" } else { "{words.parts(@count)} left" }
    </span>
  </button>
}

view Labels(side: Literal, parts: [Part], on.open: Part) {
  <div class="labels {side}">
    for section in Section.all {
      <div class="group" role="group" aria-label={section.label} style.width="{share(section)}%">
        if side == "above" { <p class="kicker" aria-hidden="true">{section.label}</p> }
        <div class="members">
          for part in parts if part.section == section {
            <Label part={part} on.open={on.open(part)}/>
          }
        </div>
      </div>
    }
  </div>
}

view Label(part: Part, on.open) {
  live reason = inquiry.reason_against(part)

  // A click leaves the focus here too, long after the mouse has moved on.
  fn point_by_keyboard() {
    if not Window.find(".label:focus-visible", "id").is_empty() { spotlight.point_at(part) }
  }

  <button
    class="plain label"
    class.out={@reason is not none}
    id="label-{part.name}"
    aria-haspopup="dialog"
    on.click={on.open()}
    on.pointerenter={spotlight.point_at(part)}
    on.pointerleave={spotlight.point_at(none)}
    on.focus={point_by_keyboard()}
    on.blur={spotlight.point_at(none)}
  >
    <b>{part.label}</b>
    if @reason is not none { <i class="sr-only">"Ruled out."</i> }
    <span>{@reason else words.size_of(part, inquiry.settings)}</span>
  </button>
}
