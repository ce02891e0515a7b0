// The machine, with a label for each part.
import ../drawing/layout
import ../inquiry
import ../rules/machine { Part, Section }
import ../words
import ./side_view { SideView }

pub view Figure() {
  <figure>
    <div class="scroller">
      <div class="plate">
        <ul class="sections">
          for section in Section.all { <SectionTally section={section}/> }
        </ul>
        <div class="labels above">
          for part in layout.labels_above { <Label part={part}/> }
        </div>
        <SideView/>
        <div class="labels below">
          for part in layout.labels_below { <Label part={part}/> }
        </div>
      </div>
    </div>
  </figure>
}

view SectionTally(section: Section) {
  live count = inquiry.suspect_parts.count(part => part.section == section)

  <li>
    <span class="kicker">{section.label}</span>
    <span class="tally">
      if @count == 0 { "Ruled out" } else { "{words.parts(@count)} left" }
    </span>
  </li>
}

view Label(part: Part) {
  live reason = inquiry.reason_against(part)

  <div class="label" class.out={@reason is not none} id="label-{part.name}">
    <b>{part.label}</b>
    <span>{@reason else words.size_of(part)}</span>
  </div>
}
