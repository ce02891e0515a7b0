// The machine, with a label for each part.
import ../drawing/layout
import ../rules/machine { Part, Section }
import ../words
import ./side_view { SideView }

pub view Figure() {
  <figure>
    <div class="scroller">
      <div class="plate">
        <ul class="sections">
          for section in Section.all { <li><span class="kicker">{section.label}</span></li> }
        </ul>
        <div class="labels above">
          for part in layout.labels_above { <Label part={part}/> }
        </div>
        <SideView/>
        <div class="labels below">
          for part in layout.labels_below { <Label part={part}/> }
        </div>
      </div>
    </div>
  </figure>
}

view Label(part: Part) {
  <div class="label" id="label-{part.name}">
    <b>{part.label}</b>
    <span>{words.size_of(part)}</span>
  </div>
}
