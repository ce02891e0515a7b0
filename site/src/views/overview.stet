// The whole machine in miniature. On a phone it stays in sight while the questions scroll.
import ../drawing/layout
import ../inquiry
import ../rules/machine { Part }

pub view Overview() {
  <svg class="overview" viewBox="0 0 {layout.width} {layout.height}" aria-hidden="true">
    for part in Part.all {
      <g class.suspect={inquiry.suspect_parts.has(part)}>
        if part == :headbox { <path class="solid" d={layout.headbox_outline}/> }
        if part.is_loop() { <path d={layout.circuit(part)?.path}/> }
        for i, roll in layout.rolls(part) key i { <path class="solid" d={roll.outline().path}/> }
      </g>
    }
    <path class="paper" d={layout.sheet_after(:headbox).path}/>
    <path class="paper" d={layout.reel.outline().path}/>
  </svg>
}
