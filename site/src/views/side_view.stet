// The drawing of the machine.
import ../drawing/belt { Wheel, full_turn }
import ../drawing/layout
import ../inquiry
import ../rules/machine { Part }
import ../spotlight { Spotlight }

// How fast the sheet and every rim move, in the drawing's units.
const units_a_second = 46.0

// The uneven dashes of a scattered trail add up to this.
const scatter_period = 900.0

pub view SideView(on.open: Part) {
  <svg
    viewBox="0 0 {layout.width} {layout.height}"
    role="img"
    aria-label="Side view of the paper machine, from the headbox on the left to the reel on the right"
  >
    <path class="borders" d={layout.borders}/>
    <Fittings/>
    for part in Part.all { <PartDrawing part={part} on.open={on.open(part)}/> }
    <path class="sheet" d={layout.sheet_after(:headbox).path}/>
    if spotlight.current is some(shown) { <Trail shown={shown} key={shown}/> }
  </svg>
}

// The flaw on the part and the marks on the sheet are dashes with the same period, on paths that
// both start where the two touch. So a mark appears just as the flaw comes round.
view Trail(shown: Spotlight) {
  period = if shown.rhythm == :repeats { layout.turn_length(shown.part) } else { scatter_period }

  <g
    class="trail {shown.rhythm.name}"
    style.--period="{period.round_to(2)}px"
    style.animation-duration="{period / units_a_second}s"
  >
    <path d={layout.sheet_after(shown.part).path}/>
    if shown.rhythm == :repeats { <path class="flaw" d={layout.circuit(shown.part)?.path}/> }
  </g>
}

// The keyboard reaches a part through its label, which is a button.
view PartDrawing(part: Part, on.open) {
  (label, hub) = layout.leader(part)

  <g
    class="part"
    class.out={not inquiry.suspect_parts.has(part)}
    class.lit={spotlight.pointed_at == part}
    data-part={part.name}
    role="presentation"
    on.click={on.open()}
    on.pointerenter={spotlight.point_at(part)}
    on.pointerleave={spotlight.point_at(none)}
  >
    if part == :headbox { <Headbox/> }
    for i, wheel in layout.rolls(part) key i { <Roll wheel={wheel}/> }
    for i, wheel in layout.guides(part) key i { <Rim wheel={wheel}/> }
    if part.is_loop() {
      <path class="loop" d={layout.circuit(part)?.path}/>
      <path class="reach" d={layout.circuit(part)?.path}/>
    }
    <path class="leader" d="M{label.in_path()} L{hub.in_path()}"/>
    <circle class="pin" cx={hub.x} cy={hub.y} r="1.8"/>
  </g>
}

view Rim(wheel: Wheel) {
  <circle cx={wheel.center.x} cy={wheel.center.y} r={wheel.radius}/>
}

view Roll(wheel: Wheel) {
  inner = wheel.radius - 3.5

  <g transform="translate({wheel.center.x} {wheel.center.y})">
    <circle class="body" r={wheel.radius}/>
    <circle class="detail" r={inner}/>
    <circle class="detail" r="4"/>
    <path
      class="detail spokes"
      class.backward={not wheel.is_clockwise}
      style.animation-duration="{wheel.radius * full_turn / units_a_second}s"
      d="M4 0H{inner} M-4 0H{-inner} M0 4V{inner} M0 -4V{-inner}"
    />
  </g>
}

view Headbox() {
  <path class="body" d="M20 152v76a16 16 0 0 1-16 16v16a32 32 0 0 0 32-32v-76"/>
  <path class="body" d={layout.headbox_outline}/>
  <path class="detail" d="M6 116q5-4 10.3 0t10.3 0 10.3 0 10.3 0 10.3 0 10.3 0 M84 140V96m-5 0h10"/>
  <circle class="detail" cx="26" cy="136" r="8"/>
  <circle class="detail" cx="56" cy="139" r="8"/>
}

// These are never suspects. They're drawn so that the machine can be recognized.
view Fittings() {
  <g class="fittings">
    // The foils and suction boxes under the wire, and the water that drains from them.
    for x in 132..216 by 14 {
      <path d="M{x} 154h9l-3 7h-3z"/>
      <path class="drips" d="M{x + 4} 166v36"/>
    }
    for x in [222, 270, 296] { <path d="M{x} 154h20v11l-7 5v8h-6v-8l-7-5z"/> }

    // The air dryer sets the starch without touching the sheet.
    <path d="M1160 128h48v15h-48z M1160 157h48v15h-48z"/>
    for x in 1166..1206 by 6 { <path d="M{x} 137v6m0 14v6"/> }

    <Rim wheel={layout.dryer_entry}/>
    <Rim wheel={layout.dryer_exit}/>
    for ring in 1..9 { <Rim wheel={layout.reel.padded(-3.6 * F64(ring))}/> }
    <g class="sheet"><Rim wheel={layout.reel}/></g>

    <text x="108" y="140">"Wet sheet →"</text>
    <text x="1358" y="98" text-anchor="middle">"Finished paper"</text>
    <path class="scale" d="M1296 262v5h{2_000.0 / layout.mm_per_unit}v-5"/>
    <text x="1346" y="261" text-anchor="middle">"2 meters"</text>
  </g>
}
