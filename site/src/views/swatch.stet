// A small picture of each choice of answer.
import ../rules/questions { Sign }

pub view Swatch(sign: Sign) {
  <svg viewBox="0 0 180 60" aria-hidden="true">
    <path class="paper" class.backlit={sign.question == :light} d={paper(sign)}/>
    <path class="mark {sign.name}" d={mark(sign)}/>
  </svg>
}

// The sheet is seen edge on where the question is about its thickness, and otherwise from above.
table paper(sign: Sign) -> Str {
  :top                        => "M2 24h72q16 14 32 0h72v14H2z"
  :underside                  => "M2 38h72q16-14 32 0h72V24H2z"
  :both                       => "M2 24h72q16 10 32 0h72v14h-72q-16-10-32 0H2z"
  :glazed or :rough or :plain => "M2 36h176v14H2z"
  else                        => "M4 5h172l-3 9 4 8-3 11 4 9-3 13H3l3-10-4-9 4-11-4-9z"
}

// A stroke with no length is drawn as a dot.
table mark(sign: Sign) -> Str {
  :repeats                => "M26 30h0m32 0h0m32 0h0m32 0h0m32 0h0"
  :scattered              => "M22 20h0M38 41h0M96 26h0M110 43h0M122 17h0M160 35h0"
  :unbroken               => "M5 30h169"
  :hole                   => "M78 27l5-7 8 2 7-2 5 8-3 5 1 6-9 2-7-3-6-2z"
  :dent                   => "M77 30a13 11 0 1 0 26 0a13 11 0 1 0-26 0M81 31a9 8 0 0 1 10-8M85 31a5 4 0 0 1 5-4"
  :streak                 => "M58 27h58M46 30h90M66 33h56"
  :top                    => "M74 24q16 14 32 0M90 5v14m-4-4l4 4 4-4"
  :underside              => "M74 38q16-14 32 0M90 57V43m-4 4l4-4 4 4"
  :both                   => "M74 24q16 10 32 0M90 5v14m-4-4l4 4 4-4M74 38q16-10 32 0M90 57V43m-4 4l4-4 4 4"
  :glazed                 => "M66 36h48M90 28V12M78 29l-9-12M102 29l9-12"
  :rough                  => "M66 36q0-7-5-9M73 36q-1-9 4-14M80 36q2-6-1-10M88 36q-2-10 3-16M95 36q0-6 5-9M103 36q3-8 0-14M111 36q0-6 6-8"
  :plain                  => "M66 30v-5h48v5"
  :pale or :dark or :even => "M70 30a20 14 0 1 0 40 0a20 14 0 1 0-40 0"
  :steady                 => "M30 5v24m-4 4a4 4 0 1 0 0-.1M70 5v24m-4 4a4 4 0 1 0 0-.1M110 5v24m-4 4a4 4 0 1 0 0-.1M150 5v24m-4 4a4 4 0 1 0 0-.1"
  :wanders                => "M30 5v14m-4 4a4 4 0 1 0 0-.1M70 5v28m-4 4a4 4 0 1 0 0-.1M110 5v35m-4 4a4 4 0 1 0 0-.1M150 5v20m-4 4a4 4 0 1 0 0-.1"
}
