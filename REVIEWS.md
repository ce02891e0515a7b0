# Reviews

## 2027-01-08, at 40e870f

I tried the page in Chromium, with a mouse and at a phone's size. It agreed with a separate model on 1,500 random cases of settings, answers and crossings-off (the parts left, the next question, the counts, the verdict and the number of rechecks), and on 500 readings at the edge of their tolerance (the gauge, and "Too big" or "Too small"). I also tried odd and extreme figures in both forms, double clicks and taps, damaged links, two tabs, Back, reloads, and saving during practice.

I found two small bugs. In no case did true answers lose the part at fault.

### Bugs

1. **After Back, a typed measurement is lost, or turns back into an older one.**
   - **Input:** Press "Evenly spaced" and type 2380 for the distance. Cross off the wire on its card, correct the distance to 2830, and go Back to undo the crossing-off. Then open Rhythm under "Your answers", and press "Leave it as it is".
   - **Right:** The form holds what it showed before the detour. README.md says that a typed measurement is kept in the address, and outlasts a detour or a reload.
   - **Seen:** After Back, the form shows 2830 and the gauge fits the grooved, dandy and smooth rolls, but the address has `typed=2380-20-1`. After the detour, the form shows 2380 and the gauge fits the breast roll, with no warning.
   - **Also:** Cross off the wire first, then type 2830 and go Back. The form shows 2830, the address has no measurement, and a reload empties the form.
2. **A stretch of `0,005` is saved as 5.0%.**
   - **Input:** In Machine settings, type `0,005` for Drying's most stretch, and save. Someone who writes a decimal comma might give half a percent as that fraction.
   - **Right:** It's refused at its field, as `0.005` is. README.md says that a comma is a decimal mark unless it parts thousands, and a lone 0 has no thousands to part.
   - **Seen:** It's saved, and the top dryers' card says "0.0% to 5.0% stretch". `0,010` is saved as 10.0%.

### For the owner to decide

These look deliberate, but each could hurt a user.

1. **With "can't tell" for Rhythm, a missed faint mark can name the wrong part, with no hint.** Take the dandy roll's plugged cover, measured over two gaps that were counted as one: 5,654 ± 20, a hole, on top, rough. The page says that it's probably the granite roll, since scattered marks fit any distance. After "Evenly spaced", the same reading gets "As 2 gaps, that distance fits the dandy roll".
2. **"Looked, it's clean" crosses off faults that he wasn't told to look for.** Unbroken, underside and rough list only the bottom dryers' scored shell. He crosses them off, corrects Rhythm to "Evenly spaced" and measures 4,712. Their baked-on deposit fits, but stays out, and the first recheck is Face, which points to the top dryers.
3. **Saving on someone else's link replaces all of his remembered settings.** Save a smooth roll of 2,796, open `/?answers=repeats`, and save a Drying stretch there. The bare address now has the standard smooth roll. Nothing warns of that, and Back doesn't undo it.
4. **A damaged answer in a link is dropped silently,** though a damaged setting gets a notice. `/?answers=repeats.4712-20-1.unsure-face.clean-top_dryers)`, with a bracket picked up from a message, sends the next shift back to the top dryers.
5. **With two wrong signs, the only recheck can be a true answer** (Limit 2). Read the smooth roll's rough hole as a glazed dent: `/?answers=repeats.2843-20-1.dent.underside.glazed.pale.steady`. Only the spacing is offered, and it points to the king roll.
6. **A tie can give misleading advice** (Limits 1 and 4). `/?answers=scattered.hole.rough.both` says "No other question separates them", though another hole's face could. With a smooth roll of 2,813 and a Pressing stretch of just 1.0%, 2,841 ± 0 can end in "Narrow the stretch", with nothing to narrow.
7. **"Take one back" doesn't restore an answer that was changed.** Change Face from top to underside and press it, and Face is unanswered. Only Back restores it.
