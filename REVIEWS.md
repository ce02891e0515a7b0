# Reviews

## 2027-01-08, at 40e870f

I tried the page in Chromium, with a mouse and at a phone's size. It agreed with a separate model on 1,500 random cases of settings, answers and crossings-off (the parts left, the next question, the counts, the verdict and the number of rechecks), and on 500 readings at the edge of their tolerance (the gauge, and "Too big" or "Too small"). I also tried odd and extreme figures in both forms, double clicks and taps, damaged links, two tabs, Back, reloads, and saving during practice.

I found two small bugs. In no case did true answers lose the part at fault.

### Bugs

1. **After Back, a typed measurement is lost, or turns back into an older one.**
   - **Input:** Press "Evenly spaced" and type 2380 for the distance. Cross off the wire on its card, correct the distance to 2830, and go Back to undo the crossing-off. Then open Rhythm under "Your answers", and press "Leave it as it is".
   - **Right:** The form holds what it showed before the detour. README.md says that a typed measurement is kept in the address, and outlasts a detour or a reload.
   - **Seen:** After Back, the form shows 2830 and the gauge fits the grooved, dandy and smooth rolls, but the address has `typed=2380-20-1`. After the detour, the form shows 2380 and the gauge fits the breast roll, with no warning.
   - **Also:** Cross off the wire first, then type 2830 and go Back. The form shows 2830, the address has no measurement, and a reload empties the form.
2. **A stretch of `0,005` is saved as 5.0%.**
   - **Input:** In Machine settings, type `0,005` for Drying's most stretch, and save. Someone who writes a decimal comma might give half a percent as that fraction.
   - **Right:** It's refused at its field, as `0.005` is. README.md says that a comma is a decimal mark unless it parts thousands, and a lone 0 has no thousands to part.
   - **Seen:** It's saved, and the top dryers' card says "0.0% to 5.0% stretch". `0,010` is saved as 10.0%.

### For the owner to decide

These look deliberate, but each could hurt a user.

1. **With "can't tell" for Rhythm, a missed faint mark can name the wrong part, with no hint.** Take the dandy roll's plugged cover, measured over two gaps that were counted as one: 5,654 ± 20, a hole, on top, rough. The page says that it's probably the granite roll, since scattered marks fit any distance. After "Evenly spaced", the same reading gets "As 2 gaps, that distance fits the dandy roll".
2. **"Looked, it's clean" crosses off faults that he wasn't told to look for.** Unbroken, underside and rough list only the bottom dryers' scored shell. He crosses them off, corrects Rhythm to "Evenly spaced" and measures 4,712. Their baked-on deposit fits, but stays out, and the first recheck is Face, which points to the top dryers.
3. **Saving on someone else's link replaces all of his remembered settings.** Save a smooth roll of 2,796, open `/?answers=repeats`, and save a Drying stretch there. The bare address now has the standard smooth roll. Nothing warns of that, and Back doesn't undo it.
4. **A damaged answer in a link is dropped silently,** though a damaged setting gets a notice. `/?answers=repeats.4712-20-1.unsure-face.clean-top_dryers)`, with a bracket picked up from a message, sends the next shift back to the top dryers.
5. **With two wrong signs, the only recheck can be a true answer** (Limit 2). Read the smooth roll's rough hole as a glazed dent: `/?answers=repeats.2843-20-1.dent.underside.glazed.pale.steady`. Only the spacing is offered, and it points to the king roll.
6. **A tie can give misleading advice** (Limits 1 and 4). `/?answers=scattered.hole.rough.both` says "No other question separates them", though another hole's face could. With a smooth roll of 2,813 and a Pressing stretch of just 1.0%, 2,841 ± 0 can end in "Narrow the stretch", with nothing to narrow.
7. **"Take one back" doesn't restore an answer that was changed.** Change Face from top to underside and press it, and Face is unanswered. Only Back restores it.

## 2027-01-08, second review, at e174da8

I looked where the first review didn't, in Chromium, on the release build. I checked the faults' faces against the drawing, and tried all six practice strips, the keyboard, dark mode, high contrast, printing, 17 widths from 320 to 1,920, a slow script and damaged storage. I also took 1,000 random steps without Back, and after each compared the screen with a fresh load of its address, except while a practice strip's spacing form was open. They always agreed.

I found one bug that names the wrong part, and three small ones. The first review's two bugs are still open, since the code hasn't changed.

### Bugs

1. **The top and bottom dryers mark the wrong faces, so true answers rule out the part at fault.**
   - **Input:** Press "Evenly spaced", measure 4,712 ± 20, and answer "The underside". That's the strip that a deposit on a top cylinder would leave.
   - **Right:** It's probably the top dryers. In the page's own drawing the sheet runs over the top cylinders and under the bottom ones. So the top ones touch only its underside, and the bottom ones only its top. The builder chooses the faults, but they have to suit the machine that's drawn, and every other roll and loop marks the face on its own side of the sheet. The cards disagree too: the top dryer felt "holds the sheet against the three top cylinders", so the two are on opposite faces, yet both are said to dent the top.
   - **Seen:** "It's probably the bottom dryers", and the top dryers fade with "Would show on top". "The top" likewise names the top dryers, where it should name the bottom ones. Face is the only question that separates the two, and answering all the rest gives no warning.
   - **Also:** A scored shell on a bottom cylinder would streak the top. `/?answers=unbroken.streak.top.rough.even.steady` names the granite roll alone, and rules out the bottom dryers.
2. **A typed measurement that's still on the screen can be lost without Back.** This is akin to the first review's bug 1.
   - **Input:** Press "Evenly spaced", and "Can't tell" for the spacing. Open Spacing under "Your answers", type 2830, and press "Take one back". Then reload.
   - **Right:** The form holds what it showed before the reload. README.md says that a typed measurement is kept in the address while its figures are valid.
   - **Seen:** After "Take one back" the form still shows 2830, but the address has no measurement, and the reload empties the form.
   - **Also:** At Question 2, type 2830, press Spacing under "Your answers", and then "Leave it as it is". The form still shows 2830, and a detour to Rhythm empties it.
3. **In high contrast, the answer that he gave can't be read when he reopens its question.**
   - **Input:** With forced colors on (I used Chromium's emulation), press "Evenly spaced", and open Rhythm under "Your answers".
   - **Right:** All three choices can be read, since this is where he rechecks an answer.
   - **Seen:** The chosen one's name and meaning are white on white in a light theme, and black on near black in a dark one.
4. **In a narrow window, the keyboard's focus can be hidden under the miniature machine.**
   - **Input:** At 390 by 740, open `/?answers=repeats.3300-200-1.unsure-shape.unsure-light.unsure-face.unsure-surface`, and go up from Start over with Shift+Tab.
   - **Right:** He can see the button that he's on, and so which part Enter would cross off.
   - **Seen:** Two of the four "Looked, it's clean" buttons are wholly covered while they have the focus.

### For the owner to decide

1. **Counting marks in place of gaps can name the wrong part outright,** even after "Evenly spaced". README.md names this gap, but several standard sizes are in simple ratios, so the slip lands on them exactly. Two gaps of the dryers, entered as 9,424 over 3, give "It's probably the couch roll" after two questions, with no hint. Two of the dandy roll (5,654 over 3) or three of a size roll (7,539 over 4) give the calender roll.
2. **A stretch that hasn't been set can name the wrong part.** The small print says that a real sheet stretches by a few percent, but the standard is none. At 1.5% the breast roll's marks are 2,424 mm apart, and "It's probably the king roll". If he adds that it's a streak, nothing fits, and that true answer is the first to recheck.
3. **After someone else's link, his own next strip is judged without his settings.** Save a smooth roll of 2,796, open `/?answers=repeats.2830-20-1`, and press Start over. "Evenly spaced" and 2,796 then give "It's probably the grooved roll". Nothing says that his remembered settings aren't in use. A stray field, as in `/?utm_source=x`, sets them aside too.
4. **A printout cuts the machine off in the dryers.** On upright letter paper, `/?answers=repeats.2513-20-1.unsure-face` shows neither suspect in the drawing, though "Where to look" lists both.
