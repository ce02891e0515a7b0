# Trace a Paper Defect

This page helps a machine tender follow a mark in finished paper back to the roll, felt or wire that probably made it. You answer one question at a time about a spoiled strip. Parts fade from a drawing of the machine as they're ruled out, each with its reason, until the page says where to look.

The machine is invented, and nothing checks its 20 parts and 42 faults against a real mill.

## Run it

The page is written in Stet, and has no server. Stet's pages are experimental, and this one has been tried only in Chromium.

    stet run --watch    # serves it at http://127.0.0.1:8080, and needs Node 22.15 or later
    stet test           # runs the tests, some of which need Chromium
    stet prove          # proves the claims
    stet release        # writes the site to site/dist

## Trace one mark

Say that your strip has a dark mark about every 2,830 mm.

1. Press **Evenly spaced**. The key asks how far apart the marks are.
2. Type `2830` for the distance, and press **Use this measurement**. The dandy, grooved and smooth rolls are left, since each is within 20 mm of that. The key asks how the mark looks against the light.
3. Press **Darker**. The page says "It's probably the dandy roll", and to look for "A dented cover".

The address now ends in `/?answers=repeats.2830-20-1.dark`, and you can send that link to the next shift. Press a part to see its faults, or an answer to change it. If you have no strip, press **Try a practice strip**.

## The rules

A suspect is one fault on one part. Crossing off a part counts as an answer. Each section says first what's proved, for any answers and any settings, and then what's only tested.

The proofs are in site/src/rules. That the page gives those rules the right figures, and shows and words their results rightly, is only tested. The proofs take it that there's memory enough, and that a question's score doesn't overflow, which would take hundreds of millions of faults. The bounds on a figure are checked at run time, as it's typed or read from a link.

### Which parts stay in

These are proved.

- **A part stays in just as long as one of its faults fits every answer.** So true answers never rule out the part at fault, if the key knows the fault.
- **"Can't tell" never eliminates anything,** even when it replaces an earlier answer.
- **A part has a reason just when it's ruled out.** The reason is the answer that ruled out the last of its faults.
- **A question has at most one answer.** Changing or withdrawing one leaves the others in their order.
- **A part's range** runs from its size with its section's least stretch, rounded down, to its size with the most, rounded up. With standard settings it's just the size.
- **Parts within the tolerance stay tied,** however much closer one is. A measurement, in whole millimeters, keeps a repeating suspect whose range, times the gaps, meets the distance give or take its tolerance, ends included. So spanning several gaps is more precise. It also keeps scattered marks, which can be any distance apart, and nothing else.
- **A real stretch within the settings never loses the part at fault,** even one that falls between tenths. The size has to be as set, the tape within its tolerance, and the count of gaps and the other answers true.
- **The gauge foretells which parts a typed measurement would keep:** those that it says fit, and those whose marks may be scattered. Each distance over or under is right, and is from the range's nearer end.

These are only tested.

- The gauge also shows the next size down and up, and puts the smallest first.
- With standard settings, every mix of true answers and "can't tell" ends with the culprit among the suspects. That's walked with nine ways of measuring, from ±0 to ±9,999 mm and over 1 to 20 gaps, and with two distances for scattered marks. Each of the seven that are good to 20 mm a gap can single out every fault but the pair in Limit 5.
- No roll, felt or wire is said to mark only the face that's turned away from it in the drawing. So the top dryers mark the underside, and the bottom dryers the top.

### What's asked

These are proved.

- **The next question is the unanswered one with the highest score,** and it could rule out a suspect. The key stops just when no unanswered question could.
- **A tie offers every question that could break it,** except as Limit 1 and the next rule say. Each has an answer that would rule out a suspect.
- **"Narrow the stretch" takes Spacing's place just when** every suspect repeats, their ranges differ, and each range holds the measurement with all of its tolerance. No closer measurement that agrees with it could then rule out a suspect.
- **"To be surer" offers the questions not yet asked,** but Spacing only if a suspect repeats. It offers one that got "can't tell" just when that could separate the faults that are left.

These are only tested.

- The score is how many suspects a question rules out on average, if each is equally likely. The tape is taken to read the range's middle (rounded down), 20 mm below the range or 20 mm above it, equally often, and scattered marks to miss every size. That's compared with a plain sum of chances under standard settings, and with one score worked by hand under stretch.
- The Rhythm advice gives the longest felt's size as set, without stretch. The wire isn't a felt.
- Once the key has stopped, you can still answer the other questions.

### Crossing off a part

When you've looked at a part and found nothing, press **Looked, it's clean**. It's on each suspected part's card, and once for each part under "Where to look". These are proved.

- **That rules out the part, with all of its faults, and no other.** A part is crossed off at most once, and stays so whatever else is answered or withdrawn.
- **Withdrawing a crossing-off leaves the same suspects as if it had never been made,** whatever was answered, crossed off or withdrawn in between.

These are only tested.

- The part fades with the reason "Looked at: clean", and is listed under "Your answers". The key goes on with the rest, and the question's number doesn't advance.
- A picked question stays open, and a typed measurement is kept, when you cross off a part or withdraw that.

### When nothing fits

The page says so, and offers rechecks. A recheck is a set of answers without which a fault would fit, and can include a crossing-off, since a look can miss a fault. These are proved.

- **Every smallest recheck is offered, once.** So if the key knows the fault and just one answer is wrong, that answer is offered.
- **A recheck lets back in just the faults that fit the other answers.**
- **A recheck of the measurement hints at a miscount just when** one gap more, one fewer or twice as many would fit, within 1 to 20 gaps. The hint is about just the parts that its count would fit.

Their order is only tested. A sign, such as a hole, comes before the measurement when that would bring back a part of the measured size, since a wrong measurement seldom lands on one. Otherwise the measurement comes first.

### The address

It's proved that **the text that's written for a link reads back as the same answers, in order, and the same settings.** It needs no escaping, and no damaged text can crash the reading of it.

These are only tested.

- The address holds your answers and settings, so Back undoes a step and a link hands the case on. The browser doesn't save answers.
- "Take one back" withdraws the latest answer. Start over clears them all, and keeps the settings.
- The address also holds a measurement that you've typed for a real strip and not yet used, while all three of its figures are valid. So that outlasts a reload or a detour.
- Answering Spacing, withdrawing its answer or starting over gives up what you typed. So does leaving Spacing as it is, unless the key is asking for it anyway. After a step, Back or Forward, the form at once shows the figures that are kept.
- An unreadable setting in a link is taken as standard, and the page says so until your next step.

### Machine settings

**Machine settings** fits the key to the machine as it runs today, and can be opened at any point. These are proved.

- **The form refuses to save just when a figure is bad.**
- **Settings pass for your saved ones only if they give every part the same range,** unless your saved ones are standard.

These are only tested, including which figures are bad, and that what's saved is what you typed.

- A size is whole millimeters from 300 to 50,000. For a roll or a dryer you may type the diameter instead, to a tenth. Only the size is kept, which is π times that, to the nearest millimeter.
- A stretch is the least and the most that the sheet stretches from a section to the finished paper, from -5.0% to 10.0%, in tenths. The least can't exceed the most, and both start at 0.
- A comma parts the thousands if it stands where they do, and is otherwise a decimal mark. A figure that begins with 0, after any sign, has no thousands, so `0,500` is a half.
- A bad figure is marked at its field. Putting one setting or all back to standard fills in the form, and takes effect when you save.
- Saving keeps your answers and typed measurement, and judges them afresh. Back undoes that in its own tab, and leaves your saved settings alone.
- The bare address opens with the settings that you last saved in this browser. Any other link is judged by its own, standard if it has none, and doesn't change your saved ones. A save in another tab doesn't change the settings in use here.
- When the settings in use aren't your saved ones, the page says so above the question or the result, and Machine settings warns that saving replaces them. Neither shows if your saved settings are standard. **Use my saved settings** applies them as a save does.

### Practice and the drawing

These are only tested.

- Each practice strip can be solved, and crossing off its culprit counts as a mistake.
- Practice uses the standard machine, and sets your own answers aside. They come back when you stop, and so do your settings, with any that you saved meanwhile.
- During practice only the form's warning about saved settings shows, and it goes by the settings that are waiting.
- Rolls and loops are drawn to scale, at their standard sizes, and each label stands in its section.
- A phone's first screen shows a whole choice. In a narrow window, each control is wholly in sight when Tab or Shift+Tab reaches it. That's walked on four screens, and not inside a card or the settings.

## Limits

1. **A tie doesn't offer a question that already has a sign for its answer,** since that would invite someone to change a true one. So scattered rough holes that show on both faces tie the granite and smooth rolls, though another hole's face could separate them.
2. **With several wrong answers, the smallest rechecks may miss them.** On the standard machine, with every question answered and two signs wrong, they name neither in about a quarter of the cases where nothing fits.
3. **The key splits faults, and not parts,** so that it can say what to look for. It may go on asking when one part is left, and on rare occasions a tie offers a question that clears no whole part.
4. **A narrower stretch may not break the tie.** It's offered even where the ranges differ only by rounding, and the least stretch already equals the most.
5. **A scored shell on the bottom dryers looks just like the granite roll's nicked doctor blade.** Each leaves an unbroken rough streak on top, so they stay tied until you cross one off.
6. **Crossing off a part also covers its faults that "Where to look" didn't list,** even if you then change an answer so that one of those fits.
7. **A tie of more than four parts lists none of them,** so those are crossed off on their cards.
8. **A mistake that happens to fit another fault goes unnoticed.** So a wrong answer can name the wrong part, and a miscount of gaps, or a stretch that hasn't been set, can land on another part's size and name it.
9. **A damaged answer in a link is dropped with no notice.**
10. **"Take one back" withdraws a changed answer,** and only Back restores the earlier one.
11. **A crossing-off is ranked among the rechecks as a sign is,** so the first can be a part that you've just found clean.
12. **If Back or Forward changes the settings while Machine settings is open,** the form keeps its figures, and Save can replace your saved ones with no warning.
13. **A printout cuts off the drawing.**
14. **In high contrast, a reopened question's chosen answer can't be read.**

## The code

In site/src, rules/ has the machine, its settings and the key, drawing/ has the geometry, and views/ has the page. The state is in address.stet and saved_settings.stet, inquiry.stet has the steps that change it, and words.stet has most of the wording.

It uses Stet's look, icons, dialog and tabs. It leaves out three parts that might fit:

- **extra/zoomable** fits a picture to its frame, which would make this long machine's labels unreadable on a phone until someone zoomed in. The drawing scrolls sideways at a readable size instead, and slides to the leftmost suspect.
- **extra/data_table** is for rows to sort and filter. The answers are a fixed list of buttons, the nearest sizes are a plot, and the settings are one form that's saved or refused whole.
- **widgets/range_slider** could set a stretch, but 151 steps are too fine to hit on a phone, and the tender has the figures to type.
