# Trace a Paper Defect

A question key that follows a mark in finished paper back to the roll, felt or wire that probably made it. The machine is invented. It has 20 parts and 42 faults, and its rolls and loops are drawn to scale, at their standard sizes.

Answer one question at a time about your spoiled strip. Parts fade as they're ruled out, each with its reason, until the page says where to look. Press a part to see its faults, or an answer to change it. If you have no strip, press **Try a practice strip**, which sets your own answers aside until you stop. Your answers are in the address, so Back undoes a step and a link hands the case on. A measurement that you've typed and not yet used is kept there too, while all three of its figures are valid. So a reload or a detour never changes a valid measurement that the form shows for a real strip. Answering Spacing, withdrawing its answer or starting over gives up what you typed. So does leaving it as it is, unless the key is asking for it anyway. When a step gives up figures, or Back brings back earlier ones, the form shows that at once.

It's a page with no server, written in Stet. Stet's pages are experimental, and this one has been tried only in Chromium.

    stet run --watch    # serves it, and needs Node 22.15 or later
    stet test           # runs the tests, some of which need Chromium
    stet prove          # proves the claims
    stet release        # writes the site to site/dist

## Crossing off a part

When you've looked at a part and found nothing, press **Looked, it's clean**. It's on the card of every part that's still a suspect, and once for each part that's listed under "Where to look".

- **Crossing off a part rules out that part, with all of its faults, and no other.** It fades with the reason "Looked at: clean", and the key goes on with the parts that are left. The question's number doesn't advance.
- **Withdrawing a crossing-off leaves the same suspects as if it had never been made.** Each is listed under "Your answers". "Take one back" undoes the latest answer or crossing-off, and Start over clears them all.
- **A part stays crossed off** when you change an answer or the settings.
- **Crossed-off parts travel in the address,** and are set aside during practice. The browser doesn't remember them.
- **A question that you've picked stays open** when you cross off a part or withdraw that, and a measurement that you've typed is kept.
- **A look can miss a fault.** So when nothing fits, a crossing-off is offered for a recheck as any answer is. In practice, crossing off the strip's culprit counts as a mistake.

## Machine settings

**Machine settings** fits the key to the machine as it runs today, and can be opened at any point. Saving keeps your answers and judges them afresh.

- **Sizes** are whole millimeters from 300 to 50,000. For a roll or a dryer you may type the diameter instead, to a tenth. Its size is then π times that, to the nearest millimeter, and only the size is kept.
- **Stretch** is the least and the most that the sheet stretches from a section to the finished paper, from -5.0% to 10.0%, in tenths. The least can't exceed the most, and both start at 0.
- **A bad figure** is refused at its field, and nothing is saved. A comma parts the thousands if it stands where they do, and is otherwise a decimal mark. A figure that begins with 0, after any sign, has no thousands, so `0,500` is a half. Putting one setting or all back to standard fills in the form, and takes effect when you save.
- **A part's range** runs from its size with the least stretch, rounded down, to its size with the most, rounded up. A measurement fits when that range, times the gaps, meets the distance give or take its tolerance, ends included.
- **The Rhythm advice** gives the longest felt's size as set, without stretch. The wire isn't a felt.
- **A better tape can't break a tie** when every suspect repeats and the measurement, with all of its tolerance, lies inside every range. Where such a tie would offer Spacing, it offers to narrow the stretch instead.
- **Settings travel in the address,** and outlast Start over. The browser remembers those that you last saved, and the bare address opens with them. Any other link is judged by its own settings, standard if it has none, and doesn't change what's remembered. Nor does Back, which undoes a save in that tab alone.
- **When the settings in use aren't your saved ones,** the page says so above the question or the result. **Use my saved settings** keeps your answers, crossings-off and typed measurement, and judges them afresh, and Back undoes it. While they differ, Machine settings warns that saving replaces your saved ones. None of this shows if your saved settings are standard. During practice only the warning shows, and it goes by the settings that are waiting.
- **An unreadable setting in a link** is taken as standard, and the page says so until your next step rewrites the address.
- **Practice strips** use the standard machine, and your settings come back afterwards, with any that you saved meanwhile.

## Limits

1. **A tie doesn't offer a question that already has a sign for its answer,** since that would invite someone to change a true one. Scattered rough holes that show on both faces tie the granite and smooth rolls, and Face isn't offered again, though another hole that showed on just one face would separate them.
2. **"Nothing fits" offers only the smallest rechecks.** On the standard machine, with every question answered and two signs wrong, it names neither of them in about a quarter of the cases where nothing fits.
3. **The key splits faults, and not parts,** so that it can say what to look for. It may go on asking when one part is left, and a tie can offer a question that clears a fault but no whole part, though that's rare.
4. **"Narrow the stretch" is offered even where the ranges differ only by rounding.** So a very exact reading can get it when the least stretch already equals the most, and there's nothing to narrow.
5. **A scored shell on the bottom dryers looks just like the granite roll's nicked doctor blade.** Each leaves an unbroken rough streak on top, so the two stay tied until you cross one off.
6. **Crossing off a part also covers its faults that "Where to look" didn't list.** If you then change an answer so that one of those fits, the part stays out until you withdraw the crossing-off.
7. **A tie of more than four parts lists none of them,** so those are crossed off on their cards.
8. **A miscount of gaps, or a stretch that hasn't been set,** can land on another part's size and name it.
9. **A damaged answer in a link** is dropped with no notice.
10. **"Take one back" withdraws a changed answer,** and only Back restores the earlier one.
11. **A crossing-off is ranked among the rechecks as a sign is,** so the first can be a part that you've just found clean.
12. **If Back or Forward changes the settings while Machine settings is open,** the form keeps its figures, and Save can replace your saved ones with no warning.
13. **A printout cuts off the drawing.**
14. **In high contrast,** a reopened question's chosen answer can't be read.

## The rules, and what's proved

A suspect is one fault on one part, and a crossing-off counts as an answer. These rules are proved in site/src/rules, for any answers and any settings. That the page gives them the right figures, and shows and words their results rightly, is only tested.

**Which parts stay in**

- **A part stays in just as long as one of its faults fits every answer.** So true answers never rule out the part at fault, if the key knows the fault.
- **"Can't tell" never eliminates anything,** even when it replaces an earlier answer.
- **A part's range is its size as set, with its own section's stretch, rounded outward.** With standard settings it's just the size.
- **Parts within the tolerance stay tied.** A measurement keeps every repeating suspect whose range comes within the tolerance of it, however much closer another is. It also keeps those whose marks are scattered, and no others.
- **A real stretch within the settings never loses the part at fault,** even one that falls between tenths. The size has to be as set, the tape within its tolerance, and the count of gaps and the other answers true.
- **Crossing off a part rules out all of its faults, and no others.** It stays crossed off whatever else is answered or withdrawn.
- **Withdrawing a crossing-off leaves the same suspects as if it had never been made,** whatever was answered, crossed off or withdrawn in between.
- **A part has a reason just when it's ruled out.** The reason is the answer that ruled out the last of its faults.
- **The gauge foretells which parts a typed measurement would keep:** those that it says fit, and those whose marks may be scattered. Each distance over or under is right, and is from the range's nearer end. Which other parts it shows, and their order, are only tested.

**What's asked**

- **The next question best splits the suspects.** It's proved that this is the unanswered question with the highest score, that it could rule out a suspect, and that the key stops just when no unanswered question could. That the score measures the split is only tested.
- **A tie offers every question that could break it,** with two exceptions: a question on which you've already picked a choice (Limit 1), and Spacing when "Narrow the stretch" takes its place. Each question that's offered has an answer that would rule out a suspect, though not always a whole part.
- **"Narrow the stretch" takes Spacing's place just when** every suspect repeats, their ranges differ, and each range holds the measurement with all of its tolerance. No closer measurement that agrees with it could then rule out a suspect. Nothing promises that a narrower stretch will.
- **"To be surer" offers the questions not yet asked,** but Spacing only if a suspect repeats. It offers one that got "can't tell" just when that could separate the faults that are left.

**When nothing fits**

These rules help only then. A wrong answer or a miscount that happens to fit another fault goes unnoticed, and can name the wrong part.

- **Every smallest recheck is offered, once.** A recheck is a set of answers without which a fault would fit. So if the key knows the fault and just one answer is wrong, that answer is offered. If several are wrong, the rechecks may miss them (Limit 2). Their order is only tested.
- **A recheck lets back in just the faults that fit the other answers.**
- **A recheck of the measurement hints at a miscount just when** one gap more, one fewer or twice as many would fit, within 1 to 20 gaps. The hint is about just the parts that its count would fit.

**What's kept**

- **A question has at most one answer, and a part is crossed off at most once.** Changing or withdrawing an answer leaves the others in their order.
- **The text that's written for a link reads back as the same answers, in order, and the same settings.** It needs no escaping, and no damaged text can crash the reading of it. Putting it in the address and getting it out again are only tested.
- **Settings pass for your saved ones only if they give every part the same range,** unless your saved ones are standard. That the page speaks up when they don't pass, and is quiet when they're the same, is only tested.
- **The settings form refuses to save just when a figure is bad.** Which figures are bad, and that what's saved is what you typed, are only tested.

The proofs take it that there's memory enough, and that the score doesn't overflow, which would take hundreds of millions of faults.

## What's only tested

- All that the page draws and says, and its controls.
- With standard settings, every mix of true answers and "can't tell" ends with the culprit among the suspects. That's walked with nine ways of measuring: exact or at either edge of the tolerance, over 1 to 20 gaps, and from ±0 to ±9,999 mm. Scattered marks are measured at two distances.
- With standard settings, every fault but the pair in Limit 5 can be singled out, by each of the seven of those that are good to 20 mm a gap.
- The score agrees with a plain sum of chances, on generated sets of suspects with standard settings. With stretch, one score is worked by hand.
- Every diameter that's allowed makes the nearest millimeter.
- Settings are remembered, outlast practice and Start over, and are kept apart from a link's and another tab's. An unreadable one is noticed.
- The notice and the warning about saved settings show just when they should, on shuffled runs of links, saves in two tabs, practice, reloads and Back.
- Each label stands in its section, and a phone's first screen shows a whole choice.
- In a narrow window, each control on the page is wholly in sight when Tab or Shift+Tab reaches it. That's walked on four screens, and not inside a card or the settings.
- Every sign, every "can't tell", and the smallest and largest readings come back from the address.
- Crossed-off parts outlast a save of the settings and a spell of practice, aren't remembered, and don't advance the question's number.
- The Rhythm advice gives the longest felt.
- Your answers outlast a spell of practice, and a typed measurement outlasts a detour or a reload. After a step, Back or Forward, the form shows the figures that are kept.
- No roll, felt or wire is said to mark only the face that's turned away from it in the drawing. So the top dryers mark the underside, and the bottom dryers the top.
- The drawing's scale, and that each practice strip can be solved.

The limits of a distance, a tolerance, a count of gaps, a size and a stretch are checked at run time, as they're typed or read from a link.

Nothing checks the faults against a real mill.

## What the brief left open

- Scattered marks can be any distance apart, so a measurement alone doesn't show that a mark repeats.
- Distances are whole millimeters. The tolerance includes both of its ends, and is on the whole distance, so measuring across several gaps is more precise.
- In choosing a question, each remaining fault is equally likely, and the tape is taken to read the range's middle (rounded down), 20 mm below the range or 20 mm above it, equally often. Scattered marks are taken to miss every size.
- Once the key has stopped, the other questions can still be answered, to confirm the result.
- If either a sign or a measurement could be the wrong answer, the sign is offered first when that would bring back a part of the measured size, since a wrong measurement seldom lands on one. Otherwise the measurement is.
- An answer in a link that can't be read is left out.

## The code

In site/src, rules/ has the machine, its settings and the key, drawing/ has the geometry, and views/ has the page. inquiry.stet is the state, and words.stet has most of the wording.

It uses Stet's look, icons, dialog and tabs. It leaves out three parts that might fit:

- **extra/zoomable** fits a picture to its frame, which would make this long machine's labels unreadable on a phone until someone zoomed in. The drawing scrolls sideways at a readable size instead, and slides to the leftmost suspect.
- **extra/data_table** is for rows to sort and filter. The answers are a fixed list of buttons, the nearest sizes are a plot, and the settings are one form that's saved or refused whole.
- **widgets/range_slider** could set a stretch, but 151 steps are too fine to hit on a phone, and the tender has the figures to type.
