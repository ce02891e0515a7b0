# Trace a Paper Defect

A question key that follows a mark in finished paper back to the roll, felt or wire that probably made it. The machine is invented. It has 20 parts and 42 faults, and its rolls and loops are drawn to scale.

Answer one question at a time about your spoiled strip. Parts fade as they're ruled out, each with its reason, until the page says where to look. Press a part to see its faults, or an answer to change it. If you have no strip, press **Try a practice strip**. Your answers are in the address, so Back undoes a step and a link hands the case on.

It's a page with no server, written in Stet. Stet's pages are experimental, and this one has been tried only in Chromium.

    stet run --watch    # serves it, and needs Node 22.15 or later
    stet test           # runs the tests, some of which need Chromium
    stet prove          # proves the claims
    stet release        # writes the site to site/dist

## The rules, and what's proved

A suspect is one fault on one part. These are proved for any faults and any answers, in site/src/rules.

- **A part stays in just as long as one of its faults fits every answer.** So true answers never rule out the part at fault, provided that the fault is one that the key knows.
- **"Can't tell" never eliminates anything,** even when it replaces an earlier answer.
- **Sizes within the tolerance stay tied.** A measurement keeps every repeating suspect that's within its tolerance, however much closer another is, and no other suspect.
- **A part that's ruled out has a reason:** an answer that was really given, and faults of that part which don't fit it. That these were its last faults, and the wording, are only tested.
- **The next question is an unanswered one with the best split,** and the key stops only when every unanswered question scores nothing. The score is the number of suspects that a question rules out on average. Working it out is only tested.
- **When nothing fits, there's something to recheck.** Each set of answers that's offered would let a fault fit if it were withdrawn, and no smaller set would. Their order, and the hints about miscounted gaps, are only tested.
- **A question has at most one answer,** and changing or withdrawing it loses no other.

## What's only tested

- All that the page draws and says, and its controls.
- On this machine, every mix of true answers and "can't tell" ends with the culprit among the suspects, and every fault can be singled out. Both use an exact reading at ±20 mm.
- A link reads back as the answers that it was written from.
- The drawing's scale, and that each practice strip can be solved.

Nothing checks the faults against a real mill.

## What the brief left open

- The sheet doesn't stretch, so a spacing equals its part's size exactly.
- Distances are whole millimeters. The tolerance includes both of its ends, and is on the whole distance, so measuring across several gaps is more precise.
- In choosing a question, each remaining fault is equally likely, and the tape is taken to be good to 20 mm.
- The key stops as soon as no question helps. The others can still be answered, to confirm the result.
- If either a sign or a measurement could be the wrong answer, the sign is offered first, since a wrong measurement seldom lands on a real size.
- An answer in a link that can't be read is left out.

## The code

In site/src, rules/ has the machine and the key, drawing/ has the geometry, and views/ has the page. inquiry.stet is the state, and words.stet has most of the wording.

It uses Stet's look, icons, dialog and tabs. It leaves out two parts that might fit:

- **extra/zoomable** fits a picture to its frame, which would make this long machine's labels unreadable on a phone until someone zoomed in. The drawing scrolls sideways at a readable size instead, and slides to the first suspect.
- **extra/data_table** is for rows to sort and filter. The answers are a fixed list of buttons, and the nearest sizes are a plot.
