# Reviews

## 9 January 2027, of 6fd5298

Two small bugs, both about names and subjects. I found none in the rules, par, hints or saves.

Below, CAKE stands for `xAoxxx-omoxxx-xooxxx-xxxxxx-xxxxxx`, and YOGURT for `omamox-Aaoaxx-xxmxxx-xooxxx-xxxxxx`.

### What I tried

It was all on the built site, in Chromium.

- **The proved rules,** against a model of my own, on 60 random named offices of par 1 to 3: par, counts, hints, verdicts and Best. All agreed.
- **The largest cases** that a search found. `xxamxO-xoooma-axmxxO-mOmomA-Axaoxx` first repeats in round 163, and skips there in 0.2 seconds. The slowest par took 0.9 seconds, and the slowest of 1,500 generated storms 0.4.
- **Names and subjects:** typing and pasting in mid-field, Chinese and Japanese input, right-to-left names, emoji, a link's own punctuation, and links that are cut short.
- **The editor:** erasing and undoing named people, 120 quick changes during a search, a missing worker script, and leaving it in four ways while the address trails.
- **The rest:** three tabs winning together, damaged and blocked saves, keys in a dialog, odd storm numbers, and touch at 320 pixels.

### Bugs, worst first

1. **Some pastes over a full name or subject are ignored.**
   - Input: open `?build=CAKE&names=Marianne`, select all of that name, and paste "Maria-Anne".
   - Right answer: "Maria-An". README.md says that a longer subject that's pasted is cut, and that a name is cut as a subject is.
   - What it did: the field, the tag and the link all kept "Marianne", and nothing said why.
   - Likewise "Dr Jennifer" over "Jennifer" leaves "Jennifer", though over "Mohammed" it gives "Dr Jenni". And take the 60-character subject "Whoever took the blue mug from the kitchen, please return it". Select it all and paste the same words with "URGENT: " in front, and it doesn't change. Without its last letter, the same steps work.

2. **Some emoji are stretched out of shape on a name tag.** This one is only about looks.
   - Input: open `?office=CAKE&names=👩‍💻-👨‍👩‍👧‍👦-👍🏽-🦓`.
   - Right answer: each in its own shape, as 🦓 is, and as 👩‍💻 is in the thread. They're within the 8 characters and fit the tag, and README.md only has a long name squeezed.
   - What it did: 👩‍💻 and 👍🏽 are drawn 1.9 times too wide. The family is 3.8 times too wide, on a tag that has grown for it, and is a smear.

### For the owner to decide

- **Should a link that's cut short after its marks be damaged?** `?office=CAKE&names=Mohammed-Zo%C3%A`, which has lost its last letter, opens with a colleague called "Zo�%A" and no warning. A subject does the same. Your list of what's damaged allows it, but "a link opens exactly the office that was built" suggests otherwise. A cut between letters, as in `&names=Moham`, can't be noticed with today's links.
- **Should a paste push out what's already there?** Paste "Johnny " in front of the name "Smith", and it becomes "Johnny S". Ctrl+Z doesn't bring "Smith" back, and Undo isn't for names. Typing the same letters gives "JohSmith".
- **Should a hint tell namesakes apart?** In `?office=YOGURT&names=-Pam`, write to sales. Hint says "Remove Pam from kitchen.", two scissors have that very label, and only one wins. The right one is highlighted, but its spoken label doesn't differ. This needs only one typed name, since the other Pam is a usual one.
- **Is a hint's pause acceptable on a slow device?** README.md notes it. In `?office=xaOaax-amomox-maAmox-omamax-xoxxxx`, the first hint froze the page for 0.6 seconds, and for 4 with the processor slowed six times.
- **Does the trailing address you accepted cover Back?** README.md says that a reload loses the last changes. So does Back and then Forward: after some 80 very fast keys, the names "Jennifer" and "Priyanka" came back as "Jenni" and a blank. Play, Copy link and the Inbox lost nothing.
