# Reviews

## 9 January 2027, of 6fd5298

Two small bugs, both about names and subjects. I found none in the rules, par, hints or saves.

Below, CAKE stands for `xAoxxx-omoxxx-xooxxx-xxxxxx-xxxxxx`, and YOGURT for `omamox-Aaoaxx-xxmxxx-xooxxx-xxxxxx`.

### What I tried

It was all on the built site, in Chromium.

- **The proved rules,** against a model of my own, on 60 random named offices of par 1 to 3: par, counts, hints, verdicts and Best. All agreed.
- **The largest cases** that a search found. `xxamxO-xoooma-axmxxO-mOmomA-Axaoxx` first repeats in round 163, and skips there in 0.2 seconds. The slowest par took 0.9 seconds, and the slowest of 1,500 generated storms 0.4.
- **Names and subjects:** typing and pasting in mid-field, Chinese and Japanese input, right-to-left names, emoji, a link's own punctuation, and links that are cut short.
- **The editor:** erasing and undoing named people, 120 quick changes during a search, a missing worker script, and leaving it in four ways while the address trails.
- **The rest:** three tabs winning together, damaged and blocked saves, keys in a dialog, odd storm numbers, and touch at 320 pixels.

### Bugs, worst first

1. **Some pastes over a full name or subject are ignored.**
   - Input: open `?build=CAKE&names=Marianne`, select all of that name, and paste "Maria-Anne".
   - Right answer: "Maria-An". README.md says that a longer subject that's pasted is cut, and that a name is cut as a subject is.
   - What it did: the field, the tag and the link all kept "Marianne", and nothing said why.
   - Likewise "Dr Jennifer" over "Jennifer" leaves "Jennifer", though over "Mohammed" it gives "Dr Jenni". And take the 60-character subject "Whoever took the blue mug from the kitchen, please return it". Select it all and paste the same words with "URGENT: " in front, and it doesn't change. Without its last letter, the same steps work.

2. **Some emoji are stretched out of shape on a name tag.** This one is only about looks.
   - Input: open `?office=CAKE&names=👩‍💻-👨‍👩‍👧‍👦-👍🏽-🦓`.
   - Right answer: each in its own shape, as 🦓 is, and as 👩‍💻 is in the thread. They're within the 8 characters and fit the tag, and README.md only has a long name squeezed.
   - What it did: 👩‍💻 and 👍🏽 are drawn 1.9 times too wide. The family is 3.8 times too wide, on a tag that has grown for it, and is a smear.

### For the owner to decide

- **Should a link that's cut short after its marks be damaged?** `?office=CAKE&names=Mohammed-Zo%C3%A`, which has lost its last letter, opens with a colleague called "Zo�%A" and no warning. A subject does the same. Your list of what's damaged allows it, but "a link opens exactly the office that was built" suggests otherwise. A cut between letters, as in `&names=Moham`, can't be noticed with today's links.
- **Should a paste push out what's already there?** Paste "Johnny " in front of the name "Smith", and it becomes "Johnny S". Ctrl+Z doesn't bring "Smith" back, and Undo isn't for names. Typing the same letters gives "JohSmith".
- **Should a hint tell namesakes apart?** In `?office=YOGURT&names=-Pam`, write to sales. Hint says "Remove Pam from kitchen.", two scissors have that very label, and only one wins. The right one is highlighted, but its spoken label doesn't differ. This needs only one typed name, since the other Pam is a usual one.
- **Is a hint's pause acceptable on a slow device?** README.md notes it. In `?office=xaOaax-amomox-maAmox-omamax-xoxxxx`, the first hint froze the page for 0.6 seconds, and for 4 with the processor slowed six times.
- **Does the trailing address you accepted cover Back?** README.md says that a reload loses the last changes. So does Back and then Forward: after some 80 very fast keys, the names "Jennifer" and "Priyanka" came back as "Jenni" and a blank. Play, Copy link and the Inbox lost nothing.

## 9 January 2027, a second review, of ca56db8

Four bugs, all in how the page is shown or worked. None changes a par, a verdict or a save. The code is the same as in the first review, so that one's findings still stand.

### What I tried

I looked where the first review didn't, in Chromium, on the built site and the released one. The pen, the finger and the keyboard layouts were emulated.

- **The story,** against a model of my own. All twelve pars agree, and the advice of storms 4, 5, 7, 9 and 11 fits their wins.
- **The pointer and keys:** tooltips, a pointer that stays put, a pen, 48 wide taps around a list and scissors, double clicks on buttons that change, held keys, Caps Lock and other layouts.
- **The browser's settings:** larger text, high contrast, dark mode, and today's storm in Thai, Persian, Arabic and Japanese locales, from UTC−11 to UTC+14.
- **Leaving and coming back:** from another site during a search or after another tab's win, Back on a phone, and a storm that ends behind the Inbox.
- **The rest:** Copy link over plain HTTP and with the clipboard refused, when notes sound and stop, invisible characters in names, and a game of 500 moves.

### Bugs, worst first

1. **A person's tooltip gives the wrong count and outlook, if it opens while mail is flying.**
   - Input: open `?storm=4`, click the kitchen list, and about a quarter of a second later point at Ben. Keep the pointer there.
   - Right answer: once the mail has landed, "…has 3 unread. Has too many to answer.", as his badge and spoken label say. Counts are what the game is played by.
   - What it did: ten seconds later it still said "Ben answers exactly one message, and has 0 unread. Has nothing to answer.", below a badge of 3.
   - Likewise, point at Ana as `?storm=1` opens. She's typing with 1 unread, and her tooltip says that she has 0 and nothing to answer.

2. **With the browser's text set larger, the bar can't be read on a laptop.**
   - Input: set the browser's font size to 20 pixels (Chrome's "Large", not zoom), in a window of 1280 by 720. Open `?storm=4`, step away, and wait.
   - Right answer: the verdict, "Round 3 is exactly the same as round 1." and the Endless stamp, all in the bar, as at the usual size. README.md says that the stamp lands in the bar, beside the verdict.
   - What it did: the verdict spills over the floor and the key. The sentence runs off the foot of the window as "Rou / nd / 3 is / exa / ctly", and the stamp is out of sight.
   - At 24 pixels ("Very large"), pointing at the kitchen list is enough. Its forecast is a column one to four letters wide, from the top of the stage to below the window. Forecasts also overflow the bar at 1366 and 1440 wide, but not at 1920.

3. **A person's tooltip hides the scissors below them, and takes the click that was meant for them.**
   - Input: open `?storm=1` at 1280 by 800. Rest the pointer on Ana for about half a second, move it down her wire to her scissors, and click.
   - Right answer: the forecast for removing Ana, and then that move. README.md says that pointing at scissors shows what they would do, and that one press makes one move.
   - What it did: the tooltip covers both her scissors and Gary's, and stays while the pointer is on it. There's no forecast, and the click only closes the tooltip, so Moves stays 0. A second click works.
   - Moving there slowly does the same with no rest. So does going from Pam to her scissors for sales, in storm 2.

4. **Holding H freezes the page for many times as long as it's held.**
   - Input: open `?office=xaOaax-amomox-maAmox-omamax-xoxxxx`, and hold H for two seconds, which is 45 repeats.
   - Right answer: the one hint, after the 0.6 seconds that a single press takes, since nothing has changed.
   - What it did: the page answered nothing for 18 seconds after the key was let go, with the processor at full speed. Storm 12 and today's storm had no such pause.

### For the owner to decide

- **Should a list that's still pointed at be forecast again?** In storm 4, click kitchen and leave the pointer on it. Once the mail lands there's no forecast until the pointer leaves and returns, though another click makes a move. It's the same after Z.
- **Should a pen's first tap only forecast, as a finger's does?** On a touch screen, one tap of a pen makes the move. So a stylus that can't hover never shows a forecast, though README.md says that the first tap does.
- **Should the keys work on other layouts?** On a Russian one, the H key gives no hint. On a French one, the 2 key chooses no tool without Shift. The buttons still work.
- **Should a name drop invisible characters?** A name of just a zero-width space (`%E2%80%8B`) leaves its person with an empty tag, and not the usual name. One that starts with a right-to-left override (`%E2%80%AEPam`) turns the page's own words around, as in the hint "Remove .nehctik morf maP".
