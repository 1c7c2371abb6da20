# Reviews

## 2027-01-09, of 5c94506

**No bug was found.** Everything here was tried on the built page, in Chromium.

### What was tried

- The ticket's six cases, with the real downloads.
- 120 escapes, one for each park and deal, up to 58.8 s long and with dogs outfoxed at random ticks. A separate model of the rules, in Python, made their links. Every point of the saved curves, the number of rings, the figures, the key, the score and the copied link agreed with it.
- Ten rounds played with the pointer, in every park, on a desktop and an upright phone, with pauses, right and wrong calls, and frames of 7 to 90 ms. Each agreed with the model, and saved the same file after a reload, both before and after the check.
- Double clicks and taps, P behind each dialog, a blur event, Back and Forward around a friend's link, storage that refuses to save, and windows from 320 to 1920 pixels wide.
- Links that were empty, cut short, added to, 30,000 letters long, or had an impossible deal.

### For the owner to decide

1. **Should leaving a checked escape ask first?** "On to Blossom Walk" appears just where "Check my answers" was, in nine of the ten windows tried. A double click is ignored, but a second press 0.6 s later deals a new round, and the escape is gone for good. That's also the first moment at which its file could have been saved with all four habits.
2. **Should a friend's link be able to clear your own escape without asking?** Escape, leave the habits unnamed, open a friend's link in that tab, answer it, and press "Try this park yourself". The tab no longer keeps your escape, so its Insight can't be won after a reload. README.md allows this, but leaving the same escape by a park's button asks first.
3. **Should a file that's saved before the check give the habits?** Open link A and save at once, and the key is "Fox", "Dash", "Domino", "Fifi" and "Biscuit". Nothing says that checking first would add the habits. README.md already asks this.
4. **Should a right call after a loss show its stars at once?** In the ticket's case 6, trace Dash and call him "Runs straight". The last moment shows his aim, but he has no stars until the next try. README.md says "from the moment of the call". The chase is unaffected.
