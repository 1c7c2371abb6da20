# Reviews

## 2027-01-09, second review, of 4fb3b76

**Two small bugs were found,** both in what's shown. Neither touches the rules, the rosettes or the saved file. The page was tried as it's released, in Chromium, and phones were emulated.

### Bugs

1. **The park can go out of view while the chase runs on.**
   - Input: in a window of 900 by 600, press "Run!", wait for the countdown, and press Space. Or press "Run!" on an upright phone, 390 by 664, and turn it on its side, to 844 by 340, during the chase.
   - Right answer: the whole park stays in view, or the chase stops. README.md says "the whole park is in view during a chase".
   - What it did: Space scrolled away the clock and 421 of the park's 537 pixels. The chase went on until the ball was lost, and the up arrow didn't scroll back. At 960 by 950, Space or the wheel hides the clock and the top quarter of the park. On the phone, the bottom fifth of the park was off the screen, and a swipe on the park didn't bring it back. Space hid none of the park in four windows from 1280 to 1920 wide.
2. **Zooming in on a replay blurs the runners.**
   - Input: at 1280 by 800, open the ticket's link A, go to moment 200, and then press "Zoom in" three times.
   - Right answer: they're as sharp as the curves, as they are if you zoom first and then choose the moment.
   - What it did: the runners and their lines were blurred and blocky, over sharp curves. They stayed so as the slider moved, until it had been to the last moment and back.

### What else was tried

- 66 rounds of random guesses, calls, declined calls, retries and reloads, by mouse and by touch, against a separate model of the quiz and the rosettes. They had 102 calls, and all agreed with it.
- An escape on the very last tick, 60.0 s, with all four dogs outfoxed: its link, the start of its replay, and its saved file.
- 6,000 rounds of the rules alone, steered at the fence and the corners, to look for a stuck dog. The longest stand was 3.5 s.
- What README.md lists as not checked. Muting starts no tones and unmuting in a chase does, losing the focus in view pauses, and a refused copy shows its notice.
- Printing the file both ways up, saving after tracing and untracing, a site without HTTPS, blocked storage, dark mode, forced colors, and scrolling over the drawing by touch.

### For the owner to decide

1. **Should a key that's already held, or a pointer at rest, steer when a chase resumes?** Pause, hold the up arrow or put the pointer on the park, and press P. The fox runs straight on until the key is pressed again or the pointer moves.
2. **Should a damaged link hide your own escape?** Escape, leave the habits unnamed, and open a link that's cut short in that tab. It shows a new game, and choosing a park there clears the escape without asking. This is like question 2 below.
3. **Should there be another way to get the link?** If the browser won't copy it, the page says so, but shows the link nowhere.
4. **Should a phone on its side have more room for the drawing's heading?** Open link B at 667 by 331. The heading and the figures wrap to two lines, and the drawing clips the foot of "Moonlight Heath".

## 2027-01-09, of 5c94506

**No bug was found.** Everything here was tried on the built page, in Chromium.

### What was tried

- The ticket's six cases, with the real downloads.
- 120 escapes, one for each park and deal, up to 58.8 s long and with dogs outfoxed at random ticks. A separate model of the rules, in Python, made their links. Every point of the saved curves, the number of rings, the figures, the key, the score and the copied link agreed with it.
- Ten rounds played with the pointer, in every park, on a desktop and an upright phone, with pauses, right and wrong calls, and frames of 7 to 90 ms. Each agreed with the model, and saved the same file after a reload, both before and after the check.
- Double clicks and taps, P behind each dialog, a blur event, Back and Forward around a friend's link, storage that refuses to save, and windows from 320 to 1920 pixels wide.
- Links that were empty, cut short, added to, 30,000 letters long, or had an impossible deal.

### For the owner to decide

1. **Should leaving a checked escape ask first?** "On to Blossom Walk" appears just where "Check my answers" was, in nine of the ten windows tried. A double click is ignored, but a second press 0.6 s later deals a new round, and the escape is gone for good. That's also the first moment at which its file could have been saved with all four habits.
2. **Should a friend's link be able to clear your own escape without asking?** Escape, leave the habits unnamed, open a friend's link in that tab, answer it, and press "Try this park yourself". The tab no longer keeps your escape, so its Insight can't be won after a reload. README.md allows this, but leaving the same escape by a park's button asks first.
3. **Should a file that's saved before the check give the habits?** Open link A and save at once, and the key is "Fox", "Dash", "Domino", "Fifi" and "Biscuit". Nothing says that checking first would add the habits. README.md already asks this.
4. **Should a right call after a loss show its stars at once?** In the ticket's case 6, trace Dash and call him "Runs straight". The last moment shows his aim, but he has no stars until the next try. README.md says "from the moment of the call". The chase is unaffected.
