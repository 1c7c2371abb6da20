# Four Ways to Chase

This is a game about working out how a pursuer thinks from the curve that it runs. You're a fox with a stolen ball, and four dogs want it back. Each has a secret habit of chasing. You dodge them, send them spiraling after one another, and then name their habits from a drawing of the chase.

## Running it

The game is a web page of HTML and SVG, written in Stet, whose pages are experimental.

    stet run --watch    # serves it at http://127.0.0.1:8080
    stet test --scripts # the scripts need Python 3 and Chromium
    stet prove
    stet release        # writes site/dist, to be served at the top of a site

## Playing a round

1. Press "Run!", and steer with the pointer, a finger, the arrow keys or W, A, S and D. P pauses, M mutes and ? opens the help.
2. Take the numbered gates, and get out. When a dog comes close, swerve across the red fan in front of it. That's a *brush*, and it sends the dog after another dog.
3. If you like, pause and press "Study the tracks". Call a dog's habit rightly, and it's *outfoxed*.
4. Once you're out, trace a dog or replay the chase, name each habit, and press "Check my answers". You can save the drawing, or copy a link for a friend.

To try the last step at once, start the server and open this link:

    http://127.0.0.1:8080/?escape=2-green-0-aaaaiiiiiiahiiiiijiiqjiiiiiiiimihiiiiiihhiiiihiiiigiiihiiihiajjqqqqqqqqqqqqqqqqqliiiiiiihjaiiiiiijiipiiiiiiiiiqhiiiihiiiabjijijiaaaaaafjijijqoqqqqqqqqqqqqqqqqqqqqkiiiiiiiqniiiiaaaaaqqqqqiiiiagiiiiiiiinijiiiiiiiniiihiiiiiciiiijiiiijiiiiiiiiiniiiiiiiihiiiiiihiiigiihiiiiiijhaaaaaaaaaaaaaaaaaaiiiijiiiiiqkiihiiiiihiiiiiiiiiahiiiiiiiiiiiiiijiiiniiiihiiiioiihiihiihaaaaaahiiifjijiijjijaaaaaaaaeijiiiiiiiiiqkiiiiiiiidiiiiiiiiiiiiiiiiiiikiiiiiiiiibiiiiiiiiioiiiiiiiiiiiiiiiiiiiniiiiiiiiiaiiiiiiiiigiiiiiijiihiiiiijiiiiiijiiiijiqmihihihihdihiihii

It shows "Escaped from Puppy Green", with a time of 13.4 s and 3 brushes. Choose "Runs straight" for Dash, "Aims ahead" for Domino, "Cuts off" for Fifi and "Copies" for Biscuit, and check. The page says "You named 4 of 4".

## The rules

### The habits

One dog runs straight at its target, and one aims ahead of it. One cuts off the exit, which is the next gate that the fox has to take. One copies the closest runner's heading, while leaning a little toward its own target. All but the first keep their aim 20 pixels off the fence.

A new round is dealt at random, so one in 24 repeats the last. Choosing a park starts one, and ends a chase without asking. Trying again keeps the deal, the guesses and the calls, and so does an escape. A new round clears them, and a reload before an escape deals again.

### The chase

The first three rules are the brief's, from SPEC.md.

- Every dog has exactly one target, which is never itself, and keeps the habit that it was dealt. Each deal gives out all four.
- A dog switches targets only when another runner, even the fox that it's chasing, crosses its fan. The fan is a quarter circle with a radius of 64 pixels, and crossing is moving through it at 55° to 125° to the way that the dog faces.
- No dog exceeds its breed's speed or turning limit.
- A brush turns a chaser onto the closest dog. Otherwise a dog goes after a new runner that crosses. If several do, it takes one of them, and the fox comes first.
- The fox can't draw an outfoxed dog back once it's chasing another dog, for the rest of that try. Other dogs still draw it, and until then it chases the fox as usual.
- After a switch, a dog does a double take for ¾ of a second, in which it neither switches nor takes the ball.
- At any other time, a dog takes the ball exactly when it's chasing the fox, and the fox is in its fan, within 24 pixels and not crossing. An escape on the same tick wins.
- A gate counts only if it's the next one and the fox goes between its posts, from either side. It's an escape exactly when all have counted, the way out included. Otherwise the park closes after a minute. A chase that has ended never changes.
- The dogs set off two seconds apart, and then run at the park's pace unless the fence is in the way. Each of the five parks is faster than the one before. A hedge slows everyone, and nobody gets outside the fence.
- The fox turns toward the heading that it's given. While a dog keeps its target, it turns as far as it may toward its aim.

### The clock and the window

There are 40 ticks in a second. Time slows while a chaser is close, and a stall between frames counts as a tenth of a second at most. The clock is red for the last ten seconds. Opening the help or leaving the window pauses a chase.

While a chase runs, countdown included, the clock and the whole park stay in view, and the page can't be scrolled. Turning or resizing the window brings them back, and the chase goes on. If they can't both be shown, as after a pinch to zoom in, it pauses and its card says why.

### Guesses and calls

- After a pause or a loss, "Study the tracks" shows the try so far as an escape is shown, with the clock stopped and no saving or link. You can try again from there, or keep running if you'd only paused.
- Guesses are free and can be changed, but no habit is named for two dogs. After an escape, they can be checked once there are four, and are then fixed. The score counts the right ones.
- In a replay before the check, a traced dog shows where it would aim if its guess were true. The last moment is the curves alone, unless you're studying and the traced dog has a guess.
- While you're studying, and never after an escape, "Call it" says what's at stake, and commits a dog's guess if you agree. Each dog can be called once in a deal, for good.
- A right call stays the dog's guess, and outfoxes it from the next tick, or from the next try if you've lost. From then on it has a ring of stars. Its aim is drawn in the chase and all through a replay.
- A wrong call clears the guess, and rules that habit out for that dog, which chases as before.
- Until the check, the page tells nothing of the deal beyond whether each call was right.

### Rosettes

Each park has three rosettes, which are kept in the browser. Any escape wins Escape. It wins Spiral too if all four dogs chased each other for three seconds, and Insight if you name all four habits with no wrong call in that deal.

### Links

A link opens the chase that was run, whenever its calls were made. It shows none of the guesses or calls, wins no rosettes, and doesn't keep your answers. It's offered even before the check.

A link holds the deal, the fox's turns and the tick at which each dog was outfoxed, and is played again by the edition of the rules that it was made with. So a change to how anyone moves needs a new edition (site/src/rules/habits.stet). New rounds go by the second. In the first, even the dog that runs straight keeps its aim off the fence.

### Your own escape

The tab keeps your escape, with its calls and answers, until you start another round or close it. The page never clears an unchecked one unless you've agreed, and never unchecks a checked one.

- Except on a friend's link, a reload shows your escape, or a new game if the tab keeps none. A damaged link does the same, and a notice says which.
- Back or Forward to your escape shows what a reload would. Going back to a game shows your escape instead if that's unchecked, since playing on would lose it. A question that was left open counts as canceled.
- Leaving any unchecked escape asks first, and leaving a checked one doesn't. But if a new round would clear your unchecked escape from behind a friend's link, the one question is "Leave your own escape without naming the habits?". "Cancel" changes nothing.
- A second click or tap where "Check my answers" was does nothing for a second and a half. The rest of the page, and the keys, work at once.

### The saved drawing

The file is one SVG that needs nothing else, and is the same from any window, zoom or moment. It has the whole park and the whole curves, with no runners or aims. Tracing a dog dims the other dogs' curves in it. Saving changes nothing on the page.

A band below the park gives the title, the page's three figures, a key, and a line on the fine lines and the rings. The key is never dimmed, and has the fox and then each dog, with a sample of its curve. A dog's label adds its real habit, and never a guess, once it's been called rightly or the answers are checked.

## Limits

- The secret isn't safe from a cheat. The same deal always has the same answers, and players can look up their own by opening their link in another tab.
- A key that's already held, or a pointer at rest, doesn't steer when a chase resumes.
- A link that the browser won't copy is shown nowhere else.
- The drawing's heading is cramped on a phone on its side.
- If the browser refuses to store anything, a notice says so, and an escape doesn't outlast a reload.

## What is proved

- Every rule under "The chase" holds at every tick, in every park, however the fox is steered, and a tick never panics. The brief's three and the rule for an outfoxed dog also hold of a round's whole recording.
- In the second edition, the dog that runs straight aims at the target itself.
- No habit is named for two dogs. The guesses can be checked exactly when there are four, never change afterward, and are scored truly.
- A call is judged by the real deal, is refused after an escape, and is never taken back or made twice. It fixes or rules out its guess, moves nobody and changes no target. Just the dogs that were called rightly are outfoxed.
- The page makes a new call only after a yes in a dialog.
- A new round clears the tab's escape only after a yes in a dialog, or after the page has found that it isn't unchecked.
- Each rosette is earned exactly by its rule, going by the longest spiral that was recorded. Winning one neither loses nor adds another.
- A link opens nothing but an escape.
- A dog's label in the saved key has the habit that it was dealt if it's been called rightly in this deal or the answers are checked, and otherwise just its name.
- Until the check, the quiz gives no answer or score, and gives a true aim only for a dog that's been called rightly. A call fills in no guess, and a guessed aim never reads a real habit. No other code in the page can ask a dog for its habit, make up a dog to compare it with, or look up what a deal holds.

## What is only tested

The proofs say nothing of what's drawn, or of when the page deals, steps or awards. So the other rules are only tested, and so are these things that the proofs take on trust.

- The proofs count in ticks, and share the code's geometry for distances, headings, the fence, the bushes and what's ahead of a dog or a gate. They limit a stride's length only from above. Tests measure whole rounds again in floats, and time the page's clock.
- Tests check that the keys, the pointer and a finger give the fox the right heading, and that the other three habits aim as they should.
- Tests check that a dialog asks the right question, that a yes calls the dog and the habit that it named, and that the page finds out rightly whether your escape is unchecked. One moves at random among links, reloads and ways to leave, beside a model of what the tab keeps.
- Tests check the count of brushes, the timing of a spiral, and that a rosette goes to the right park and wipes out no other tab's.
- Tests check that a good link opens and brings back the same escape, and that eleven links from the two editions still draw the same curves.
- Tests check that each habit has the right words, and that each label in the saved key is beside its own dog's sample.
- Tests check that no two deals are alike, that all 24 come up, and that the page's text gives none of them away.

An automatic player escapes every park in every deal, and one test plays by the keys and names the habits from the drawn curves alone. Others keep the park in view in 80 shapes of window, try a second press in 16, and see that a fox at the fence is drawn whole and the zoom buttons cover nothing. The scripts in test/ use Chromium to check Back and Forward, a lost focus, a refused copy, the tones of a loss, the mute, the colors, the sharpness of a zoomed replay, and the saved band's layout in three fonts.

## What isn't checked

- The page has been tried only in Chromium, with phones emulated, and never with a screen reader.
- Barks, chimes and the tune of an escape aren't checked for how they sound.
- The notice that storage was refused isn't tested.
- Nothing rules out a panic outside a tick. No rule relies on a check at run time.
- New code could give the secret away without breaking a claim, by showing the deal's number, comparing whole chases, checking the guesses before the player asks, or trying out calls in a made-up kept escape.

## The code

In site/src/, rules/ has the game and most of its claims, with no vars or views, and app.stet has the page and the claims on all that it does. game.stet has the round and its clock, keeping.stet your own escape, awards.stet the rosettes, address.stet the link's address, and controls.stet the steering. views/ has the drawings and panels, along with sight.stet, which keeps a chase in view, and inks.stet, which has the colors that the saved file shares. A file's tests are beside it under the same name. Page tests share helpers.tests, and they and the scripts share the links in rules/links.tests.

The saved file (views/poster.stet) is the page's own drawing with a band added, which is written as text because a page can't render a view to a string.

The page uses Stet's look, icons, dialog, toasts, shortcuts and extra/zoomable. The steering keys don't use shortcuts, which hears presses and not held keys. Naming the habits doesn't use extra/sortable, since a list always has an order, and every dog would start with an answer that the player hadn't given.
