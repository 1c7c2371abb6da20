# Four Ways to Chase

You're a fox with a stolen ball, and four dogs want it back. One runs straight at its target, one aims ahead, one cuts off the exit and one copies whoever is closest, and those habits are dealt in secret.

Take the gates in order, and get out within a minute. Steer with the pointer, a finger, the arrow keys or W, A, S and D. P pauses, M mutes and ? opens the help. **Swerve across the red fan in front of a dog,** and it goes after another dog. Do that to all four, and they spiral. Pause to study the tracks, and **call a dog's habit** to keep it from coming back.

An escape leaves a drawing of the pursuit curves. Trace a dog or replay the chase, and then name each habit. You can save the drawing as a labeled SVG file, or copy a link on which a friend can try to name them. The tab keeps your escape, your calls and your answers through a reload, until you start another round or close it. There are five parks, with faster dogs in each, and three rosettes to win in every park, which are kept in the browser.

It's HTML and SVG, written in Stet. Stet's pages are experimental, and this one has been tried only in Chromium.

    stet run --watch    # serves it at http://127.0.0.1:8080
    stet test --scripts # the scripts need Python 3 and Chromium
    stet prove
    stet release        # writes site/dist, to be served at the top of a site

## Keeping the park in view

While a chase runs, countdown included, the clock and the whole park stay in view, and the page can't be scrolled. Turning or resizing the window brings them back into view, and the chase goes on. If they can't both be shown, as when the page has been pinched to zoom in, the chase pauses and its card says why.

## Studying and calling

- **Studying.** "Study the tracks", on the pause and loss cards, shows the try so far as an escape is shown, with no saving or link. The clock stays stopped. You can try again from there, or keep running if you'd only paused.
- **Guesses** are free, and can be changed. In a replay before the answers are checked, a traced dog shows where it would aim if its guess were true. While you're studying and the traced dog has a guess, the last moment is shown like any other. After an escape, it's the curves alone.
- **Calls.** While you're studying, and not after an escape, "Call it" says what's at stake, and commits a dog's guess if you agree. Each dog can be called once in a deal, and a call can't be taken back.
- **A right call outfoxes the dog.** Its habit stays its guess, and can't go to another dog. From the next tick, the fox can't draw it back once it's chasing another dog. Other dogs still draw it, and while it's chasing the fox it's brushed and takes the ball as usual. Its aim is drawn in the chase and all through a replay, and it has a ring of stars from the moment of the call. After a call that follows a loss, the stars start with the next try.
- **A wrong call** clears the guess, rules that habit out for that dog, and loses Insight for the deal. The dog chases as before.
- **Trying again** keeps the guesses and calls, and so does an escape. A new deal clears them. A reload keeps them with an escape, and before one it deals again.
- **A link** draws the chase that was run, whenever its calls were made, and shows none of the guesses or calls.

Until the answers are checked, the page tells nothing of the deal beyond whether each call was right.

## Keeping your escape

The page never clears your own unchecked escape unless you've agreed, and never unchecks a checked one.

- **A second click or tap** where "Check my answers" was does nothing for a second and a half. The rest of the page, and the keys, work at once.
- **Leaving an unchecked escape asks first,** and leaving a checked one doesn't. If a new round would clear your own unchecked escape from behind a friend's link, the one question is "Leave your own escape without naming the habits?". "Cancel" changes nothing.
- **A damaged link** shows your own escape if the tab keeps one, and otherwise a new game. A notice says which.
- **Back or Forward to your own escape** shows what a reload would, which is a new game if the tab no longer keeps one. Going back to a game shows your escape instead if that's unchecked, since playing on would lose it. A question that was left open counts as canceled.

## The saved drawing

- **The file** is one SVG that needs nothing else, and is the same from any window. It has the whole park and the whole curves, whatever the zoom or the moment, with no runners or aims. Tracing a dog dims the other dogs' curves in it. Saving changes nothing on the page.
- **A band below the park,** which only the file has, gives the title, the page's three figures, a key, and a line on the fine lines and the rings. The key has the fox and then each dog, with a sample of its curve, and is never dimmed.
- **A dog's entry gives its real habit,** and never a guess. Until the answers are checked, only a dog that's been called rightly has one, and the others have just their names. So a file that's saved before the check keeps the secret.

## How the brief was read

- **"Another runner"** is anyone but the dog itself, so it includes the fox that the dog is chasing. That brush turns the dog onto the closest dog. Any other runner that crosses becomes its target. If the fox crosses at the same moment as a dog, it's the fox that counts, unless an outfoxed dog is ignoring it.
- **"Crosses close in front"** means moving through the dog's fan, a quarter circle with a radius of 64 pixels, at 55° to 125° to the way that the dog faces. After a switch, the dog does a double take for ¾ of a second, in which it can't switch again or take the ball.
- **"The exit"** is the next gate that the fox has to take.
- **"Copies"** means that it takes the closest runner's heading, while leaning a little toward its own target.

Hedges slow everyone, the dogs set off two seconds apart, and time slows while a chaser is close. A stall between frames counts as a tenth of a second at most. Trying again after a loss keeps the same deal. Choosing a park ends a chase without asking. An escape that's opened from a link wins no rosettes.

The owner has settled these three. A link is offered before the habits are named, though a player can then look up their own answers in another tab. The way out counts from either side, like every gate. A new round is dealt at random, so one in 24 repeats the last.

A link holds the fox's turns and the tick at which each dog was outfoxed, and not the curves. So it's played again by the edition of the rules that it was made with, and a change to how anyone moves needs a new edition (site/src/rules/habits.stet). New rounds go by the second. In a link from the first, the dog that runs straight keeps its aim 20 pixels off the fence, as the other three always do. Calls needed no new edition, since a link with none plays as it always did.

## Limits

- A key that's already held, or a pointer at rest, doesn't steer when a chase resumes.
- A link that the browser won't copy is shown nowhere else.
- The drawing's heading is cramped on a phone on its side.
- If the browser refuses to store anything, a notice says so, and an escape and its answers don't outlast a reload.

## The rules

### Proved

**The chase** (chase.stet and run.stet, in site/src/rules/). These hold of every tick, in every park, however the fox is steered. The first three are the brief's. They and the rule for an outfoxed dog are also proved of a round's whole recording.

- Every dog has exactly one target, which is never itself, and keeps the habit that it was dealt. Each deal gives out all four.
- A dog switches targets only when another runner moves across its fan.
- No dog moves further in a tick than its breed's speed, or turns more than its breed's limit.
- After a switch, a dog does a double take for ¾ of a second, in which it neither switches nor takes the ball.
- At any other time, a brush turns a chaser onto the closest dog. Without a brush, a dog goes after a new runner that crosses its fan, or after one of them if several do, though an outfoxed dog ignores the fox.
- An outfoxed dog stays outfoxed, and once it's chasing another dog, it never chases the fox again in that try.
- Outside a double take, a dog takes the ball exactly when it's chasing the fox, and the fox is in its fan, within 24 pixels and not crossing. An escape on the same tick wins.
- A gate counts only if it's the next one and the fox goes between its posts, and it's an escape exactly when all have counted. Otherwise the park closes after a minute. A chase that has ended never changes.
- The dogs set off two seconds apart, and then run at the park's pace unless the fence is in the way. Each park's pace is higher than the one before, a hedge slows everyone, and nobody gets outside the fence.
- While a dog keeps its target, it turns as far as it may toward its aim. The dog that runs straight aims at the target itself, except in a link from the first edition. That the other three aim as their habits say is only tested.
- The fox turns toward the heading that it's given. Getting that heading from the keys, the pointer or a finger is only tested.
- A tick never panics.

**Naming the habits** (quiz.stet). No habit is named for two dogs. The guesses can be checked exactly when there are four, and can't be changed afterward. The score counts the right ones.

**Calls** (quiz.stet).

- A call is judged by the real deal, is refused after an escape, moves nobody and changes no target.
- A call is never taken back or made twice. A right call stays its dog's guess, and a wrong one is never that dog's guess again.
- Just the dogs that were called rightly are outfoxed. That starts at once for a call in a pause, and with the next try for a call after a loss.
- The page makes a new call only after a yes in a dialog. That it calls just the dog and the habit that the dialog named is only tested.

**Rosettes** (rosettes.stet). Each is earned exactly by its rule, and winning one neither loses nor adds another. Spiral goes by the longest spiral that was recorded, and timing that is only tested.

**Links** (share.stet). A link opens nothing but an escape. That a good link opens, and brings back the same escape, is only tested.

**Your own escape** (app.stet). A new round clears the tab's escape only after the page has found that it isn't unchecked, or after a yes in a dialog. Finding that out, what the dialog asks, that a later escape doesn't replace an unchecked one, and that a checked one stays checked, are only tested.

**The saved drawing's key** (views/poster.stet). Once the answers are checked, a dog's label is its name and the habit that it was dealt, whatever was guessed. Before that it's the name alone, unless the dog was called rightly in this deal, when it has the habit too. That each habit has the right words, and that each label is beside its own dog's sample, are only tested.

**The secret** (quiz.stet and app.stet). Until the answers are checked, the quiz gives no answer or score, and gives a true aim only for a dog that's been called rightly. A call fills in no guess, and a guessed aim never reads a dog's real habit.

The compiler also refuses any other code in the page that asks a dog for its habit, makes up a dog to compare it with, or looks up what a deal holds. Code could still give the secret away by showing the deal's number, comparing whole chases, checking a full set of guesses before the player asks, or trying out calls in a made-up kept escape.

The secret isn't safe from a player who wants to cheat. A link holds the deal's number, and the same number always has the same answers.

**Where the proofs stop.**

- They say nothing of what's drawn, or of when the page deals, steps or awards. So it's only tested that the page keeps a deal's guesses and calls, brings them back after a reload, and clears them for the next deal.
- They share their geometry with the code. So they take on trust the distance between two points, which way a heading points, where the fence and the bushes are, and what's ahead of a dog or a gate. A stride is proved to be no longer than was asked, but not to be as long.
- They count in ticks, and it's the page that runs 40 of those in a second.
- Outside a tick, they don't rule out a panic.

### Only tested

- That geometry. The speeds, turns, switches and gates of whole rounds are measured again in floats from the recorded positions.
- Where the other three habits aim, and that no two deals are alike.
- That every park can be escaped with every deal, by an automatic player.
- Counting brushes, timing a spiral, that a link brings back the same escape whenever its calls were made, and shows none of them, and that eleven links from the two editions still draw the same curves.
- That new rounds go by the second edition and bring all 24 deals, that trying again keeps the deal, and that the page's text is the same for every deal, as a chase starts, while the habits are being named, and after a call, but for whether it was right.
- The clock: the countdown, pausing, studying, slow motion and stalls.
- That your own escape, calls and answers are the same after a reload, or after a visit to a friend's link. Answers to a friend's link aren't kept. One test moves at random among links, reloads and ways to leave, beside a model of what the tab keeps.
- That Back and Forward bring back no stale escape. test/back_and_forward.py leaves a page in nine states in Chromium, and changes the tab's escape before it returns.
- That a second press where "Check my answers" was changes nothing, in 16 shapes of window.
- That a rosette goes to the right park, isn't won from a link, and doesn't wipe out another tab's.
- That the clock and the whole park are in view during a chase, in 80 shapes of window and after keys, wheels, swipes, pinches and resizes at random.
- That a fox at the fence is drawn whole, and that the zoom buttons cover none of the drawing.
- That a saved file has exactly the curves that were run, and the page's figures, that it's the same from a phone, at any zoom or moment and after a reload, and that saving changes nothing on the page.
- That the band's words are whole, and clear of each other and of the park. test/saved_drawing.py opens each park's file by itself in Chromium, and measures them in three fonts.
- That a replay is sharp at any zoom, whatever came first. test/sharp_replay.py compares its pixels in Chromium.
- What the page shows and does, including the keys, the word at a switch, each ending's card, studying and calling by the keys and by touch, what the last moment shows, and where the gates, hedges, fans, aims and stars are drawn. One test escapes by the keys, works out the habits from the drawn curves alone, and names them.

### Not checked

The sounds are played in a test, but nothing listens to them, or to the mute. Nothing tests the pause when the window loses the focus but stays in view, or the notice for a link that couldn't be copied. No rule above relies on a check at run time.

## The code

site/src/rules/ has the game, with no vars or views. game.stet has the round and its clock, controls.stet has the steering, layout.stet measures the window, and views/ has the drawings and panels. The saved file is the page's own drawing with a band added (views/poster.stet), and the band is written as text because a page can't render a view to a string.

It uses Stet's look, icons, dialog, toasts, shortcuts and extra/zoomable. The steering keys don't use shortcuts, which hears presses and not held keys. Naming the habits doesn't use extra/sortable, since a list always has an order, and every dog would start with an answer that the player hadn't given.
