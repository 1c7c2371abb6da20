# Four Ways to Chase

You're a fox with a stolen ball, and four dogs want it back. One runs straight at its target, one aims ahead, one cuts off the exit and one copies whoever is closest, and those habits are dealt in secret.

Take the gates in order, and get out within a minute. Steer with the pointer, a finger, the arrow keys or W, A, S and D. P pauses, M mutes and ? opens the help. **Swerve across the red fan in front of a dog,** and it goes after another dog. Do that to all four, and they spiral.

An escape leaves a drawing of the pursuit curves. Trace a dog or replay the chase, and then name each habit. You can save the drawing as an SVG file, or copy a link on which a friend can try to name them. There are five parks, with faster dogs in each, and three rosettes to win in every park, which are kept in the browser.

It's HTML and SVG, written in Stet. Stet's pages are experimental, and this one has been tried only in Chromium.

    stet run --watch    # serves it at http://127.0.0.1:8080
    stet test
    stet prove
    stet release        # writes site/dist, to be served at the top of a site

## How the brief was read

- **"Another runner"** is anyone but the dog itself, so it includes the fox that the dog is chasing. That brush turns the dog onto the closest dog. Any other runner that crosses becomes its target.
- **"Crosses close in front"** means moving through the dog's fan, a quarter circle with a radius of 64 pixels, at 55° to 125° to the way that the dog faces. After a switch, the dog does a double take for ¾ of a second, in which it can't switch again or take the ball.
- **"The exit"** is the next gate that the fox has to take.
- **"Copies"** means that it takes the closest runner's heading, while leaning a little toward its own target.

Hedges slow everyone, the dogs set off two seconds apart, and time slows while a chaser is close. Trying again after a loss keeps the same deal. An escape that's opened from a link wins no rosettes. A link holds the fox's turns and not the curves, so a change to how anyone moves would break old links.

## The rules

These are **proved** of every tick, in every park, however the fox is steered (`Chase.step` in site/src/rules/chase.stet).

- Every dog has exactly one target, which is never itself, and keeps its habit.
- A dog switches targets only when another runner is within 64 pixels, ahead of it and moving across it. Working out those directions takes trigonometry, which is only tested.
- No dog moves further in a tick than its breed's speed, or turns more than its breed's limit.
- A brush always turns a chaser away from the fox, unless it's in a double take.
- The ball is lost only to a dog that's chasing the fox and is within 24 pixels of it, and a chase that has ended never changes.

It's also proved that no habit is named for two dogs, that guesses can't be checked until there are four or changed afterward, and that adding a rosette loses no other. The proofs are about calls that return, and don't rule out a panic.

These are **only tested**.

- Where each habit aims, and that each of the 24 deals gives out all four.
- That every park can be escaped with every deal, by an automatic player.
- The speeds, turns and crossings of whole rounds, measured again in floats from the recorded positions.
- Gates, hedges, the fence, closing time, scores, what earns a rosette, and links.
- What the page shows and does. One test escapes by the keys, works out the habits from the drawn curves alone, and names them. The sounds are played in a test, but nothing listens to them.

## The code

site/src/rules/ has the game, with no vars or views. game.stet has the round and its clock, controls.stet has the steering, and views/ has the drawings and panels.

It uses Stet's look, icons, dialog, toasts, shortcuts and extra/zoomable. The steering keys don't use shortcuts, which hears presses and not held keys. Naming the habits doesn't use extra/sortable, since a list always has an order, and every dog would start with an answer that the player hadn't given.
