# Geese for the Palace

A game on a canvas. You're the royal goose keeper, with twelve weeks to get eleven geese fit to carry a small palace a hundred leagues south.

1. **Plan the outings.** Pick one and drag across the calendar. Practice builds strength slowly and tiredness quickly, each bird has its own nature, and the goslings need time with a parent before they can fly. Play a week at a time, since the forecast only reaches three weeks ahead.
2. **Give out the ropes.** Drag a goose to a rope, or click one and then the other. Mates insist on neighboring ropes, and a weak corner sends the furniture sliding.
3. **Fly south.** There's a crown for arriving, one if nothing slid, and one if all eleven geese flew the whole way. Then try the ropes or the summer again, or take a heavier palace.

The book at the top of the page has the rules and the keys. The game is saved in the browser as you go.

    stet run --watch    # serves it at http://127.0.0.1:8080
    stet test           # needs Node 22.15 or later, and Chromium
    stet prove
    stet release        # writes the site to site/dist

It's written in Stet, whose pages are experimental. It has only been tried in Chromium.

## What's proved

These hold for every plan and every way of giving out the ropes, though they don't rule out a panic. The files are in site/src/rules.

- **Ropes** (rigging.stet). A rope has at most one goose, and a goose at most one rope. A goose that has a mate only ever holds the rope next to its mate's, on the ground and in the air.
- **Dropping out** (flight.stet). After each league, a bird has let go exactly if it's 100% tired or its mate is. Its tiredness is worked out from its own condition, its own load and the stretch of route, and one that has no rope doesn't tire.
- **The load** (flight.stet, load.stet). While any bird is left, the loads add up to exactly the palace's weight, which never changes in flight. An empty rope carries nothing, and no load is negative. So all that a bird carried passes to those who remain. How it's divided by position and strength is only tested.
- **Furniture** (flight.stet, palace.stet). A piece loses its footing in a league when any corner sags by more than its grip, and otherwise stays put. It never moves away from the corner that it's tipped toward, and never shares a tile. How far a corner sags, and that a loose piece really travels there, are only tested.
- **Training** (training.stet). Next to a week of rest, practice always leaves a bird stronger, and adds more points of tiredness than pounds of strength, unless it leaves the bird 100% tired. A week of rest takes away at least a quarter of its tiredness, and at most an eighth of the strength that it has earned, give or take rounding.
- **The plan** (summer.stet). Planning changes just the cells that were picked, and never a week that has passed. The palace can't leave before the twelfth week is over. Which cells a drag picks, and that only parents go to the nursery, are only tested.

## What's only tested

- The shares of the load match a plain model to about a pound, and nobody's share falls by more than a pound of rounding when a bird lets go.
- The exact gains of each outing, the weather, raising goslings, the advice, the log and the crowns.
- The game can be won and lost. A keeper that knows only what a player does wins every crown with the heaviest palace in each of 20 summers. A flock that never practices, or never rests, can't carry the lightest.
- All of the page: the figures, lists and chart, dragging and interrupted drags, undo, saving, two tabs and a phone's screen. Of the pictures, tests check a few pixels and the palace's tilt. Nobody has listened to the sound.

## Where the brief was silent

- The palace comes down, under the Queen's parasol, once the strength on the ropes is less than 60% of its weight. That's also what happens if the last birds all let go together.
- A bird that has let go doesn't come back, and a gosling doesn't follow its parents.
- Furniture stays indoors however far it slides, and its weight goes with it.
- A summer that's replayed has the same weather, furniture and squalls.

## The code

site/src/rules has the game as plain values and functions. site/src/art draws on the canvas. In site/src, game.stet and playback.stet hold the game's state, words.stet has most of what the page says, and the rest are the parts of the page.

The page uses Stet's look, icons, dialogs, tabs, toasts, tooltips, shortcuts and undo, and extra/data_table for the flock in flight. It leaves two parts that might have fitted.

- The calendar isn't a data_table or its grid. Its rows are families in a fixed order, and one drag paints a block of cells, where the grid selects cells to type or paste into.
- The ropes aren't a Sortable, since they're fixed places on a picture, with gaps, and mates move together. They do use its dragging helper.
