# Geese for the Palace

This is a game that you play in a browser. You're the royal goose keeper, and you have twelve weeks to get eleven geese fit to carry a small palace a hundred leagues south. You plan their outings, give each goose a rope on the roof, and then watch the flight. A weak corner sends the furniture sliding, and a goose that's spent lets go and takes its mate with it.

## Starting the game

The game is written in Stet. Run this in the project's folder, with Node 22.15 or later installed, and open http://127.0.0.1:8080.

    stet run --watch

The book at the top of the page has a short handbook and lists the keys. Stet's pages are experimental, and the game has only been tried in Chromium.

## Your first summer

Every summer deals a different flock, but these steps work for all of them. A first visit begins with the Little Lodge. If you've played before, press "New summer" and choose that palace.

1. Pick "Laps", and drag across the calendar from Agatha's week 1 to Horace's week 10. That leaves everyone two weeks of rest.
2. Pick "Nursery", and drag across weeks 1 to 4 for Agatha, then for Clover, and then for Edith. Their three goslings will now be able to fly.
3. Press "Skip to departure", and then "Fill empty ropes". Eleven of the twelve ropes now have a goose.
4. Press "Steady the palace" until it's disabled, which it may be already.
5. Press "Fly south", and then "Fly anyway" if the game asks. The log begins "The palace lifts off: 840 lb, hanging from 11 geese."
6. At league 40 the flight waits for you. Press "Fly on" there and at any later landing place, until the Queen gives her verdict.

About three flocks in four arrive this way. To do better, press "Change the ropes" or "Replay from June".

## What's proved and what's only tested

`stet prove` shows that the following hold for every summer, plan, set of ropes and choice of halts. The claims are in site/src/rules, but for two in site/src/app.stet.

- **Planning** changes just the cells that were picked, and sends only parents to the nursery. Short of going back to June, nothing changes a week that has been played. The forecast is never wrong.
- **Training** changes a bird by exactly what the tables and the rules give. A gosling fledges after four weeks of care, and until then it gains nothing from an outing and carries nothing.
- **A rope** has at most one goose, a goose has at most one rope, and mates only ever hold neighboring ropes. A goose that can fly gets the rope that it's given, and nobody who can fly loses one by that. If those in the way fit in the ropes that were left, nobody else moves. Which side the mate takes, where the others end up, and that filling the ropes seats everyone who fits are only tested.
- **Steadying** makes the best swap, exactly when the rule allows one. It changes two ropes, keeps the same geese on the ropes and leaves the lowest corner less low.
- **The loads** add up to exactly the palace's weight while any bird is left, so all that a bird carried passes to those who remain. Each load is that bird's share, give or take rounding, and each corner sags as the rule says.
- **The warnings** put first that no goose has a rope, or else that the palace can't be lifted, whenever that's so. The advice is given the first fault that was found, and at a halt any about a load too. Finding the other faults is only tested, and so is that what a goose is said to carry matches a real flight.
- **The palace leaves** only when it's told to, after the twelfth week, and the page checks the saved summer first. That the check is against the summer that was asked about is only tested.
- **In any one league,** birds tire and let go as the rules say, and only loose furniture slides, never away from the lowest corner. That a whole flight applies this in every league is only tested, and so is how one piece gets around another.
- **A flight** starts from the summer's own flock, ropes and palace, and goes on for just as long as it's aloft and isn't waiting for you. It arrives, comes down and wins each crown exactly when the rules say so.
- **A halt** can be made just where the rules allow, and does what they say to the geese, the furniture and the weight. Short of going back to before the palace left, nothing changes a settled choice or a league that has been flown. That the ropes can always be changed on the ground is only tested.
- **The rules' code** can't panic, given values of the types that it asks for, and working out a flight always ends. That doesn't cover the page, the pictures or Stet's widgets.

The proofs take as given the tables of natures, outings, weather, furniture, regions, families and the ropes' places. They also assume that memory doesn't run out, that Stet's libraries keep their claims, that a page behaves as Stet's experimental model says, and that the rules' functions return when a claim calls them.

Everything else is only tested, by `stet test`.

- The tests cover what a summer deals, the advice about a plan, the log and the recording of best crowns. They compare the loads and the rope moves with plain models.
- They show that the game can be won and lost. A keeper that knows only what a player does wins every crown with the heaviest palace in each of 20 summers, and a flock that never practices or never rests can't carry the lightest. They also play the first summer above.
- They cover the page: its words, figures and buttons, the mouse, touch and the keys, Undo, saving, old and damaged saves, two tabs, its width on a small phone and a flight's fit on a laptop. Of the pictures they check only a few pixels and positions.

Nobody has listened to the sound, or tried a real phone or a screen reader.

## The rules, in the order of play

### Beginning a summer

You choose the Little Lodge, the Rose Pavilion or the Marble Folly, which weigh 840, 920 and 990 lb with their furniture. The summer then deals the birds' natures, the weather, the furniture's places and the squalls. The flock is always three pairs of mates, their three goslings and two single geese.

### Planning the outings

- You pick an outing and drag across the calendar, or press a week's heading to plan that week for everyone. A week that has been played can't be changed.
- Paddle, Laps and Haul build strength slowly and tiredness quickly, by amounts that depend on the bird's nature and the weather. Both fade, but tiredness fades faster.
- A bird that starts a week more than 50% tired gains only a fifth as much. Mates on the same outing tire a fifth less.
- Only parents go to the nursery. A gosling fledges after four weeks with either of them, and can then practice and fly. One that hasn't fledged rides indoors, and its rope counts as empty.
- The forecast covers this week and the next two, and the figures count later weeks as fair.
- The Queen moves in a piano in July and a bath in August. Until then the loads on the ropes leave them out, and the page says by how much.
- A touch plans nothing if the page is scrolling when the finger lands, or scrolls before it lifts. The page counts as scrolling for a tenth of a second after it last moved. The mouse, a pen and the keys plan regardless.
- The second half of a double press on a button doesn't plan the cell that it uncovers, and a second finger or Escape abandons a drag.

### Giving out the ropes

You drag a goose to one of the twelve ropes, or click one and then the other. Its mate takes a neighboring rope, and no other goose that can fly loses its own. "Fill empty ropes" seats those who have none and fit, without moving anyone or thinking of balance. A goose that you stand down takes its mate with it.

The geese *in the way* of a move are those on the ropes that the goose and its mate take, with their own mates. The ropes that were *left* are those that the two held and no longer do.

- If those in the way all fit in the ropes that were left, with the mate on either side, they trade. They take those ropes in their clockwise order, and nobody else moves.
- They also trade if only the second of a pair is left over, and a rope beside its mate's new one is then empty. It takes that rope, or the clockwise one if there are two.
- If both sides would trade, the mate takes a rope that it or the goose already holds. Failing that it takes the other rope of a pair that's on the given one, then an empty rope, and in a tie the clockwise one.
- In any other move the others make room. They keep their order around the roof, pairs stay side by side and the same way around, and they shift by the fewest ropes in all. In a tie the mate takes the clockwise rope, and after that the way with the most clockwise shifting wins.

Each corner bears a quarter of the empty palace and of any souvenirs, and more of each piece of furniture the nearer that it stands. That weight is divided among the birds by their strength times their nearness to the corner. A corner sags half a degree for each percent of strain that it has over the flock's, up to 30°. Arrows on the roof mark the pieces that would move in the first league. What a goose can carry is the most that it could take the rest of the way in still air, with no further halt.

### Steadying the palace

- "Steady the palace" swaps what's on two ropes, one of which may be empty. It never parts mates, so a goose that has one can only trade with it or cross to its other side.
- It makes the swap that leaves the lowest corner least low, in whole degrees. A tie goes to the swap with the lowest-numbered rope, and then to the one whose other rope is lowest-numbered. It doesn't look at tiredness or squalls ahead.
- It's enabled only while a corner is more than 6° low and some swap would help.
- If a goose moves to the rope of a gosling that won't fledge, the gosling gets the rope that it left, in case the plan changes back.
- A press puts down any goose that was picked up, and is one step of Undo. The line beside the button says what it did. The next move or Undo clears that line, though it can come back (see Known faults).

### Setting out

- The advice tells the most pressing fault in the ropes, and "Fly south" and "Take off" ask about that fault before they go.
- If no goose has a rope, they say only that. If the geese can't lift the palace, they say so, and then name the first goose that could fly and has no rope. Otherwise the faults come in this order: a goose with no rope, a corner that's more than 6° low, too heavy a load, and a corner that a squall could tip.
- The palace goes only if the saved summer is just as the page showed it when you pressed the button. If another tab has changed it, the palace stays where it is, no crowns are recorded, and the next press starts afresh.

### The flight

- In each league a bird on a rope tires by the square of its load over its strength, times the effort of that league.
- A bird lets go when it's 100% tired, and its mate follows, but its gosling doesn't. Those who remain take up all of their load. Nobody lets go in the last league, so a bird that's spent there counts as having lasted.
- There are two squalls, which never overlap. Each lasts six leagues, adds 30% of an ordinary league's effort and presses one corner 3° lower.
- A piece of furniture comes loose when a corner sags by more than its grip, and slides toward the lowest corner by at most a tile in a league, never onto another piece. It stays indoors, and its weight goes with it. It has only slid once it has moved to another tile. The log tells of its first move, and its first after each halt.
- The palace comes down once the strength on the ropes is less than 60% of its weight, or no bird is left.
- In a window at least 1024 wide and 600 high, the whole picture, the slider and the log's newest four lines show without scrolling. As the window gets shorter, the log goes from six lines to four, and only then does the picture shrink. It keeps its shape, and shrinks no further below 600 high.

### Halts

- Leagues 40, 60 and 85 are landing places. If the palace is still aloft after one, and has halted less than twice, the flight waits for "Halt here" or "Fly on". Nothing beyond an open choice is shown.
- At a halt each goose sheds half as much tiredness as in a week of rest, and those that let go catch up, without ropes. The furniture goes back to its first tiles, but a piece that slid still counts as having slid. The Queen buys 40 lb of souvenirs.
- You give out and steady the ropes as on departure day, and a goose that isn't given one rides indoors. Taking off with too little strength ends the flight there.
- The advice only says that a squall could tip a corner if the squall ahead will press that corner. It also warns of too heavy a load even when another fault comes first, so long as the palace can be lifted.
- A flight that's wound back to a halt's league is shown as it came in, and what the halt changed shows from the lift-off. Watching again asks nothing.

### The verdict

A palace that arrives wins a crown. It wins another if nothing slid, and a third if all eleven geese flew the whole way with no halt. Your best with each palace is recorded once the flight's last choice is settled.

"Change the ropes" goes back to departure day. "Replay from June" goes back to week 1 and keeps the plan, the ropes, the weather, the furniture and the squalls. Both forget the choices that you made on the way.

### Undo and saving

- Undo takes back changes to the plan and the ropes. Playing a week, setting out, starting again, a reload or a change in another tab leaves nothing to undo, so at a halt it takes back only that halt's moves.
- The summer is saved in the browser from your first move, so until then a reload deals a new flock.
- A reload during a flight goes to its next open choice, its halt or its verdict. A flight that was saved before the game had halts has flown on everywhere.
- If the saved summer can't be read, or its ropes break a rule, the page deals a new one and says so on each visit until a summer has been saved. Your best crowns are kept.

## Known faults

- After "Steady the palace", standing a goose down and then filling the ropes or pressing Undo can bring back the line about that press.
- A palace that ends on the green at league 60 is said to be "In the Narrow Sea". If it came down there, the Queen says that it floats.
- A goose that's picked up stays in hand through a replay or a new summer.
- At 390 by 700, Shift+Tab up the list of geese takes the focus behind the picture.
- At 844 by 390, the picture is taller than the window.

## Working on the code

    stet test       # needs Chromium too
    stet prove
    stet release    # writes the site to site/dist

site/src/rules has the game as plain values and functions. Its rigging/ folder has a file for each way of changing the ropes, and its proofs/ folder has the longer arguments. site/src/art draws on the canvas. In site/src, game.stet and playback.stet hold the game's state, presses.stet decides whether a press may plan, words.stet has most of what the page says, and the rest are the parts of the page. The sizes that a flight's fit rests on are named in site/style.css. The tests share the summers in rules/fixtures.tests and the steps in helpers.tests.

The code asks three different questions about a halt. `Summer.halted_at` says where the keeper has halted. `playback.shows_halt` says whether that halt is on the screen, which it isn't while the flight is landing or wound back. `Flight.ground` says whether a flight that's about to set out is on the lawn or at a halt, and the advice and the words go by that.

The page uses Stet's look, icons, dialogs, tabs, toasts, tooltips, shortcuts and undo, and extra/data_table for the flock in flight. It leaves three parts that might have fitted.

- The calendar isn't a data_table or its grid. Its rows are families in a fixed order, and one drag paints a block of cells, where the grid selects cells to type or paste into.
- The ropes aren't a Sortable, since they're fixed places on a picture, with gaps, and mates move together. They do use its dragging helper.
- What "Steady the palace" did isn't a toast. Undo has to be able to clear it, and on a phone a toast would cover the list or the corners.
