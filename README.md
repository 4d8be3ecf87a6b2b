# Geese for the Palace

A game on a canvas. You're the royal goose keeper, with twelve weeks to get eleven geese fit to carry a small palace a hundred leagues south.

1. **Plan the outings.** Pick one and drag across the calendar. Practice builds strength slowly and tiredness quickly, each bird has its own nature, and the goslings need time with a parent before they can fly. Play a week at a time, since the forecast only reaches three weeks ahead.
2. **Give out the ropes.** Drag a goose to a rope, or click one and then the other, and the rest trade places or make room. Mates insist on neighboring ropes, and a weak corner sends the furniture sliding. If you can't see which goose to move, press "Steady the palace".
3. **Fly south.** You may halt twice on the way, to rest the geese and give out the ropes again. There's a crown for arriving, one if nothing slid, and one if all eleven geese flew nonstop. Then try the ropes or the summer again, or take a heavier palace.

The book at the top of the page has the rules and the keys. The game is saved in the browser as you go.

    stet run --watch    # serves it at http://127.0.0.1:8080
    stet test           # needs Node 22.15 or later, and Chromium
    stet prove
    stet release        # writes the site to site/dist

It's written in Stet, whose pages are experimental. It has only been tried in Chromium.

## Planning by touch

- Scrolling the page by touch never changes the plan. A touch plans nothing, on a cell or a week's heading, if the page is scrolling when the finger lands or scrolls before it lifts. The mouse, a pen and the keys plan regardless.
- The page counts as scrolling for a tenth of a second after it last moved. So a tap that comes sooner than that after a scroll is ignored too, and a glide that has stood still for longer counts as over.

## Rope moves

Giving a goose a rope never costs another goose its rope. Its mate takes a neighboring one. Those *in the way* are the other geese on the ropes that they take, with their own mates. The ropes that were *left* are those that the goose and its mate held, and no longer do.

- A move trades if those in the way all fit in the ropes that were left, with the mate on either side. They take those ropes in their clockwise order, and nobody else moves.
- It also trades if, taken in that order, only the second of a pair is left over, and a rope beside its mate's new one is then empty. It takes that rope, or the clockwise one if there are two.
- If both sides would trade, in either of those ways, the mate takes a rope that it or the goose already holds. Failing that it takes the other rope of a pair that's on the given one, then an empty rope, and in a tie the clockwise one.
- In any other move the others make room. They keep their order around the roof, pairs stay side by side and the same way around, and they shift by the fewest ropes in all. In a tie the mate takes the clockwise rope, and after that the way with the most clockwise shifting wins.

## Steadying the palace

- "Steady the palace" is on the Ropes tab and at a halt. A press swaps what's on two ropes, one of which may be empty, and moves nobody else. The same geese have ropes afterward.
- It makes the swap that leaves the lowest corner least low, in the whole degrees that the page shows. A tie goes to the swap with the lowest-numbered rope, and then to the one whose other rope is lowest-numbered. It doesn't look at tiredness or squalls ahead.
- It never parts mates. A goose that has one can only trade with it, or cross to its other side.
- It's enabled only while a corner is more than 6° low, and a swap would leave the lowest corner less low. So a press always does.
- The rope of a gosling that won't fledge counts as empty. If a goose moves there, the gosling gets the rope that it left, in case the plan changes back.
- The line beside the button says what a press did, and the next move or Undo clears it, though it can come back (see Known faults). A press puts down any goose that was picked up. It's saved like any rope move, and is one step of Undo.

## Setting out

- If something is wrong with the ropes, "Fly south" and "Take off" ask first, about the most pressing fault. So a palace that can't be lifted is never sent off without a question that says so, or that no goose has a rope.
- If the geese on the ropes can't lift the palace, the advice and the question say that first. Next they name the first goose that could fly and has no rope, if there is one, and they say nothing of loads or corners. If no goose has a rope, they say only that.
- An answer counts only if the saved summer is just as it was when the question was asked. Otherwise the palace stays where it is, no crowns are recorded, and the next press asks afresh. A press with nothing to ask likewise does nothing if another tab has saved a change that this one didn't yet show.

## Watching the flight

- In any window at least 1024 wide and 600 high, the whole picture, the slider and the log's newest four lines show without scrolling. That includes a landing place, a halt and the verdict.
- As the window gets shorter, the log goes from six lines to four. Only then does the picture shrink, and it keeps its shape. Below 600 high it shrinks no further.

## Halts

- Leagues 40, 60 and 85 are landing places. If the palace is still aloft after one, and has halted less than twice, the flight waits for "Halt here" or "Fly on". Nothing beyond an open choice is shown.
- At a halt each goose sheds half as much tiredness as in a week of rest, and those that let go catch up, without ropes. The furniture goes back to its first tiles, but a piece that slid still counts as having slid. The Queen buys 40 lb of souvenirs, which hang equally from the four corners.
- On the ground, the ropes are given out as on departure day, to any goose that has fledged. What a goose can carry counts only the leagues that remain, with no further halt. Undo takes back only this halt's moves. Taking off with too little strength ends the flight there.
- The advice at a halt differs from departure day's in two ways. "A squall could tip it" is only said of the corner that the squall ahead will press, and not at all once the squalls are past. And the warning about a load is shown even when another fault comes first, so long as the palace can be lifted.
- Any halt forfeits the third crown. Best crowns are recorded once the flight's last choice is settled.
- The choices are saved, so a reload returns to an open choice or a halt, and watching again asks nothing. "Change the ropes" and "Replay from June" forget them. A flight that was saved before there were halts has flown on everywhere.

## What's proved

These hold for every summer, every plan, every way of giving out the ropes and every choice of halts. The files are in site/src/rules, but for app.stet. Every claim there is proved.

Several rules share two gaps. Tiring, dropping out and sliding are proved for any one league, but that a whole flight applies them in every league is only tested. And what a move does to the ropes is proved, but that moves are always allowed on the ground, whether on the lawn or at a halt, is only tested.

- **Ropes** (rigging.stet). A rope has at most one goose, and a goose at most one rope. A goose that has a mate only ever holds the rope next to its mate's, on the ground and in the air. A move gives ropes to the goose and its mate and to nobody else, and every goose that had a rope and can fly still has one. If those in the way fit in the ropes that were left, with the mate on either side, then only those in the way on the side that it takes are moved. Which side that is, and where the others end up, are only tested.
- **Steadying** (steadying.stet, rigging.stet, summer.stet). On the ground, there's a swap to make exactly if a corner is more than 6° low, and some swap that keeps mates together would leave the lowest corner less low. It's the best of those, with ties broken by the ropes' numbers. Making it changes exactly two ropes and nothing else about the flight, the same geese have ropes afterward, and the lowest corner is less low than the lowest was. With no swap to make, nothing changes. That the button is enabled by that swap, and what the page says of it, are only tested.
- **Too little strength** (inspection.stet). On the lawn or at a halt, the first fault is that no goose has a rope exactly if none has. Otherwise it's that the palace can't be lifted, exactly if it can't, and that names the first flier without a rope. Either is then the only fault. That the advice and the question tell it is only tested.
- **The load** (load.stet, flight.stet). While any bird is left, the loads add up to exactly the palace's weight, with its souvenirs. An empty rope carries nothing, and no load is negative. So all that a bird carried passes to those who remain.
- **Each bird's share** (load.stet, palace.stet). A corner bears a quarter of the shell and of the souvenirs, and more of each piece the nearer that it stands. That's divided among the birds by their strength times their nearness to the corner. A bird's share is what it gets from all four corners, and never falls just because another bird lets go. Rounding puts its load within 1.25 lb of that share, plus 0.04% of the strength on the ropes, which is under 1.75 lb in all for a flock that can lift 1,200 lb.
- **Sag** (load.stet, flight.stet). A corner sags half a degree for each percent of strain that it has over the flock's, up to 30°. One that has as large a part of the strength as of the weight never hangs low in still air. One that has a quarter of the weight and only three sixteenths of the strength hangs at least 8° low, which is enough to move the trolley, unless the flock could lift the palace twice over.
- **Furniture** (flight.stet, palace.stet, journey.stet). A piece is loose in a league when any corner sags by more than its grip, and otherwise stays put. In a league it moves at most a tile, never away from the lowest corner, and never shares a tile. If the tile ahead of a loose piece is free, that piece or another slides onto it. At every league, a piece counts as having slid exactly if it has ever left its first tile, and that's what the crown goes by. That the log and the pictures agree is only tested, and so is how a piece gets around one that's in its way.
- **Dropping out** (flight.stet). After each league but the last, a bird has let go exactly if it's 100% tired or its mate is. In the last, nobody lets go. A bird tires by the square of its own load over its own strength, times the effort of that league, so a lighter load never tires it more. One that has no rope doesn't tire.
- **Squalls** (season.stet, route.stet, flight.stet). Every departure has two on its route, which don't overlap. Each lasts six leagues, adds 30% of an ordinary league's effort, and presses its corner 3° lower.
- **The journey** (journey.stet, summer.stet). It starts from the summer's departure, with the flock that the plan made, the keeper's ropes, the chosen palace and all of the furniture. It goes on a league at a time, for just as long as the palace is aloft and isn't waiting for the keeper. No bird's strength ever changes, and only at a halt does the weight change, or a bird get less tired or take up a rope. That the page draws and reports that journey is only tested.
- **A halt** (flight.stet, palace.stet, training.stet). The palace can halt exactly if it's aloft after league 40, 60 or 85, and has halted less than twice. Each goose sheds half as much tiredness as in a week of rest, give or take rounding, so none takes off spent. Every piece is back on its first tile, one that had slid still has, and the palace is 40 lb heavier.
- **The choices** (journey.stet, summer.stet). The keeper can halt or fly on only where the flight is waiting, and flying on changes nothing. A halt begins with the ropes of those who were still pulling. Short of going back to before the palace left, no move changes a choice that's settled, and so none changes a league that has been flown. Going back forgets them all. That what's already in the log stays too is only tested.
- **What a bird can carry** (flight.stet). By the game's estimate, the bird lasts with that load, unless it's 0 lb, and not with a pound more. That the estimate matches a flight in still air, and counts only the leagues that remain, is only tested.
- **The end** (flight.stet, journey.stet). The palace arrives exactly if it has flown 100 leagues. Before that, it's down exactly if the strength on the ropes is under 60% of its weight, or there's none. The crowns go for arriving, for arriving with nothing slid, and for arriving with every goose on a rope and no halt.
- **Training** (training.stet, plan.stet). Each week changes a bird by exactly what the tables give for its nature, its outing and the weather. It gains only a fifth as much if it starts over 50% tired. It tires a fifth less just when its mate is on the same outing. Next to a week of rest, practice always leaves a bird stronger, and adds more points of tiredness than pounds of strength, unless it leaves the bird 100% tired. A week of rest takes away at least a quarter of its tiredness, and at most an eighth of the strength that it has earned, give or take rounding.
- **The forecast** (season.stet). It tells the weather of the present week and the next two, and is never wrong.
- **Goslings** (plan.stet, summer.stet). A gosling fledges after four weeks with either parent in the nursery, and gains nothing from an outing until then. One that hasn't fledged holds no rope and carries nothing, at any league or halt.
- **Planning** (summer.stet). It changes just the cells that were picked, and sends only parents to the nursery. Short of going back to June, no move changes a week that has been played, or its result. Planning and playing a week never change who was given which rope.
- **Giving out the ropes** (summer.stet). On the ground, a goose that can fly gets the rope that it's given. Filling the ropes moves no goose that can fly, and standing one down frees only its rope and its mate's. None of these changes the plan.
- **Leaving** (summer.stet). The palace leaves only when it's told to, once the twelfth week is over. While it's away, no move changes its plan or departure day's ropes. The page never sends it off, from the lawn or a halt, without checking the saved summer first (app.stet). That the check is against the summer that was asked about is only tested.
- **No panics.** Given values of the types that it asks for, no function in site/src/rules can panic, and working out a journey always ends. That doesn't cover the page, the pictures or Stet's widgets. They keep some checks at run time, on indexes, on overflow and on the numbers that they pass to the rules.

Undo, a new summer and another tab replace the whole summer, so they're only tested.

The proofs take as given the tables of natures, outings, weather, furniture, regions, families and the ropes' places. They also assume that memory doesn't run out, that Stet's libraries keep their claims, that a page behaves as Stet's experimental model says, and that the rules' functions return when a claim calls them.

## What's only tested

- The shares of the load match a plain model to 1.1 lb, and nobody's load falls by more than a pound of rounding when a bird lets go.
- Which cells a drag picks, and that filling the ropes seats everyone who fits.
- Who trades with whom matches a plain model. Geese that make room keep their order, shift the least and break ties as the rule says. That's compared with a search of every seating.
- The natures and weather that a summer deals, and when the Queen's furniture comes.
- The advice, the rest of the inspection of the ropes, the squall that's said to be ahead, and the log.
- When the best crowns are recorded, and that a save from before there were halts still opens.
- The game can be won and lost. A keeper that knows only what a player does wins every crown with the heaviest palace in each of 20 summers. A flock that never practices, or never rests, can't carry the lightest.
- All of the page: the figures, lists and chart, dragging and interrupted drags, double clicks and pinches, touches while the page scrolls, tooltips, halts and steadying by keyboard, undo, saving, a lost save, two tabs, late answers, a phone's screen and a flight's fit in windows from 1024 by 600 up. Of the pictures, tests check a few pixels, the palace's tilt, its setting down and lifting off, the room for names in the nursery and which pieces have arrows. A real glide was only tried by hand, with an emulated touch screen. Nobody has listened to the sound.

A saved summer is checked as it's read, and one whose ropes break a rule isn't used.

## Where the brief was silent

- The palace comes down, under the Queen's parasol, once the strength on the ropes is less than 60% of its weight. That's also what happens if the last birds all let go together, before the last league.
- A bird that has let go only comes back at a halt, and a gosling doesn't follow its parents.
- Nobody lets go in the last league. A bird that's spent there has flown the whole way, and "Carries" and the warning about a load count it as lasting.
- Furniture stays indoors however far it slides, and its weight goes with it.
- A piece has slid only once it has moved to another tile. Its first move is logged, and its first after each halt, with the corner that it moved toward. The arrows on the roof mark the pieces that would move in the first league.
- With the slider on a halt's league, the page shows the flight as it came in. What the halt changed shows from the lift-off. A goose that caught up and wasn't given a rope rides indoors.
- A reload while the palace is flying goes on to the next choice, or to the verdict if there's none. At a halt it keeps the ropes, but not what there was to undo.
- Until August, the loads on the ropes leave out the furniture that's still to come, and the page says how much.
- A summer that's replayed has the same weather, furniture and squalls.
- If the saved summer can't be read, the page deals a new one, and says so on each visit until a summer has been saved. The best crowns are kept. Nothing is saved before the first move, so until then a reload deals a new flock.

## Known faults

- After "Steady the palace", standing a goose down and then filling the ropes or pressing Undo can bring back the line about that press.
- A palace that ends on the green at league 60 is said to be "In the Narrow Sea". If it came down there, the Queen says that it floats.
- A goose that's picked up stays in hand through a replay or a new summer.
- At 390 by 700, Shift+Tab up the list of geese takes the focus behind the picture.
- At 844 by 390, the picture is taller than the window.

## The code

site/src/rules has the game as plain values and functions, and its proofs/ folder has the arithmetic behind the shares, and the reasoning behind trading and making room on the ropes. site/src/art draws on the canvas. In site/src, game.stet and playback.stet hold the game's state, words.stet has most of what the page says, and the rest are the parts of the page.

The page uses Stet's look, icons, dialogs, tabs, toasts, tooltips, shortcuts and undo, and extra/data_table for the flock in flight. It leaves three parts that might have fitted.

- The calendar isn't a data_table or its grid. Its rows are families in a fixed order, and one drag paints a block of cells, where the grid selects cells to type or paste into.
- The ropes aren't a Sortable, since they're fixed places on a picture, with gaps, and mates move together. They do use its dragging helper.
- What "Steady the palace" did isn't a toast. It has to go as soon as Undo makes it untrue, and on a phone a toast would cover the list or the corners. The roster's status line says it.
