# Reviews

## 2027-01-09, at 08c2066

"Summer N" is `plainly_kept(N, :lodge)` from keeper.tests. Each bug was seen on the page, in Chromium.

### Bugs, worst first

**1. Nothing warns that taking off will end the flight.**

- Input: in summer 2, fly on at 40 and 60, halt at 85, and press "Take off" without moving anyone. Six geese have ropes. They were carrying the palace a moment ago, but are too weak for it with the souvenirs.
- Right answer: the advice and the question say that these geese can't lift the palace, so the flight would end here. That can't be undone, and it's easily avoided: after "Fill empty ropes", the same flight arrives with a crown. README.md doesn't rank the faults, but none matters more than this one.
- What it did: it asked "Take off anyway? Agatha has no rope.", just as it does when a goose can safely ride indoors. The advice was "Agatha has no rope. Wren has too much to carry, and at this load would be spent by league 97.", as if the palace would fly. Then it was "Down after 85 leagues".
- In plain summers 0 to 119, with each of the three palaces, six first halts begin too weak to lift off, and none leads with that warning. The lawn is the same: in summer 2, stand Agatha, Clover and Edith down. It says only "Agatha has no rope.", and the verdict is "Still on the lawn".

**2. "Fly anyway" can send off a summer that it never asked about.**

- Input: open summer 4 in two tabs. In the first, press "Fly south", and leave the question about the Clock corner open. In the second, begin a new summer with the Marble Folly, and press "Skip to departure". In the first, press "Fly anyway".
- Right answer: the new summer stays on departure day, since the answer was about one that's gone. A late "Take off anyway" likewise leaves alone a halt that another tab has made since.
- What it did: the new summer left with nobody on the ropes, and the second tab went to the verdict "Still on the lawn". "Change the ropes" gets it back.

**3. The status line tells of an old press as if it were the latest move.**

- Input: in summer 4, press "Steady the palace", "Stand Pip down" and "Fill empty ropes". Undo in place of the last does the same.
- Right answer: the line stays at "Drag a goose to a rope, or click one and then the other." README.md says that a press is told "until the next move or Undo".
- What it did: Pip took rope 3 and Gertrude stayed put, but the line changed back to "Gertrude moves to rope 12." It's the line that's announced to a screen reader.

### For the owner to decide

- **A press can cost a crown.** It ignores tiredness, as the ticket asks. Flown nonstop, summer 115 wins two crowns as it stands, and one after a press, since Horace then lets go at 93. The advice does warn of his load. That was the only loss in 186 plain summers that hang badly.
- **Should a gosling that won't fledge keep its rope through other moves?** Steadying saves it one "in case the plan changes back", but a move by hand doesn't. Replay summer 4 from June, change Edith's first week to Laps, move Horace to rope 12, and give her the Nursery back. Wren has lost rope 9, though nobody took it.
- **In a narrow window, the keyboard's focus goes behind the picture.** At 390 by 700 on the Ropes tab, Shift+Tab up the list passes 14 buttons in a row that the roof hides altogether, from "Stand Fergus down" to "Pick up Barnaby".
- **The log still runs off a shorter window.** It fits at 1366 by 800, as asked. Its newest line is cut at 1366 by 768, and is out of sight at 1536 by 730 until the page is scrolled.

### What else was tried, with nothing wrong

- Twelve whole flights on the page, with about 250 random moves, presses and Undos on the lawn and at 16 halts, and with reloads and nestlings. The loads, corners, "Steady the palace", the flock's table and the crowns agreed with the rules' own answers. Each of 26 presses changed two ropes, kept the crew and lifted the lowest corner.
- 600 random steps, starting from halts. Double clicks on "Fly south" and "Fly on". Undo under a question, after a button is disabled, and with the slider wound back.
- Saves that are cut short, give a goose two ropes, part mates or leave in week 4. Each is refused, and the page says so. So it does when the storage is full.
- Painting over played weeks, a flock that sets out spent, and dragging, halting and steadying by touch in dark mode.

Sound, a real screen reader and other browsers weren't tried.

## 2027-01-09, at 5a3af37

This one looked where the last didn't: the calendar, the rule for trades, the endings, sound and touch. The code is unchanged, so the three bugs above still stand. Each bug below was seen on the released page, in Chromium.

### Bugs, worst first

**1. On a phone, a touch that stops the page scrolling changes the plan.**

- Input: at 390 by 700 with an emulated touch screen, open summer 4's plan in week 1, with Laps picked. Flick the page up toward the calendar. While it's still gliding, put a finger on it to stop it, and lift the finger.
- Right answer: the page stops, and that's all. The browser sends no click for such a touch, and the same touch on "Stand Clover down" does nothing.
- What it did: it planned the cell that was passing under the finger, and saved that. Agatha's third week went from Nursery to Laps, so Pip no longer fledged, and the flock fell from 1,046 lb to 959. Undo mends it, but only if the keeper notices before playing a week. With Haul picked, at 390 by 500, three tries in three changed the plan.

**2. Rope moves don't always trade when README.md and the handbook say that they do.**

- Input: in summer 1, give Pip rope 5, so that the ropes begin Agatha, Barnaby, Clover, Digby, Pip and Moss. Then give Agatha rope 6. Barnaby takes rope 5.
- Right answer: Pip and Moss go to ropes 1 and 2, and nobody else moves. "Those in its way trade places with it, if they all fit in the ropes that it left." Giving Barnaby rope 5 instead seats the pair in just the same way, and does make that trade.
- What it did: Clover and Digby, who weren't in the way, were moved to ropes 1 and 2, and Pip and Moss to 3 and 4.
- It also trades where README.md says that it doesn't. From summer 1's first ropes, give Horace rope 4. Clover and Digby don't fit in the one rope that he left, so the others should make room and keep their order. Instead the pair cross the roof to ropes 11 and 12, and rope 5 is left empty.
- Nobody loses a rope. The ticket in d6348c1 kept the trades of its day unchanged, so the owner may prefer to mend the words.

**3. A palace on dry land is said to be in the sea.**

- Input: fly `plainly_kept(16, :pavilion)` nonstop. It's down after 60 leagues. Or halt summer 1 at 60, stand Agatha, Clover and Edith down, and take off anyway.
- Right answer: the words agree with the picture, where the whole palace stands on the landing place's green.
- What it did: in the first, the top of the page said "In the Narrow Sea", and the Queen said "It is fortunate for you that the palace floats." In the second, "Beside the Narrow Sea" became "In the Narrow Sea", though the palace never budged.

### For the owner to decide

- **"That's enough if the ropes share it well" leaves out the squalls.** Take seed 4 and the Rose Pavilion, with the mothers in the nursery for four weeks and Paddle in every other cell. In week 12 the page says those words, for 923 lb against 920. The best ropes that a search of 6,000 tries found are down after 94 leagues, flown nonstop. They arrive with a halt at 60, which forfeits a crown.
- **A goose that's picked up stays in hand through a replay or a new summer.** In summer 4, pick up Agatha, press "Replay this summer" and "Skip to departure", and click Gertrude on the roof. That moves four geese, where a click usually picks her up. The status line does still say "Choose a rope for Agatha."
- **A phone on its side cuts off the palace.** At 844 by 390, the picture is taller than the window. After "Fly south" it shows the geese and the roof, and the furniture slides out of sight.

### What else was tried, with nothing wrong

- 420 random steps of planning in six summers: drags, drags that leave the calendar or end in Escape, week headings, keys, Undo, Redo, played weeks and reloads. After each, the saved plan, the forecast's reach, the nests, the overtired marks and every goose's three figures agreed with a separate model.
- Sound, by recording the tones that the page starts in two whole flights. There was a sound for each slide and each goose that let go, and a fanfare only on arrival. Muting outlasts a reload. Nobody has listened to it.
- Sorting the flock's table in flight, the slider pushed past an open choice, and the log after "Watch again" and a reload.
- Going Back to the page after another tab has played a week, and a browser that refuses all storage.
- Fourteen quick clicks on "Play this week", Enter held on "Fly south", and double taps on "Play another summer" and "Replay from June". Shortcuts under the handbook, and a landing place reached while it's open.
- Windows 320 and 1030 wide.

A real phone, a real screen reader and other browsers weren't tried.
