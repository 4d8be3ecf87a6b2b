# Reviews

## 2027-01-09, at 08c2066

"Summer N" is `plainly_kept(N, :lodge)` from keeper.tests. Each bug was seen on the page, in Chromium.

### Bugs, worst first

**1. Nothing warns that taking off will end the flight.**

- Input: in summer 2, fly on at 40 and 60, halt at 85, and press "Take off" without moving anyone. Six geese have ropes. They were carrying the palace a moment ago, but are too weak for it with the souvenirs.
- Right answer: the advice and the question say that these geese can't lift the palace, so the flight would end here. That can't be undone, and it's easily avoided: after "Fill empty ropes", the same flight arrives with a crown. README.md doesn't rank the faults, but none matters more than this one.
- What it did: it asked "Take off anyway? Agatha has no rope.", just as it does when a goose can safely ride indoors. The advice was "Agatha has no rope. Wren has too much to carry, and at this load would be spent by league 97.", as if the palace would fly. Then it was "Down after 85 leagues".
- In plain summers 0 to 119, with each of the three palaces, six first halts begin too weak to lift off, and none leads with that warning. The lawn is the same: in summer 2, stand Agatha, Clover and Edith down. It says only "Agatha has no rope.", and the verdict is "Still on the lawn".

**2. "Fly anyway" can send off a summer that it never asked about.**

- Input: open summer 4 in two tabs. In the first, press "Fly south", and leave the question about the Clock corner open. In the second, begin a new summer with the Marble Folly, and press "Skip to departure". In the first, press "Fly anyway".
- Right answer: the new summer stays on departure day, since the answer was about one that's gone. A late "Take off anyway" likewise leaves alone a halt that another tab has made since.
- What it did: the new summer left with nobody on the ropes, and the second tab went to the verdict "Still on the lawn". "Change the ropes" gets it back.

**3. The status line tells of an old press as if it were the latest move.**

- Input: in summer 4, press "Steady the palace", "Stand Pip down" and "Fill empty ropes". Undo in place of the last does the same.
- Right answer: the line stays at "Drag a goose to a rope, or click one and then the other." README.md says that a press is told "until the next move or Undo".
- What it did: Pip took rope 3 and Gertrude stayed put, but the line changed back to "Gertrude moves to rope 12." It's the line that's announced to a screen reader.

### For the owner to decide

- **A press can cost a crown.** It ignores tiredness, as the ticket asks. Flown nonstop, summer 115 wins two crowns as it stands, and one after a press, since Horace then lets go at 93. The advice does warn of his load. That was the only loss in 186 plain summers that hang badly.
- **Should a gosling that won't fledge keep its rope through other moves?** Steadying saves it one "in case the plan changes back", but a move by hand doesn't. Replay summer 4 from June, change Edith's first week to Laps, move Horace to rope 12, and give her the Nursery back. Wren has lost rope 9, though nobody took it.
- **In a narrow window, the keyboard's focus goes behind the picture.** At 390 by 700 on the Ropes tab, Shift+Tab up the list passes 14 buttons in a row that the roof hides altogether, from "Stand Fergus down" to "Pick up Barnaby".
- **The log still runs off a shorter window.** It fits at 1366 by 800, as asked. Its newest line is cut at 1366 by 768, and is out of sight at 1536 by 730 until the page is scrolled.

### What else was tried, with nothing wrong

- Twelve whole flights on the page, with about 250 random moves, presses and Undos on the lawn and at 16 halts, and with reloads and nestlings. The loads, corners, "Steady the palace", the flock's table and the crowns agreed with the rules' own answers. Each of 26 presses changed two ropes, kept the crew and lifted the lowest corner.
- 600 random steps, starting from halts. Double clicks on "Fly south" and "Fly on". Undo under a question, after a button is disabled, and with the slider wound back.
- Saves that are cut short, give a goose two ropes, part mates or leave in week 4. Each is refused, and the page says so. So it does when the storage is full.
- Painting over played weeks, a flock that sets out spent, and dragging, halting and steadying by touch in dark mode.

Sound, a real screen reader and other browsers weren't tried.
