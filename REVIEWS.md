# Reviews

## 2027-01-09, at fd9eeda: no bug found

I read the rules, the state and the views, and played the built page in Chromium, with a mouse, keys and touch, in windows from 360 to 1920 wide.

- **A whole game,** leaving every maze under its mist by Home or a reload, and solving each from the canvas's pixels. Each had one gate that connects, and wrong gates of 16 paces or more. Each came back with its gates and its look, and the verdicts and the replays' captions agreed. Always picking the nearest gate scored 8.
- **Looks,** timed after a replay that can't be shown, with a stalled frame, and after going to another page and back.
- **Doing things twice:** double clicks and taps that land on "Forget them" or on a gate, a held Enter on "Start over", and two windows that answer one maze at the same instant.
- **Storage** that's really full, denied, or cleared in mid-round, and saves that are cut short or have odd numbers in them.
- **Odd names,** and the largest save: eight players with ten games each.

### For the owner to decide

README.md gives each of these gaps, so I don't count them as bugs. I tried each, and the worst is first.

1. **Leaving during the look still avoids a miss, and wastes a find.** At maze 11, with a look of 6 s, I pressed Home after 5.5 s, three times running. Each "Go on from maze 11" brought a different maze, and there were still 10 answers. The ticket says that any unanswered maze waits, and asks for just this way out to be closed. The new maze also has the same rank of gate, so solving the one that was left tells you the next one's answer. This is README.md's open question.
2. **Making room doesn't save what's held.** With the storage full, Ann played mazes 30 to 32 and finished Game 4. She then forgot Ben, which freed about 38 KB, and reloaded. Game 4 was gone, and she had "Go on from maze 30". The page had said that it couldn't save, but it offers no way to try again.
3. **Nor does a second tab know of what's held.** With the storage full, Ann answered mazes 11 and 12 in one tab. Another offered her maze 11, and she answered it once there was room. The first tab then dropped its two answers.
4. **A save that's one character short loses all of that player's games.** Ten finished games and ten answers gave just "Start" and the notice. Starting set the text aside, but the page never opens that.
5. **Some damage isn't seen.** An answer whose `bends` was changed to -700 brought no notice, and a report on "a route of 23 paces, -12 bends and 2 forks". Two games can have the same number, too.
6. **A score can be had without following a path.** In a simulation of the balance, picking a rank that hasn't yet been right for that kind of maze scored 16.7, and earned a speed in 97% of games.

These gaps did little harm. A stall made a look of 0.30 s last 0.61 s. A forgotten player's games came back when they answered at the very same instant, but not 2 ms later.

### Also seen

- A save that's edited by hand, so that a game's `number` is exactly 2^56 and the next game has none, opens as a blank page. Saves with 2^53 or 2^56 + 1 there do open, and no player could come by such a number.
- A name can be just a zero-width space, or "Ann" and one of those beside another Ann.

## 2027-01-09, at 2973c0a: one bug, in small windows

I read the grower, the estimate, the report, the saving and the styles, and tried the built page in Chromium where the review above hadn't.

- **Fifty games in a row,** with the frames stepped by a script, which solved all 1,600 mazes from the walls that were drawn. The gates, the wrong trails, the counts, the verdicts, the balance and the scores were right. Each of the last ten games, picked from the list, had the figures that it first had, and all 320 replays had the walls that were played.
- **Real earlier builds.** One browser played through 6eb3661, d99a699, 7a3f6bc and this one, and changed to each in mid-game. Every game kept its figures, and only the first build's mazes couldn't be replayed. An old tab and a new one took turns at one game, and lost no answer. A waiting maze outlasted a restart of the browser.
- **Dialogs left open** while another tab answers or forgets a player, the keys after each kind of click, and sorting the table of kinds and then picking another game.
- **A processor that's 4 or 10 times slower.** Looks ran at most 0.2 s over, and a report of ten games opened within 3 s.
- **Windows** from 320 by 200 to 2560 by 1300, forced colors, and made-up players who are always right, always wrong or slow to get their bearings.

### The bug

**In a small upright window, part of the maze is off the screen for its whole look, and the answer is scored.**

- **Input.** Use a touch screen with a window of 360 by 370, which is about half of a phone's split screen. Press Start, pick a gate, and tap the field for the next maze.
- **The right answer.** All of the field is in view during the look. SPEC.md's game is to follow a path to a gate in one glimpse, and small-screens.css says that the field has to be in view without scrolling. It's 320 square here, so it fits.
- **What it did.** Maze 1 stood with its bottom three rows of 15, and the south gate, below the window. At the verdict the page scrolled down by itself, and mazes 2 and 3 stood with their top three rows and the north gate above it. I scrolled the whole field into view, and the next verdict undid that. All three answers counted, with no warning.
- **Other sizes.** At 384 by 400, a gate and a row and a half are hidden, and at 412 by 420, a gate and part of a row. It happens with the keys too. All of the maze showed at 412 by 440, 320 by 454 and 375 by 553.

### For the owner to decide

The six gaps above still stand. Here's one more that README.md gives.

- **Someone who's slow to get their bearings is told of costs that they don't have.** A made-up player needed 2.5 s for any maze, whatever its route. After ten games, a pace cost "+48 ms" (20 to 75) and a bend "+91 ms" (25 to 157), where both were really 0. A second run gave 21 to 65, and 6 to 111. README.md says that time beyond the limit of a second is put down to the other costs, but the report had no note about it, as it has for the other three limits.

### Also seen

- In a window of 412 by 380 or 500 by 400, the panel runs off the right side during a game. The field is whole.
- With forced colors, as in Windows's high contrast, the costs have no bands or dots, and all but the picked replay bar are blank.
- A perfect game is told "you need about 0.12 s" and 187.5 paces a second, and ten of them 517.5, though no look is under 0.30 s.
