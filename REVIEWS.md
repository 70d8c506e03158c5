# Reviews

## 2027-01-09, at fd9eeda: no bug found

I read the rules, the state and the views, and played the built page in Chromium, with a mouse, keys and touch, in windows from 360 to 1920 wide.

- **A whole game,** leaving every maze under its mist by Home or a reload, and solving each from the canvas's pixels. Each had one gate that connects, and wrong gates of 16 paces or more. Each came back with its gates and its look, and the verdicts and the replays' captions agreed. Always picking the nearest gate scored 8.
- **Looks,** timed after a replay that can't be shown, with a stalled frame, and after going to another page and back.
- **Doing things twice:** double clicks and taps that land on "Forget them" or on a gate, a held Enter on "Start over", and two windows that answer one maze at the same instant.
- **Storage** that's really full, denied, or cleared in mid-round, and saves that are cut short or have odd numbers in them.
- **Odd names,** and the largest save: eight players with ten games each.

### For the owner to decide

README.md gives each of these gaps, so I don't count them as bugs. I tried each, and the worst is first.

1. **Leaving during the look still avoids a miss, and wastes a find.** At maze 11, with a look of 6 s, I pressed Home after 5.5 s, three times running. Each "Go on from maze 11" brought a different maze, and there were still 10 answers. The ticket says that any unanswered maze waits, and asks for just this way out to be closed. The new maze also has the same rank of gate, so solving the one that was left tells you the next one's answer. This is README.md's open question.
2. **Making room doesn't save what's held.** With the storage full, Ann played mazes 30 to 32 and finished Game 4. She then forgot Ben, which freed about 38 KB, and reloaded. Game 4 was gone, and she had "Go on from maze 30". The page had said that it couldn't save, but it offers no way to try again.
3. **Nor does a second tab know of what's held.** With the storage full, Ann answered mazes 11 and 12 in one tab. Another offered her maze 11, and she answered it once there was room. The first tab then dropped its two answers.
4. **A save that's one character short loses all of that player's games.** Ten finished games and ten answers gave just "Start" and the notice. Starting set the text aside, but the page never opens that.
5. **Some damage isn't seen.** An answer whose `bends` was changed to -700 brought no notice, and a report on "a route of 23 paces, -12 bends and 2 forks". Two games can have the same number, too.
6. **A score can be had without following a path.** In a simulation of the balance, picking a rank that hasn't yet been right for that kind of maze scored 16.7, and earned a speed in 97% of games.

These gaps did little harm. A stall made a look of 0.30 s last 0.61 s. A forgotten player's games came back when they answered at the very same instant, but not 2 ms later.

### Also seen

- A save that's edited by hand, so that a game's `number` is exactly 2^56 and the next game has none, opens as a blank page. Saves with 2^53 or 2^56 + 1 there do open, and no player could come by such a number.
- A name can be just a zero-width space, or "Ann" and one of those beside another Ann.
