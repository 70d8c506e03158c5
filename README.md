# One Look at the Maze

This is a game for the browser that measures how fast your eye travels along a path. A corn maze springs up, stands for a moment and vanishes under mist, and you say which of its four gates reaches the scarecrow. After 32 mazes, a report gives your speed, and estimates how much looking time each pace, bend and fork costs you.

A *pace* is one square of the maze, a *bend* is a change of heading, and a *fork* is a gap in the corn that leads off the route. A *look* is the time for which a maze stands.

The page is written in Stet, whose pages are experimental, and it has been tried only in Chromium. Your games are saved in your browser.

## Run it and play a game

You need Stet, and node 22.15 or later. Run this in the project's folder, and open http://127.0.0.1:8080.

    stet run --watch

1. The first screen has a maze to practice on. Press **Start**, and the heading says "Maze 1 of 32".
2. When the corn springs up, follow the path from the scarecrow out to a gate. You have a few seconds at first.
3. When the mist is down, the page asks "Which gate?" Click one, or press its arrow key, such as ↑ for the north gate.
4. Water floods in from that gate. The page says "You found the scarecrow!" or something like "A dead end. It was east.", and gives the route's paces, bends and forks.
5. Press Space, or click the field, for the next maze. The looks get shorter while you're right and longer while you're wrong, until you get about three in four.
6. After maze 32, press **See your report**. Guessing scores about 8, and a score of 13 or more earns a speed. Pick a bar below the field to replay its maze.

A game takes about four minutes, and you can leave and go on later. The report lets you look back at your last ten games, or count them together. With **Players**, up to eight people can each have their own games.

These two commands check the program. The tests need Chromium and Python, and take about eight minutes.

    stet prove
    stet test --scripts

## What must always hold

A rule that's *proved* holds for every input. One that's *only tested* has held in the cases that the tests try.

### The mazes are fair

The *grower* proposes each maze, from a random number that's called its *seed*. The page floods the maze from all four gates, and refuses it unless the first four rules below hold. So those are checked for every maze, and it's proved that none can exist without them.

These are proved:

- Exactly one gate connects to the scarecrow.
- Every wrong gate leads at least 16 paces before it ends. The field is 15 across.
- The route is the shortest way from its gate, and has just the paces (18 or 28), bends (6 to 7, or 11 to 12) and forks (0 or 4) that its round asked for. That makes eight *kinds* of maze.
- No two gates are equally near the scarecrow, and the right one has the *rank* that its round asked for: nearest, second, third or farthest. All four ranks follow the distance, as the crow flies, from just outside each gate.
- The flood reaches just the squares that someone could walk to, by the shortest way, and bends and forks are counted rightly.
- A finished game has each kind of maze once with each rank. So length, bends and forks vary separately, and the nearest gate is right 8 times, as is each of the others.
- If the lots that pick a route's start and its gate are drawn fairly, every gate is equally likely after each start, and half of the routes of each kind have the extra bend.

These are only tested:

- The grower always finds a maze, for every kind, rank, start and gate, and its lots are drawn fairly.
- The way that a route starts is no help in picking the gate, even together with where the gates stand. A look's length doesn't depend on the extra bend, since that would be a hint.
- Each wrong gate has a trail with the same paces, bends and forks as the route. The route is the only way to the scarecrow, and each dead end off it is at least three paces long.
- The page draws the maze that was grown. The tests solve mazes from the canvas's pixels, and compare that with the water, the verdict and the figures.

### A maze gets one look and one answer

These are proved:

- Each new maze is dealt with a seed that has just been drawn at random.
- A maze stands once, for just its look. A gap between frames of over half a second interrupts the look, and then it can't be answered.
- A round takes one answer. Only opening a gate under the mist, in a game, records one, and it's the answer that the round gave.
- An answer is scored as right just when the water from its gate reaches the scarecrow. It keeps its round's look, and its route's paces, bends and forks.
- A round that's saved before or after its look comes back at that stage, with the very same maze and look, and each gate gives the answer that it would have. It comes back only for the kind and the rank that are due, and never if its look was under way or interrupted.

These are only tested:

- The page gives the round the real time, and nothing of the maze shows before or after the look.
- The page never hides part of a game's maze while it stands.
- The page saves a round at each stage, so leaving gives no second look. A waiting maze never comes back in another game, or after it's answered.
- The round on the field is the one that the saved game is at, and an unanswered round is just the one that's waiting.

### The report is true to the games

These are proved:

- Only finished games get into the report. Its score, best run and quickest find are worked out rightly from the answers, and a run never carries on from one game into the next.
- Every answer in a game has counts that its kind of maze can have, or else an early version's. They're checked each time that a game is read or an answer is recorded.
- The maze beside the report is the very one that was played for the picked answer in the picked game, or else it's marked as missing. It's missing only if the maze that its seed now grows has another 32-bit checksum.
- A new maze's look is worked out from this game's answers so far, and from the latest finished game's if that earned a speed. No other game's answers ever count.
- A newly finished game gets a higher number than any that's kept. Reading a save keeps each number that's a billion at most, and gives one to any other game.

These are only tested:

- The figures, counts, captions and replays that are shown for a game are that very game's, just as when it was the latest.
- A seed grows the maze that it always has, and the checksum tells one maze from another.
- A lost game's number isn't given again.
- The estimate tells a made-up eye that's slowed by bends from one that's slowed by forks. About four of its ranges in five hold the truth, for eyes like those that it tries.

### Answers aren't lost

These are proved:

- An answer is added just when it's for the round that's due, and the earlier ones are kept. A finished game never changes, and play drops one only when an eleventh pushes out the oldest.
- Of the answers that a tab knows of, a new game drops only the very ones that the player agreed to lose. The page forgets a player only after a yes in a dialog that was opened for that player.
- Reading a sound save keeps all of its answers. Of the games that a damaged save is split into, just the sound ones are kept, with their answers and in order, up to the latest ten finished ones. What's kept always has the notice, and no move in a game takes that down.

These are only tested:

- What's sent to be saved goes to the browser's storage, and comes back from it. A tab never drops, without asking, answers that another has saved.
- Once you've made room, an answer that was held for lack of it outlasts a reload.
- Every sound game that an earlier version saved is kept, with its figures, and with its replays if it saved checksums.
- A damaged save is split into its games, and the page uses what's kept and shows the notice.
- No number in a save stops the page from opening, or a game from being finished.

### Players are kept apart

These are proved:

- No two players' names are alike, even ignoring case. Adding or renaming is refused just when the name breaks a rule, or the player would be a ninth or has gone. A refusal leaves the list as it was, and otherwise only that player changes. Reading the list keeps every player, in order.
- No two players share a key in the browser's storage.
- An answer is sent to be saved only for the player who was dealt the maze. A waiting maze is sent to be saved, and asked for again, only under its own player's key.
- Forgetting asks the browser to remove every key of that player's, and its removals touch no other player's key, nor the sound setting.
- The page's code sends nothing anywhere.

These are only tested:

- Nothing that one player does, or forgetting them, changes another's games, figures, looks or waiting maze, in any tab.
- The page deals to the player whose name shows, and the games that a tab holds and reports are that player's.
- Nothing of a forgotten player's is left in the browser, or saved later. That covers their name, their waiting maze, their save and every copy of it that was set aside.

### Where the proofs stop

The proofs about the page's handlers rely on Stet's model of a page, which is experimental, and they stop where the page asks for something to be saved or read. No claim says what's drawn or written, or how the browser's clock and storage behave. Nor does one say that the estimate is right, or the length of look that it chooses. The proofs take it as given where a gate stands and what counts as a gap in the corn (`Layout.entrance` and `Field.joins`), and say nothing of a call that panics or never ends. The sounds are run by the tests, but nobody has listened to them.

## How far to trust the report

The model says that an eye needs a fixed time to get its bearings, and then some more for each pace, bend and fork. The page weighs about 25,000 such eyes by how well each explains your answers. The speed in the headline is the paces of the average route that you played, divided by the time that you need for it, so it includes the bends and forks.

Thirty-two answers are few. After one game the ranges are wide, and the best guesses still lean toward where the model starts, which makes a quick eye seem slower than it is. The model assumes that no cost is below zero, and that you don't improve as you play, and it hasn't been checked against real people. A score that's no better than guessing gets no estimate. A perfect game may be told that it needs only about 0.1 s, though no look is under 0.30 s. A look includes the eighth of a second in which the corn springs up, and the tenth in which the mist falls.

The model tries costs of up to 140 ms for a pace, 280 for a bend and 560 for a fork. When ranges reach those limits, one note in the report names the costs and their limits, and says that they may be more. Time that's beyond one limit gets put down to the other costs, so those then come out too high. Getting your bearings has a limit too, of a second, but no note. So someone who needs longer for that is told of costs that they don't have.

Only a route's start is sure to tell you nothing. Following it further does give hints, since it has to get to its gate in the paces that it has left. A test has a guesser learn from 2,000 mazes of each kind, by the route so far and where the gates stand, and this is how often it's right.

| What the guesser has seen | Long routes | Short routes |
|-|-|-|
| The route to its first bend | 28% at most, which is luck | 28% at most |
| The route to its second bend | 30% to 37% | 43% to 50% |
| The route to its third bend | 40% to 50% | 55% to 68% |
| The first five paces in from the gates | 36% at most | 36% at most |

A cleverer guesser may do better, and someone who guesses from part of a route will be reported as faster than they are. That may be so of games from early versions too, where the start did give the gate away.

These are known limits on what a score means. Their figures come from made-up eyes, and no test repeats them.

- The balance is exact, so the later rounds can be foretold. Without following any path, picking the rank that has been right least often scores 12. Doing that within each kind of maze scores 16, and nearly always earns a speed.
- Part of a route can earn a speed, which is then given over the whole route. Guessing well after the second bend scores 13, and after the third 17.
- Someone who leaves before the mist comes needn't take a miss. The new maze has the same rank of gate, so solving the one that was left gives its answer away.
- A gap between frames of up to half a second is let pass. At worst, a maze stays on the screen for 0.8 s and is scored as a look of 0.3 s. A stall of 0.4 s in one look of ten moved the mean speed by 2% to 4%, far less than luck does.

## The rules in detail

What's in this section is only tested, except where it's listed above as proved.

### Growing a maze

A route starts in one of eight ways: it leaves the scarecrow north, east, south or west, and after one pace it bends left or right. Its start and its gate are drawn by lot before the maze is grown. Half of these pairs take one more bend than the others, which is why each kind of maze has two counts of bends. The grower checks that each maze has just the start, the gate and the bends of its lot.

Replays and waiting mazes are grown again from their seeds, and checked against their checksums, so they last only while the grower stays as it is. The page says so if a replay is lost. If a waiting maze is lost or can't be read, a new one takes its place, which costs no answer and brings no notice.

### Leaving a maze

- A maze that's left unanswered, by Home, a reload or closing the tab, waits for as long as it takes. Leaving asks nothing and scores nothing. "Go on from maze N" brings it back under the mist, or starts the corn again if it hadn't yet stood. At maze 1, "Start over" asks nothing.
- If a look is interrupted, nothing is scored, and a new maze takes its place. Going home, reloading and leaving the tab, however briefly, all interrupt a look. So does the browser's losing the canvas, as when its graphics are reset, and the picture then comes back.
- The maze on the first screen is never the one that waits, and the page says that it's just for practice.
- Each player has one waiting maze at most. Picking a gate drops it, even if you leave while the water runs. So does starting a new game, or forgetting its player.
- A player's tabs share that maze. Any of them can have its mist, but only one gets its look. A tab with an unanswered round shows the first screen once another has shown, answered or replaced that maze.

### Looking back

- Each player's finished games are numbered from 1, and keep their numbers when others drop out, by age or by damage. A saved game that has no number, or one over a billion, follows on from the highest before it, or is Game 1. The saved number of the last game that was filed counts as missing too if it's over a billion.
- With two or more games, the report lists them, newest first, with their scores and speeds, and charts the speeds, oldest first. It always opens on the latest.
- A game's own report counts only its own 32 answers. A game that was left out as damaged doesn't count as the latest.
- Early versions saved no counts or checksums. Their routes had 16 or 28 paces and 5 or 11 bends, and can't be replayed. Their games count among the last ten like any others, and an unfinished one can be finished.

### Players

- Every screen says who's playing, and the first lets you switch, add, rename or forget a player. A first visit has "Player 1", who also gets the games that were saved before there were players.
- There are eight at most, in the order that they were added. Adding one switches to them, and switching asks nothing and drops nothing.
- A name has 1 to 20 characters once its ends are trimmed, and case is compared by Unicode's rules. A letter with its accents, or an emoji, is one character. A refusal says why.
- Each player has their own last ten games, unfinished game and notice. Sound is one setting for the browser.
- Each tab keeps its player, and other players' moves never interrupt it. Opening or reloading the page brings up the player who was last switched to or added in any tab, or the first if that one has been forgotten.
- "Forget my games" forgets the player too. Forgetting asks first and names them, and works even if the storage is full. Each of their tabs then shows the first screen, with the first remaining player, or a new Player 1 if there's none.
- A question about a player, "Start a new game?" or "Forget Ann?", closes by itself once that player is forgotten, as if it had been cancelled. A box for their new name stays, and refuses the name.

### Saving

- Opening the page saves nothing. A player's games are under the key `player.ID`, or `logbook` for the player of an earlier version's save. Their name and waiting maze are under that key with `.name` and `.maze`.
- What there's no room for is held in the tab, which warns you, and you can still play and switch. The warning goes when nothing is held.
- What's held is tried again as soon as a player is forgotten in any tab, and as the tab is hidden, shown, reloaded or closed. All but the sound setting is also tried with the tab's next save of a game, a maze, a name or who's playing.
- What's held gives way if another tab has saved over it, or its player has been forgotten. What still doesn't fit doesn't outlast a reload.

### Damaged saves

- A damaged game, finished or not, is left out whole and without asking. Nothing in it is repaired or guessed.
- A game is damaged if any part of it can't be read, as a number that's below 0 or over 2^56 can't. It's damaged too if it breaks a rule that a saved game has to keep, such as having 32 answers if it's filed as finished, or only counts that its kinds of maze can have. An early answer with no counts isn't damage, and nor is a maze that can't be replayed.
- Whenever something is left out, the first screen says so to the player who lost it. The notice stays, through reloads and further games, until they press OK or are forgotten. It comes back only for new damage.
- A player whose name can't be read keeps their sound games, as "Player N" with the lowest free N. That brings no notice.
- Before a save replaces damaged games, their text is set aside under its key with `.unread`, then `.unread.2` and so on. If there's no room for it, that player's games aren't saved. The page never opens those copies.

### Small windows

- The smallest window is 320 by 320. In any that's at least that, each maze of a game starts with the whole field and its four gates in view, and stays so through its verdict unless you scroll. Nothing in a game runs off the side, and the warning about a failed save keeps off the field.
- In a window that's too low for a whole game's panel, and has no room for it at the side, the field comes first and you scroll to the rest. The field is at least 200 across. A game shows up to four lines of a name.

## Other limits

- If a player's save can't be split into games, as when its text is cut short or isn't JSON, all of theirs are left out, and their numbers start again from 1.
- Damage that leaves a game within the rules can't be seen, such as a look of 700 ms that becomes 800, or a Game 2 that becomes Game 7. Two games can then have the same number.
- A field with an unknown name is skipped, since a later version may have added it, unless it's a game that stands beside the others. So an answer whose counts or checksum have lost their name is read as an early version's.
- An earlier version of the page sees only the games under `logbook`, and drops their numbers if it saves. If it saves after that player has been forgotten, its games come up as a "Player N".
- A tab doesn't know what another is holding. So it may offer a maze that has been answered there, and once it saves its own answer, the held ones are dropped.
- A browser has no lock on its storage. So if a player answers in one tab within a few milliseconds of being forgotten in another, their games may come back as a "Player N". If it's their waiting maze that's saved then, that "Player N" has no games.
- The limit of eight is checked as a player is added. If more are saved all the same, as when two tabs add one while the storage is full, they're all listed, so that nobody's games are hidden.
- An invisible character counts as a character. So a name can be just a zero-width space, and two names can look the same.
- The practice maze and the replays aren't timed, and in a small window you may have to scroll to them. In a window that's exactly square and up to 640 across, the practice maze stays in view as you scroll, and can cover the buttons.
- With forced colors, as in Windows's high contrast, the costs have no bands or dots, and all but the picked replay bar are blank.

## Where things are

The program is in site/src.

- rules/ has the mazes, the game, the players, the estimate and what each screen has on the field. It knows nothing about the browser. Start with maze.stet, game.stet and logbook.stet. The last has two parts, reading.stet and numbering.stet, for reading a save and numbering its games.
- app.stet is the page, and the claims about every handler are at its top. welcome.stet, playing.stet and report/ are the three screens, player_list.stet is the list of players, and questions.stet asks before any answers are dropped.
- stage.stet has the canvas, and picture/ draws the field on it. sound.stet and words.stet have the sounds and the shared wording.
- play.stet has what's on the field, and keeps that in step with what's saved. players.stet switches, adds, renames and forgets players.
- saves.stet is the tab's copy of what's saved, and shelf.stet is the browser's storage beneath it. The top of shelf.stet says when a held text is tried again, and held.stet has the tasks that try.
- A file of tests is named for the file that it tests, or for its subject, as tabs.tests, windows.tests and damaged_saves.tests are. What they share is in helpers/, along with two pinned saves.

The styles are in site/styles, where layout.css begins with a table of which window gets which layout. test/lost_canvas.py crashes Chromium's graphics under the built page.

Of Stet's own parts, the page uses the look, icons, dialog, tabs, toasts, shortcuts and data_table. It leaves out tooltips, since the caption under the replay bars already says what one would, and zoomable, since a maze has to be seen whole. The players are in a dialog, and not in a menu or a combobox, since each row has three buttons and there's a form below them. Their saves aren't in storage's slots, whose keys are fixed, or its records, which arrive only after the page has opened. There's no part for charts.
