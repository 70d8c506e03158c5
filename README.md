# One Look at the Maze

A corn maze springs up, stands for a moment and vanishes under mist. Which of its four gates reaches the scarecrow? Click a gate or press its arrow key, and water floods in to settle it. Space, or a click on the field, brings the next maze.

The looks get shorter while you're right and longer while you're wrong, until you get about three in four. After 32 mazes, a report says how fast your eye travels, and how much looking time each pace, bend and fork costs it. A *pace* is one square of the maze. You can look back at any of your last ten games, replay its mazes, and count them all together. Up to eight players each have their own games. They're saved in your browser, and nothing is sent anywhere.

    stet run --watch      # serves it at http://127.0.0.1:8080
    stet prove            # proves the claims
    stet test --scripts   # runs the tests, which need Chromium, and a script that needs Python

It's written in Stet, whose pages are experimental. It has been tried only in Chromium.

## Small windows

- The smallest window is 320 by 320. In any that's at least that, each maze of a game starts with the whole field and its four gates in view, and stays so through its verdict unless you scroll. Nothing in a game runs off the side, and the warning about a failed save keeps off the field.
- In a window that's too low for a whole game's panel, and has no room for it at the side, the field comes first and you scroll to the rest. The field is at least 200 across. A game shows up to four lines of a name.
- The practice maze and the replays aren't timed, and in a small window you may have to scroll to them.

One thing must always hold: the page never hides part of a game's maze while it stands.

## A maze that waits

- A maze that's left unanswered, by Home, a reload or closing the tab, waits for as long as it takes, and can be left again. Leaving asks nothing and scores nothing.
- "Go on from maze N" brings back the same maze, gates and look. If it was left under the mist, it comes back under the mist. If it was left before it stood, the corn starts again, and it gets its one look.
- That goes for maze 1 too. The first screen then has "Go on from maze 1" and "Start over", which asks nothing.
- A maze that's left during its look doesn't wait, and a new one takes its place, as after any interrupted look. A maze stands just once, for all of its look, and an answer is scored by that time.
- The maze on the first screen is never the one that waits, and it says that it's just for practice.
- Each player has one waiting maze at most, and switching keeps it. Picking a gate drops it, even if you leave while the water runs. So does starting a new game, or forgetting its player.
- A player's tabs share that maze. Any of them can have its mist, but only one gets its look. A tab with an unanswered round shows the first screen once another has shown, answered or replaced that maze.
- If the waiting maze can't be read or grown again, a new one takes its place. That costs no answer and brings no notice. Earlier versions' saves have no maze waiting.

Two things must always hold:

- A maze that comes back is the very one that was left, and its answer is scored and replayed just as if the player had stayed.
- A waiting maze is only ever its own player's.

## Players

- Every screen says who's playing. On the first, "Players" lets you switch, add, rename or forget one. A first visit has "Player 1", who also gets the games that were saved before there were players.
- There are eight at most, in the order that they were added. Adding one switches to them, and switching asks nothing and drops nothing.
- A name has 1 to 20 characters once its ends are trimmed, and differs from the others' even ignoring case. A letter with its accents, or an emoji, is one character. A refusal says why, and changes nothing.
- Each player has their own last ten games, unfinished game and notice. Sound is one setting for the browser.
- Each tab keeps its player, and other players' moves never interrupt it. Opening or reloading the page brings up the player who was last switched to or added in any tab, or the first if that one has been forgotten.
- Forgetting a player, which "Forget my games" does too, asks first and names them. Each of their tabs then shows the first screen, with the first remaining player, or a new Player 1 if there's none.
- A question about a player, "Start a new game?" or "Forget Ann?", closes by itself once that player is forgotten, as if it had been cancelled. A box for their new name stays, and refuses the name.

Three things must always hold:

- Nothing that one player does, or forgetting them, changes another's games, figures or looks. An answer goes only to the player whose maze it was, in any tab.
- Every sound game that an earlier version saved is kept, with its figures and replays.
- The figures and replays that are shown for a game are that very game's.

## Looking back, and looks that carry on

- Each player's finished games are numbered from 1, and keep their numbers when others drop out, by age or by damage. Games that were saved without numbers go by their places in the save.
- With two or more, the report lists them, newest first, with their scores and speeds, and charts the speeds, oldest first. Picking one shows its own figures and replays. The report always opens on the latest.
- If your latest finished game earned a speed, each look is worked out from that game's answers together with this game's so far. Otherwise the looks start afresh. Older games never count, and a game's own report counts only its own 32 answers. A game that was left out as damaged isn't anyone's latest.

## Saved games

- No two players share a key in the browser's storage. A player's games are under `player.ID`, or `logbook` for the player of an earlier version's save, and their name and waiting maze are under that key with `.name` and `.maze`.
- Each saved game, finished or not, stands or falls whole. It's damaged if any part of it can't be read, or breaks a rule that a saved game has to keep, such as having 32 answers if it's filed as finished. A maze that can't be replayed isn't damage.
- A game is damaged if any answer has counts of paces, bends or forks that its kind of maze never has. Early answers with no counts are sound.
- No number in a save stops the page from opening, or a game from being finished. A game's number that's over a billion counts as missing, so the game is kept, and follows on from the highest before it, or is Game 1. The same goes for the saved number of the last game that was filed. A number that's below 0 or over 2^56 can't be read, and is damage.
- A damaged game is left out, and nothing in it is repaired or guessed. The others open in their order. If a damaged save somehow has more than ten sound finished games, the latest ten are kept.
- Whenever something is left out, the first screen says so to the player who lost it. The notice stays, through reloads and further games, until they press OK or are forgotten. It comes back only for new damage.
- A player whose name can't be read keeps their sound games, as "Player N" with the lowest free N. That brings no notice.
- Opening the page saves nothing. Before a save replaces damaged games, their text is set aside in the browser's storage, under its key with `.unread`, then `.unread.2` and so on. If there's no room for it, that player's games aren't saved. The page never opens those copies.
- What there's no room for is held in the tab, which says so, and you can still play and switch. It's tried again at once when a player is forgotten in any tab, with the tab's next save, and as the tab is hidden, shown, reloaded or closed. It gives way if another tab has saved over it, or its player has been forgotten. The warning goes when nothing is held. What still doesn't fit, such as a waiting maze, doesn't outlast a reload.
- Forgetting a player removes their name, their waiting maze, their save and every copy of it that was ever set aside, even if the storage is full. It leaves the other players and the sound setting alone.

Two things must always hold:

- Once you've made room, an answer that was held for lack of it outlasts a reload.
- No report counts a route that its kind of maze couldn't have had.

These are the limits:

- If a player's save can't be split into games, as when its text is cut short or isn't JSON, all of theirs are left out, and their numbers start again from 1.
- Damage that leaves a game within the rules, such as a look of 700 ms that becomes 800 or a Game 2 that becomes Game 7, can't be seen. A field with an unknown name is skipped, since a later version may have added it, unless it's a game that stands beside the others. So an answer whose counts or checksum have lost their name is read as an early version's.
- An earlier version of the page sees only the games under `logbook`, and drops their numbers if it saves. If it saves after that player has been forgotten, its games come up as a "Player N".
- A browser has no lock on its storage. So if a player answers in one tab within a few milliseconds of being forgotten in another, their games may come back as a "Player N". If it's their waiting maze that's saved then, that "Player N" has no games.
- The limit of eight is checked as a player is added. If more are saved all the same, as when two tabs add one while the storage is full, they're all listed, so that nobody's games are hidden.

## The rules that it keeps

**Checked for every maze.** The *grower* proposes a maze, from a random number that's called its *seed*. The page floods it from all four gates, and refuses it unless these rules hold. It's proved that a maze can't exist without keeping them, and that the flood reaches just the squares that someone could walk to, by the shortest way.

- Exactly one gate connects to the scarecrow.
- Every wrong gate leads at least 16 paces before it ends. The field is 15 across.
- The route is the shortest way from its gate, and has just the paces (18 or 28), bends (6 to 7, or 11 to 12) and forks (0 or 4) that its round asked for. The counting is proved too: a bend is a change of heading, and a fork is a gap in the corn that leads off the route.
- No two gates are equally near the scarecrow, and the right one has the *rank* that its round asked for: nearest, second, third or farthest. It's proved that all four ranks follow the distance, as the crow flies, from just outside each gate.

A route starts in one of eight ways: it leaves the scarecrow north, east, south or west, and after one pace it bends left or right. Its start and its gate are drawn by lot before the maze is grown. Half of these pairs take one more bend than the others, which is why each kind of maze has two counts of bends. The grower checks that each maze has just the start, the gate and the bends of its lot.

That the grower always finds such a maze is only tested. The tests ask it for every kind of maze with every rank, start and gate.

**Proved of the rules.**

- In a finished game, the nearest gate is right 8 times, and so is each of the others. Only finished games get into the report.
- Length, bends and forks vary separately. A finished game has each of their eight combinations once with each rank of gate.
- If the lots are drawn fairly, every gate is equally likely after each start, and half of the routes of each kind have the extra bend. That they're drawn fairly is only tested.
- An answer is scored as right just when the water from its gate reaches the scarecrow.
- A round takes one answer, and only under the mist. Its maze stands once, for just its look. A gap between frames of over half a second interrupts the look, and then it can't be answered. That the page gives the round the real time is only tested.
- A round that's saved before or after its look comes back at that stage, with the very same maze and look, and each gate gives the answer that it would have. One that's saved during its look, or after an interrupted one, never comes back. That the page saves it at each stage, so that leaving gives no second look, is only tested.
- A waiting maze comes back only for the kind of maze and rank of gate that are due. That it never comes back in another game, or after it's answered, is only tested.
- An answer keeps its round's look, and its route's paces, bends and forks. Its replay is the very maze that was played.
- Every answer in a game, however it was read or played, has counts that its kind of maze can have, or else an early version's. They're checked each time that a game is read or an answer is recorded. That a report shows just its games' counts is only tested.
- Replays and waiting mazes are grown again from their seeds, so they last only while the grower stays as it is. Each is checked against a 32-bit checksum of the maze every time, and a replay is refused only if that differs.
- An answer is added just when it's for the round that's due, and the earlier ones are kept. A finished game never changes, and play drops one only when an eleventh pushes out the oldest.
- A newly finished game gets a higher number than any that's kept. Reading a save keeps each game's answers, and its number if that's a billion at most, and gives a number to any other game. Which number that is, that a lost game's isn't given again, and that no number stops the page or a game, are only tested.
- Of the games that a damaged save is split into, just the sound ones are kept, with their answers and in order, up to ten finished ones. What's kept always has the notice, and no move in a game takes that down. Splitting the text into games is only tested, and so is that the page uses what's kept and shows the notice.
- The report's score, best run and quickest find are worked out rightly from the answers. A run never carries on from one game into the next.
- A new maze's look is worked out from this game's answers so far. If the latest finished game earned a speed, its answers count too, and no other game's ever do. That the page passes the right player's games is only tested.
- No two players' names are alike, by Unicode's rules for case. Adding or renaming is refused just when the name breaks a rule, or the player would be a ninth or has gone. A refusal leaves the list as it was, and otherwise only that player changes. Reading the list keeps every player, in order. Which names they get then is only tested.
- No two players share a key in the browser's storage.

**Proved of the page,** whatever its handlers do. These rely on Stet's model of a page, which is experimental.

- Only opening a gate under the mist, in a game, records an answer, and it's the answer that the round gave. It's sent to be saved only for the player who was dealt the maze. That the page deals to the player whose name shows is only tested.
- The maze beside the report is the replay of the picked answer in the picked game, or else it's marked as missing. That the page draws it, with that answer's caption and that game's figures, is only tested.
- The page forgets a player only after a yes in a dialog that was opened for that player. Of the answers that a tab knows of, a new game drops only the very ones that the player agreed to lose. The dialogs' words are only tested, as is that they close when their player is forgotten, and a damaged game is left out without asking.
- Forgetting asks the browser to remove every key of that player's, and its removals touch no other player's key, nor the sound setting. That neither their name nor an answer is then left in the browser is only tested.
- Each new maze is dealt with a seed that has just been drawn at random. A waiting maze is sent to be saved, and asked for again, only under its own player's key.
- The page's code sends nothing anywhere.

**Saving itself is only tested.** The proofs stop where the page asks for something to be saved or read. They don't say that it then goes to or comes from that key, that the games which a tab holds are its own player's, or that a tab takes in another's answers before it saves. So it's tested, and not proved, that one player's play never changes another's games, and that a tab never drops, without asking, answers that another has saved.

No claim says what's drawn, or how the browser's clock and storage behave. Nor does one say that the estimate is right, or the length of look that it chooses. The proofs take it as given where a gate stands and what counts as a gap in the corn (`Layout.entrance` and `Field.joins`), and say nothing of a call that panics or never ends.

**Only tested.**

- All that's drawn and written. The page's tests read mazes back from the canvas's pixels, solve them, and compare that with the water, the verdict and the figures. One plays a whole game by picking the gate that's nearest on the screen, and scores 8.
- In mazes that were really grown, the way that a route starts is no help in picking the gate, even together with where the gates stand. A look's length doesn't depend on the extra bend, since that would be a hint. The figures for the other hints, below, are tested too.
- Each wrong gate has a trail with the same paces, bends and forks as the route. The route is the only way to the scarecrow, and each dead end off it is at least three paces long.
- Nothing of the maze shows before or after the look. Leaving the tab, however briefly, interrupts the look, and then a new maze takes its place and nothing is scored. Going home or reloading during the look does the same.
- That the field is in view and uncovered, in about 250 drawn windows and with long names.
- If the browser loses the canvas, as when its graphics are reset, that interrupts the look too, and the picture comes back.
- Saving, including two tabs on one game, and a tab that has missed another's save. After every event in the page's tests, the round on the field is the one that the saved game is at, and was dealt to the tab's player, and the report's game is one of theirs. An unanswered round is also just the one that's waiting.
- Several players, in two tabs, with the storage full, and in a tab that slept while its player was forgotten. Drawn moves in two tabs are compared with a plain model.
- That what's held is saved once there's room, and that nothing of a forgotten player's is.
- Going on with a waiting maze after Home, a reload, a closed tab or a switch, in two tabs, with the storage full, and when its text is damaged.
- The list of games and its chart, and that a picked game is shown just as when it was the latest.
- Damaged saves, with twelve kinds of damage in any of the games, whether the page was open or not. That includes setting the text aside, full storage, and that OK in one tab doesn't end a round in another.
- A seed grows the maze that it always has, with the same checksum. The tests pin 1,025 mazes, and replay a whole game that the page once saved.
- The checksum tells one maze from another. If a maze can't be grown again, the page says so in place of the field.
- Answers from early versions, which saved no counts or checksum, keep their scores and figures, and an unfinished game can be finished. Their routes had 16 or 28 paces and 5 or 11 bends, and can't be replayed.
- The estimate. With made-up players, it tells an eye that's slowed by bends from one that's slowed by forks, and about four of its ranges in five hold the truth, for eyes like those that it tries.

The sounds are run by the tests, but nobody has listened to them.

## How far to trust the report

The model says that an eye needs a fixed time to get its bearings, and then some more for each pace, bend and fork. The page weighs about 25,000 such eyes by how well each explains your answers. The speed in the headline is the paces of the average route that you played, divided by the time that you need for it, so it includes the bends and forks.

Only a route's start is sure to tell you nothing. Following it further does give hints, since it has to get to its gate in the paces that it has left. A test has a guesser learn from 2,000 mazes of each kind, by the route so far and where the gates stand. After the first bend it's right 28% of the time at most, which is luck. After the second, it's right 30% to 37% of the time on long routes, and 43% to 50% on short ones. After the third, that's 40% to 50%, and 55% to 68%. The first five paces in from the gates give a smaller hint, of up to 36%. A cleverer guesser may do better. Someone who guesses from part of a route will be reported as faster than they are. That may be so of games from early versions too, where the start did give the gate away. Those games count among the last ten like any others.

Guessing scores 8 of 32, and 13 earns a speed. These are known limits on what a score means. Their figures come from made-up players, and no test repeats them.

- The balance is exact, so the later rounds can be foretold. Without following any path, picking the rank that has been right least often scores 12. Doing that within each kind of maze scores 16, and nearly always earns a speed. Someone who counts ranks fools only themselves.
- Part of a route can earn a speed, which is then given over the whole route. Guessing well after the second bend scores 13, and after the third 17. That hint has to be earned by following the path.
- An interrupted look scores nothing, so someone who leaves before the mist comes needn't take a miss. The new maze has the same rank of gate.
- A gap between frames of up to half a second is let pass. At worst, a maze stays on the screen for 0.8 s and is scored as a look of 0.3 s. A stall of 0.4 s in one look of ten moved the mean speed by 2% to 4%, far less than luck does.

Thirty-two answers are few. After one game the ranges are wide, and the best guesses still lean toward where the model starts, which makes a quick eye seem slower than it is. It assumes that no cost is below zero, and that you don't improve as you play, and it hasn't been checked against real people. A score that's no better than guessing gets no estimate. A look includes the eighth of a second in which the corn springs up, and the tenth in which the mist falls.

The model tries costs of up to 140 ms for a pace, 280 for a bend and 560 for a fork, and up to a second for getting your bearings. When ranges reach their limits, one note in the report names those costs and their limits, and says that they may be more. Time that's beyond one limit gets put down to the other costs, so those then come out too high.

## Where things are

- site/src/rules has the mazes, the game, the players, the estimate and what each screen has on the field. It knows nothing about the browser. Start with maze.stet and game.stet.
- site/src/picture draws the field, and site/src/report has the report's views.
- site/src/play.stet has the page's state, saves.stet has the players, their logbooks and their waiting mazes, and shelf.stet keeps those in the browser. The other files beside them have the page's screens and sounds. The claims about every handler are at the top of app.stet.

Of Stet's own parts, it uses the look, icons, dialog, tabs, toasts, shortcuts and data_table. It leaves out tooltips, since the caption under the replay bars already says what one would, and zoomable, since a maze has to be seen whole. The players are in a dialog, and not in a menu or a combobox, since each row has three buttons and there's a form below them. Their saves aren't in storage's slots, whose keys are fixed, or its records, which arrive only after the page has opened. There's no part for charts.
