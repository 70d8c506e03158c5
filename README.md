# One Look at the Maze

A corn maze springs up, stands for a moment and vanishes under mist. Which of its four gates reaches the scarecrow? Click a gate or press its arrow key, and water floods in to settle it. Space, or a click on the field, brings the next maze.

The looks get shorter while you're right and longer while you're wrong, until you get about three in four. After 32 mazes, a report says how fast your eye travels, and how much looking time each pace, bend and fork costs it. A *pace* is one square of the maze. You can replay any maze of the game, and count your last ten games together. They're saved in your browser, and nothing is sent anywhere.

    stet run --watch    # serves it at http://127.0.0.1:8080
    stet prove          # proves the claims
    stet test           # runs the tests, which need Chromium

It's written in Stet, whose pages are experimental. It has been tried only in Chromium.

## The rules that it keeps

**Checked for every maze.** The grower only proposes a field. `confirm` floods it from all four gates, and refuses it unless these rules hold. It's proved that a maze can't exist without keeping them, and that the flood reaches just the squares that someone could walk to, by the shortest way.

- Exactly one gate connects to the scarecrow.
- Every wrong gate leads at least 16 paces before it ends. The field is 15 across.
- The route has just the paces (18 or 28), bends (6 to 7, or 11 to 12) and forks (0 or 4) that its round asked for. Counting them is only tested.
- No two gates are equally near the scarecrow, and the right one is the nearest, second, third or farthest, as its round asked. Measuring that distance, as the crow flies, is only tested.

A route starts in one of eight ways: it leaves the scarecrow north, east, south or west, and after one pace it bends left or right. Its start and its gate are drawn by lot before the maze is grown, and the grower checks that each maze has just those. Half of these pairs take one more bend than the others, which is why each kind of maze has two counts of bends.

That the grower always finds such a maze is only tested.

**Proved.**

- In a finished game, the nearest gate is right 8 times, and so is each of the others. Only finished games are filed for the report.
- Length, bends and forks vary separately. A finished game has each of their eight combinations once with each rank of gate. That the extra bend is as common in each is only tested.
- An answer is scored as right just when the water from its gate reaches the scarecrow.
- An answer is saved with the counts of its maze's route, and a 32-bit checksum of the maze. A replay grows the maze again, and is checked against that every time.
- A round takes one answer, and only under the mist. By the round's own clock, its maze stands for just its look, unless that's interrupted, and doesn't stand again.

**Only tested.**

- All that's drawn and written. The page's tests read mazes back from the canvas's pixels, solve them, and compare that with the water, the verdict and the figures. One plays a whole game by picking the gate that's nearest on the screen, and scores 8.
- The way that a route starts is no help in picking the gate. After each start, every gate is about equally likely, in every kind of maze. A look's length doesn't depend on the extra bend, since that would be a hint.
- Each wrong gate has a trail with the same paces, bends and forks as the route. The route is the only way to the scarecrow, and each dead end off it is at least three paces long.
- Nothing of the maze shows before or after the look. If the look is interrupted for over half a second, as by leaving the tab, a new maze takes its place and nothing is scored. Going home or reloading before you answer does the same.
- Saving, including two tabs on one game.
- The checksum tells one maze from another. If a maze can't be grown again, the page says so in place of the field.
- Answers from early versions, which saved no counts or checksum, keep their scores and figures, and an unfinished game can be finished. Their routes had 16 or 28 paces and 5 or 11 bends, and can't be replayed.
- The estimate. With made-up players, it tells an eye that's slowed by bends from one that's slowed by forks, and about four of its ranges in five hold the truth.

The sounds are run by the tests, but nobody has listened to them.

## How far to trust the report

The model says that an eye needs a fixed time to get its bearings, and then some more for each pace, bend and fork. The page weighs about 25,000 such eyes by how well each explains your answers. The speed in the headline is the paces of the average route that you played, divided by the time that you need for it, so it includes the bends and forks.

Only a route's start is sure to tell you nothing. Following it further does give hints, since it has to get to its gate in the paces that it has left. A test has a guesser learn from 2,000 mazes of each kind, by the route so far and where the gates stand. After the first bend it's right 28% of the time at most, which is luck. After the second, it's right 30% to 37% of the time on long routes, and 43% to 50% on short ones. After the third, that's 40% to 50%, and 55% to 68%. The first five paces in from the gates give a smaller hint, of up to 36%. A cleverer guesser may do better. Someone who guesses from part of a route will be reported as faster than they are. That may be so of games from early versions too, where the start did give the gate away.

Thirty-two answers are few. After one game the ranges are wide, and the best guesses still lean toward where the model starts. It assumes that no cost is below zero, and that you don't improve as you play, and it hasn't been checked against real people. A score that's no better than guessing gets no estimate. A look includes the eighth of a second in which the corn springs up, and the tenth in which the mist falls.

## Where things are

- site/src/rules has the mazes, the game and the estimate. It knows nothing about the page. Start with maze.stet and game.stet.
- site/src/picture draws the field, and site/src/report has the report's views.
- site/src/play.stet has the page's state, and the other files beside it have its screens and sounds.

Of Stet's own parts, it uses the look, icons, dialog, tabs, shortcuts and data_table. It leaves out tooltips, since the caption under the replay bars already says what one would, and zoomable, since a maze has to be seen whole.
