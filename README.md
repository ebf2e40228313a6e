# A Proposal in Pieces

This is a picture-puzzle game for the browser. A shy hedgehog wants to propose to Robin, and can afford only a few letter tiles. Positions are free, and each says its own name, so a W in a G reads as WING. You can play his story in twelve messages, or make a puzzle of your own words and send it to a friend as a riddle.

## Start it and play

The page is written in Stet, and needs Node 22.15 or later. Run this in the project's folder, and open http://127.0.0.1:8080.

    stet run --watch

Then spell BE MINE with three tiles:

1. Choose **Own words**, type `Be mine`, and choose **Make a puzzle**. The card says "Spell 6 letters with 3 tiles."
2. In the tray at the bottom, click the bee, the M and the E.
3. Click **in**, which puts the M in the E.

Robin reads “BE MINE”, and answers "I rather think I already am." She lists BEE MINE too, since the bee has two names. The card says "Said with 3 tiles. That's a golden heart!"

You can also type letters, or drag one tile onto another. The numbered hearts open the story, **Hint** and then **Show me** help when you're stuck, and **Help** lists the keys and Robin's 1,200 or so built-in words.

## The words used here

- A **tile** bears a letter or a drawing. A **position** is in, on, over, under or beside, and joins two pieces into a group. A **piece** is a tile or a group.
- An **arrangement** is a line of pieces. It's written here as `bee (M in E)`.
- The **sheet** is the paper that you lay an arrangement on. Each message has a saved sheet of its own, and Own words has one more for when no message is typed.
- The **open message** is the one on the card. A message's **allowance** is the most tiles that its sheet may hold.
- A **spelling** is a run of letters that an arrangement makes, such as BEMINE or BEEMINE. A **reading** is a spelling that's split into words that Robin knows.
- A **solution** is an arrangement that's within the allowance and has the message as one of its readings.

## The rules

### What must always hold

1. A reading comes only from the tiles, the drawings' listed names and their positions.
2. Every valid reading is shown, and any of them can count.
3. Every message that's offered has a known arrangement that the sheet can hold, within its allowance.
4. No sheet breaks the **limits**. It never has more tiles than its allowance, nor more than 16 tiles, 256 spellings or 500 readings, nor a tile inside more than three others. A move, an Undo or a Redo that would break one is refused.
5. Only a solution wins a heart. It wins a golden heart exactly when nothing that the sheet can hold says the message with fewer tiles. In the story, a later try never takes either away.
6. Teaching a word, forgetting one and changing a message never lose a saved arrangement, or change anything in the story.
7. A riddle has the same readings and answers, in the same order, for whoever opens it as for its sender.

### Laying and reading tiles

- A drawing costs one tile, as a letter does. Only a tile has an inside, so what's put in a group goes into the group's first tile.
- Pieces that stand apart aren't a group, and are read from left to right. Robin puts in the spaces, in every way that makes known words.
- A on B and A over B can also be read as B UNDER A. Beside says BESIDE, goes both ways, and is drawn as two pieces on a bench.
- The limits are there so that every reading can be listed, and tiles don't shrink without end. A spelling counts twice if it can be reached in two ways, as that of a star beside a star can.
- Rule 3 is about the finished arrangement, so a message is offered even if it can't be laid from the left. When a move is refused for too many spellings or readings, the notice says that another order may work.

### Robin's answers

Robin goes by phrases, and not grammar. She says a happy yes to any reading that contains MARRY ME, BE MINE, or BE MY followed by WIFE, HUSBAND, GIRLFRIEND, BOYFRIEND or VALENTINE, unless it has a no, an insult, a hunter or an answer of its own. A taught word ending in N'T is a no, except in WON'T YOU, and other taught words are plain to her. I CAN'T LIVE WITHOUT YOU and I LOVE NOBODY BUT YOU delight her, but only as a whole reading. With a name added, she hears the no in them.

### Typing a message

Own words lets you lay out anything, or type a message to turn it into a puzzle.

- Its allowance is the fewest tiles that can say it with no tile inside more than three others. It's refused as too long if that's over 16.
- Two arrangements with that many tiles are tried. The message is refused as too tangled if each has over 256 spellings or 500 readings, even where some other arrangement would fit.
- Its punctuation is dropped, but for an apostrophe between letters. A sign that stands for a word, such as &, gets it refused.

### Teaching words

- Robin can be taught up to 50 words. In Own words they count just as built-in words do, in readings, limits, hints and hearts. The story uses none of them.
- A word has 2 to 20 letters, A to Z, in either case, and isn't one that she knows. It may have an apostrophe between letters, which is the straight ' or the curly ’. The opening quote ‘ isn't one. An apostrophe is shown but not spelled, so I'LL is a different word from ILL, and the same tiles say both.
- A typed message's unknown words are all shown, with an offer to teach them and make the puzzle in one step. If the message would still be refused, the notice says why, and nothing is taught. **Taught words** lets you add and forget one word at a time, and refuses any punctuation but the apostrophe.
- A word is refused if it would take a saved Own words sheet, or the tiles moved while changing a message, past 500 readings, or get the open message refused. The notice says which.
- A word of the open message can't be forgotten. Forgetting another keeps every sheet, for when its message is typed and taught again. Such a sheet is judged by the words that Robin knows now, so teaching the word again can be refused until one that was taught meanwhile is forgotten.
- Only the open message is protected, so a new word can make another too tangled. Its sheet is kept, but is out of reach until that word is forgotten.
- Teaching and forgetting keep Undo and Redo. A step that would now have too many readings is refused with a notice, and works again once the word is forgotten.

### Changing a message

In Own words, **Change message** shows the form, filled in with the open message. What's typed is treated as a new message is.

- **While the form is open,** the old message is still the open one. It stays on the card, its allowance holds, and teaching protects it. Moves belong to the change, so the old message's sheet keeps what it had, for when it's typed again.
- **When the change is made,** the puzzle opens with the tiles that are on show, in the same order and groups, and Undo starts afresh. If the new message already has tiles of its own, those open instead, and a notice says so.
- **A change is refused** if it would bring more tiles than the new message allows. The notice gives both numbers, and points to New message. Any refusal says why, leaves the form open, and changes and teaches nothing.
- **Cancel,** Escape or making the same message again goes back to the old message, with the sheet and the Undo that it had, and teaches nothing. A reload, or going to the story, also drops the change.
- **Other tabs** don't see a change's moves until it's made. A move there is a move on the old sheet, which the change follows only if its own tiles are as they were. Opening another message there drops the change. If a word that's taught there gives the moved tiles too many readings, the old sheet is shown with a notice, and Undo brings them back once the word is forgotten.

### Riddles and their links

**Share** makes a link that shows your arrangement to a friend as a riddle.

- With no message typed, the sender chooses which reading is said first.
- The link carries the taught words that are in at least one reading, and no others. None is shown until the friend asks Robin, and opening a link teaches nothing.
- A link is called damaged if its words or its tiles break the rules or the limits, or if it carries a word that's in none of its readings. Its code begins with its size, so it's also damaged if the code is cut short anywhere. One that has lost `riddle` from its address too just opens the game.
- An older link, which has no size, still opens. If it's cut short, it's called damaged unless what's left is a whole link that Share could have made. That's so when the cut leaves none of the message, or leaves another reading, as BE of BEE.
- The first links carried their puzzle even if the tiles didn't say it. So with no taught words, a cut older link also opens if what's left is a message that allows that many tiles, as SO does for `(S on ear)`. A cut link that opens has the right tiles and readings, but may say another first.
- Only Close, Escape or Play the game puts a received riddle away. The browser's Back then brings it back, unread, and Back once more leaves as usual. The other dialogs close on a tap outside too, and the notice of a damaged link is one of those.

### Saving, and several tabs

Progress and the taught words are saved in the browser, and are the same in every tab. Tabs can be on different messages of the story, but Own words has the same open message in all of them. Two tabs on the same message share its sheet, and a move in one clears the other's Undo.

### The screen and the keys

- An arrangement isn't refused for having small tiles. **Look closer,** on the sheet and in a received riddle, shows every tile at least 24 pixels wide, in its place among the others, in a picture that you can move and zoom. Looking never changes the arrangement, its Undo and Redo, or anything that's saved, and gives away no reading.
- Wherever an arrangement wraps, each row starts at the left, and an arrow leads from the end of one row to the start of the next. No position is drawn like that.
- When some readings are out of sight, the bubble says so with a button that shows them all. The list takes only the room that's left, so it doesn't move the sheet. A first reading and answer that fill the bubble by themselves still can.
- At 390 by 800, the message stays in sight with the sheet and the tray, though a sheet that's too tall for that has to be scrolled. At 320 wide, the Own words form stays on its card.
- A tap or a click on a tile, a position or another tool leaves them all within 5 pixels of where they were. The page scrolls as the sheet grows or shrinks, and at its top, the scene keeps its height instead. So Robin, and the top of a tall sheet, can go out of sight. The message stays at the top of the window, unless the tools have been scrolled up so far that there's no room above them. Typing and dragging don't hold the tray.
- Space presses a button only if Tab has been used since the page opened, and since the last click, tap or typed letter, even one in a dialog or on the form's buttons. So the spaces in a message never lay a tile or press a button. Enter, text fields and the choice in Share need no Tab.

## What's proved

`stet prove` proves these for every input. The claims are in site/src/rules, and are about the rules alone. They don't rule out a panic. They take the built-in words and the drawings' names as given, and hold for any taught words.

- **Robin has every reading, once each, and nothing else** (spelling.stet, reading.stet, hearing.stet, speech.stet). If the message is one of them, it comes first. Each comes with the answer to its own words, but what that answer says is only tested. A over B reads just as B under A does.
- **No sheet breaks a limit,** even one from a link or from saved data, and an arrangement that's within them all is never refused (board.stet).
- **A refused move changes nothing,** and moving, grouping and ungrouping don't change the number of tiles (board.stet, moves.stet). Which moves make sense, and where a piece lands, are only tested.
- **Every puzzle has a known arrangement that says its message within the limits** (puzzle.stet). This is checked each time a puzzle is made, and one that fails the check isn't offered.
- **Nothing that the sheet can hold says a message with fewer tiles than the known arrangement** (puzzle.stet, solver.stet, runs.stet). A message is called too long only if no sheet can say it. Which messages are called too tangled is only tested.
- **A heart is won exactly by a solution, and a golden heart exactly by one that nothing the sheet can hold beats** (puzzle.stet, prize.stet, progress/hearts.stet). A saved heart has to be a solution too, whatever text was saved.
- **In the story, a later try never makes a message's best solution worse** (progress.stet, progress/hearts.stet). After a solution, the best has no more tiles than that one. Playing another message, teaching, forgetting and changing a message all leave it alone.
- **There are never more than 50 taught words, and each is a word as "Teaching words" defines it,** even those from a link or from saved data (vocabulary.stet).
- **Teaching or forgetting leaves every sheet's arrangement saved, and within the limits** (progress/teaching.stet). If it's refused, nothing changes. The Taught words list adds or removes just the word that it's given, and doesn't take a change's moved tiles past 500 readings. The story uses no taught word. Which words a typed message teaches, when a word is refused, and that the open message is still offered afterward are only tested.
- **Changing a message loses no saved arrangement** (progress/changing.stet). The new message keeps its own tiles, or gets the change's if it has none, and every other sheet keeps what it has. A refused change changes and teaches nothing, and making the same message again changes no sheet. When a change is refused is only tested, and so is that a move made with the form open saves nothing.
- **A riddle is made with just the readings that its sender has, and no words that its tiles don't say** (riddle.stet). It keeps the sender's message if they do say it.
- **A link that Share makes never opens if its code is cut short** (riddle.stet, link.stet). That the whole link brings the friend the same riddle, with its readings in the same order, is only tested. So is which cuts of an older link are told.
- **An arrangement that's saved as text reads back the same** (notation.stet).

## What's only tested

`stet test` runs the tests, and needs Chromium. Stet's pages are experimental, and this one has been tried in no other browser, nor with a phone's own Back button.

- The built-in words are those in words.txt, and each drawing is read by the names that the tray lists under it.
- A puzzle can be made, and its known arrangement laid move by move, for the story, every single word and random phrases. Whatever a sheet can say is offered as a message, unless it's too tangled.
- A move puts the right piece in the right place. Every way to place a piece in a line of up to six is compared with a plain model.
- The page hands the rules the right sheet, allowance and words. The sheet on show, or the one that's put aside during a change, is the one that's saved. These are checked after every event in the page tests (bench.stet, change.stet).
- Undo and Redo go by the words that Robin knows now, and a tab that has missed another's lesson can't spoil a sheet. One gap is known. A tab that moves before it has heard of another's move on the same sheet shows the other's tiles, but saves its own over them.
- A change of message ends as the rules say. Random runs of changes are compared with a plain model, and random moves with the form open are followed by each way of ending the change.
- Tests alone cover how typed text becomes words, the notices, Robin's answers, the hints, the keepsake's totals, and saving in the browser, including from two tabs.
- They also cover all that's on the screen, with the buttons, the keys and dragging, in windows from 320 to 1280 wide. One test scrolls through 500 readings, one plays the whole story, and one follows the example above.

## The code

It's all in site/src, with the tests beside the code. `stet release` writes the finished site to site/dist.

- The page is app.stet, its parts are in views/, and its SVG is in art/.
- game.stet has the open message, and does the saving. bench.stet has the arrangement on show, with its Undo. change.stet follows a change of message from start to end.
- hand.stet has a drag, keys.stet has the keyboard and what Escape does, and steady.stet holds the tray in place.
- The tests share their helpers through playing.tests and rules/helpers.tests.

The rules are plain types and functions in rules/.

| Subject | Files |
|-|-|
| Arrangements and moves | tiles, pieces, notation, moves, aim, board |
| Reading and answering | spelling, vocabulary, words.txt, reading, hearing, answers, speech |
| Puzzles | parts, solver, puzzle, prize, story |
| What's saved | progress and its parts in progress/, sheet_names, album |
| Links | riddle, link, old_links |
| For the prover alone | runs, proofs/ |

The page uses Stet's look, icons, dialog, shortcuts, undo, zoomable and the drag helper from extra/sortable. It leaves these parts:

- Sortable's own list only changes an order, and a drop here can group two pieces.
- The tiles' drawings aren't icons, but are drawn by hand so that the bee, the ewe and the rest make one set.
- Tabs would open a scene on every arrow key, and those keys select pieces here.
- The combobox's MultiSelect would teach a half-typed word when its field is left, and Backspace would change the last one. The first reading in Share is a plain select, since it's only text.
- Toasts and tooltips aren't needed, because each notice is shown beside what it's about, and every tool has a visible label.
