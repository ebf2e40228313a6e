# A Proposal in Pieces

A picture-puzzle game. A shy hedgehog wants to propose to Robin, and can afford only a few letter tiles. Positions are free, and each says its own name, so a W in a G reads as WING.

- **Play the story,** which has twelve messages. Click, type or drag tiles onto the sheet. Group them by dropping one on another, or with the buttons for in, on, over, under and beside. Robin reads whatever is there, and answers it. Matching the thriftiest known arrangement wins a golden heart.
- **Own words** lets you lay out anything, or type a message to turn it into a puzzle. Robin offers to learn the words that she doesn't know, such as a name, and **Taught words** lets you add and forget them. **Change message** edits the open message, and carries on with the same tiles.
- **Look closer** enlarges the arrangement, in a picture that you can move and zoom.
- **Share** makes a link that shows your arrangement to a friend as a riddle.
- **Help** has the rules, the keys, how to teach Robin, and her built-in vocabulary of about 1,200 words.

Progress is saved in the browser. Tabs can be on different messages of the story, but Own words has the same open message in every tab. Two tabs on the same message share its sheet, and a move in one clears the other's Undo. The page is written in Stet, whose pages are experimental, and it has been tried only in Chromium.

    stet run --watch    # serves it at http://127.0.0.1:8080
    stet test           # needs Node 22.15 or later, and Chromium
    stet prove
    stet release        # writes the site to site/dist

## The rules

1. A reading comes only from the tiles, the drawings' listed names and their positions.
2. Every valid reading is shown, and any of them can count.
3. Every message that's offered has a known arrangement that the sheet can hold, within its allowance. That's about the finished arrangement, so a message is offered even if it can't be laid from the left. When a move is refused for too many spellings or readings, the notice says that another order may work.
4. The sheet never holds more tiles than the allowance, or breaks the other limits below.
5. Only a solution wins a heart. It wins a golden heart exactly when nothing that the sheet can hold says the message with fewer tiles. In the story, a later try never takes either away.
6. A typed message's allowance is the fewest tiles that can say it with no tile inside more than three others. It's refused if that's over 16. Two arrangements with that many tiles are tried, and it's also refused if each has over 256 spellings or 500 readings, even where some other arrangement would fit.
7. An arrangement isn't refused for having small tiles. Look closer, on the sheet and in a received riddle, shows every tile at least 24 pixels wide, in its place among the others. Looking never changes the arrangement, its Undo and Redo, or anything that's saved, and gives away no reading.
8. Wherever an arrangement wraps, each row starts at the left, and an arrow leads from the end of one row to the start of the next. No position is drawn like that.
9. When some readings are out of sight, the bubble says so with a button that shows them all. The list takes only the room that's left, so it doesn't move the sheet. A first reading and answer that fill the bubble by themselves still can.
10. Robin can be taught up to 50 words, which are saved, and are the same in every tab. A word has 2 to 20 letters, A to Z, in either case, and isn't one that she knows. An apostrophe between letters, straight or curly, is shown but not spelled, so I'LL is a different word from ILL, and the same tiles say both.
11. A typed message's unknown words are all shown, with an offer to teach them and make the puzzle in one step. If it would still be refused, the notice says why, and nothing is taught.
12. In Own words, a taught word counts just as a built-in one does, in readings, limits, hints and hearts. The story uses only built-in words.
13. Teaching or forgetting never loses an arrangement, lets a sheet break a limit, or changes anything in the story. Teaching is refused if it would take any saved Own words sheet past 500 readings, or get the open message refused, and the notice says which. A word of the open message can't be forgotten. Forgetting another keeps every sheet, for when its message is typed and taught again. Undo and Redo never bring back an arrangement that now breaks a limit.
14. A riddle has the same readings and answers, in the same order, for whoever opens it as for its sender. Its link carries the taught words that are in at least one reading, and no others. None is shown until the friend asks Robin, and opening a link teaches nothing. A link whose words break the rules or limits is treated as damaged, and so is one whose code is cut short anywhere. With no message typed, the sender chooses which reading is said first.
15. Robin goes by phrases, and not grammar. She says a happy yes to any reading that contains MARRY ME, BE MINE, or BE MY followed by WIFE, HUSBAND, GIRLFRIEND, BOYFRIEND or VALENTINE, unless it has a no, an insult, a hunter or an answer of its own. A taught word ending in N'T is a no, except in WON'T YOU, and other taught words are plain to her. I CAN'T LIVE WITHOUT YOU and I LOVE NOBODY BUT YOU delight her.
16. At 390 by 800, the message stays in sight with the sheet and the tray. At 320 wide, the Own words form stays on its card.
17. In Own words, Change message shows the form, filled in with the open message. What's typed is treated as a new message is. The puzzle opens with the tiles that were on the sheet, in the same order and groups, and Undo starts afresh. If the new message already has tiles on a sheet of its own, that sheet opens instead, and a notice says so.
18. Changing a message never loses an arrangement, the old message's or the new one's. Moves that are made while the form is open belong to the change, and go to the new message unless it has tiles of its own. The old message keeps what it had when Change message was chosen, for when it's typed again.
19. A change that's refused or cancelled changes nothing, and teaches nothing. When it's refused, a notice says why, and the form stays open. Cancel, Escape or making the same message again goes back to the old message, with the sheet and the Undo that it had then. A reload, or going to the story, also drops the change.
20. Space presses a button only if Tab has been used since the page opened, and since the last click, tap or typed tile. So the spaces in a message never lay a tile or press a button. A letter that's typed in a dialog, or on the form's buttons, counts as a typed tile for this. Enter, text fields and the choice in Share need no Tab.
21. Only Close, Escape or Play the game puts a received riddle away. The browser's Back then brings it back, unread, and Back once more leaves as usual. The other dialogs close on a tap outside too, and the notice of a damaged link is one of those.
22. A tap or a click on a tile, a position or another tool leaves them all where they were on the screen, within 5 pixels, with the message still in sight. The page scrolls as the sheet grows or shrinks, and at its top, the scene keeps its height instead. So Robin, and the top of a tall sheet, can go out of sight. The message stays at the top of the window, unless the tools have been scrolled up so far that there's no room above them. Typing and dragging don't hold the tray.

The brief left these open, and this is how they were decided:

- A drawing costs one tile, as a letter does.
- Beside says BESIDE, and is drawn as two pieces on a bench. Pieces that stand apart aren't a group, and are just read from left to right.
- A on B and A over B can also be read as B UNDER A, and beside goes both ways. Robin puts in the spaces, in every way that makes known words.
- Only a tile has an inside, so what's put in a group goes into the group's first tile.
- So that every reading can be listed and tiles don't shrink without end, a move is refused if it would make more than 16 tiles, 256 spellings or 500 readings, or put a tile inside more than three others. A spelling counts twice if it can be reached in two ways, as that of a star beside a star can.
- Apart from an apostrophe between letters, a typed message's punctuation is dropped. A sign that stands for a word, such as &, is refused. The list of taught words takes one word at a time, and refuses any other punctuation.
- Teaching and forgetting keep Undo and Redo. A step that would now have too many readings is refused with a notice, and works again once the word is forgotten.
- A sheet whose message has a forgotten word is judged by the words that Robin knows now. So teaching that word again can be refused, until a word that was taught meanwhile is forgotten.
- A link that carries a word which is in none of its readings is damaged, since Share never makes one.
- A link's code begins with its size. An older link, which has no size, still opens. If it's cut short, it's called damaged unless what's left is a whole link that Share could have made. That's so when the cut leaves none of the message, or leaves another reading, as BE of BEE. The first links carried their puzzle even if the tiles didn't say it, so with no taught words, it's also so when what's left is a message that allows that many tiles, as SO does for `(S on ear)`. Such a link has the right tiles and readings, but may say another first. A link that has lost `riddle` from its address too just opens the game.
- The two phrases that delight Robin do so only as a whole reading. With a name added, she hears the no in them.
- A change of message is refused if it would bring more tiles than the new message allows, since rule 4 comes first. The notice gives both numbers, and points to New message.
- The old message is the open one until the change is made. So it stays on the card, its allowance holds for the moves made meanwhile, and a word that would get it or its saved sheet refused isn't taught. Nor is one that would take the moved tiles past 500 readings.
- Other tabs don't see a change's moves until it's made. A move in another tab is a move on the old sheet, and a change follows it only if its own tiles are as they were. Opening another message there drops the change. If a word that's taught there gives the moved tiles too many readings, the old sheet is shown with a notice, and Undo brings them back once the word is forgotten.

## What's proved

The claims are in site/src/rules, and are about the rules alone. That the page hands them the right sheet and message, draws their answers, and saves them in the browser is only tested. They don't rule out a panic. They take the built-in words and the drawings' names as given, and hold for any taught words.

- **Robin has every reading, once each, and nothing else** (spelling.stet, reading.stet, hearing.stet, speech.stet). A reading is a row of known words that the arrangement spells, apart from their apostrophes. If the message is one of them, it comes first. Each comes with the answer to its own words, but what that answer says is only tested.
- **A over B reads just as B under A does** (spelling.stet).
- **A message counts as said exactly when** it's one of the readings and the tiles are within the allowance (puzzle.stet).
- **No sheet breaks a limit,** even one from a link or from saved data (board.stet). The limits are its allowance, 16 tiles, 256 spellings, 500 readings and three levels of "in". An arrangement that's within them all is never refused.
- **A refused move changes nothing,** and moving, grouping and ungrouping don't change the number of tiles (board.stet, moves.stet). Which moves make sense, and where a piece lands, are only tested.
- **Every puzzle has a known arrangement that says its message within all the limits** (puzzle.stet). This is checked each time a puzzle is made, and one that fails the check isn't offered. That the arrangement can be laid move by move is only tested.
- **Nothing that the sheet can hold says a puzzle's message with fewer tiles than the known arrangement** (puzzle.stet, untangling.stet, runs.stet). A message is called too long only if no sheet can say it. Which messages are called too tangled is only tested, and a sheet can say some of those (rule 6).
- **A heart is won exactly by a solution, and a golden heart exactly by one that nothing the sheet can hold beats** (progress.stet). A saved heart has to be a solution too, whatever text was saved.
- **In the story, a later try never makes a message's best solution worse** (progress.stet). After a solution, the best has no more tiles than that one. Playing another message, teaching, forgetting and changing a message all leave it alone.
- **There are never more than 50 taught words, and each is a word as rule 10 defines it,** even those from a link or from saved data (vocabulary.stet).
- **Teaching or forgetting leaves every sheet's arrangement saved, and within the limits** (progress.stet). If it's refused, nothing changes. A word from the Taught words list doesn't take a change's moved tiles past 500 readings. The Taught words list adds or removes just the word that it's given, and the story uses no taught word. Which words a typed message teaches, and when a word is refused for the sake of a sheet or a message, are only tested.
- **Changing a message loses no saved arrangement** (progress.stet). The old message's sheet and all the others keep what they have when the change is made. The new message keeps its own tiles, or gets the change's if it has none. A refused change changes nothing and teaches nothing, and making the same message again changes no sheet. When a change is refused is only tested, and so is that a move made with the form open saves nothing.
- **A riddle is made with just the readings that its sender has, and no words that its tiles don't say** (riddle.stet). It keeps the sender's message if they do say it. That the link brings the friend the same riddle, with its readings in the same order, is only tested.
- **A link that Share makes never opens if its code is cut short,** however many characters are lost from its end (riddle.stet). That the whole link opens, and which cuts of an older link are told, are only tested.
- **An arrangement that's saved as text reads back the same** (notation.stet).

A sheet that's kept can still be out of reach, since it's opened by typing its message, and no claim says that the message is still offered. That's only tested, and only for the open message. A word that's taught later can make another message too tangled, until that word is forgotten.

## What's only tested

- That the built-in words are those in words.txt, and that each drawing is read by the names that the tray lists under it.
- That a puzzle can be made, and its known arrangement laid out move by move, for the story's twelve messages, every single word and random phrases.
- That whatever a sheet can say is offered as a message, but for the limit on spellings and readings in rule 6.
- That a move puts the right piece in the right place. Every way to place a piece in a line of up to six is compared with a plain model.
- That the sheet on show, or the one that's put aside during a change, is the one that's saved, and that the allowance and the words are the open message's. These are checked after every event in the page tests (bench.stet).
- That Undo and Redo go by the words that Robin knows now, and that a tab which has missed another's lesson can't spoil a sheet.
- Change message's form, Cancel and Escape, what happens to Undo, and the notice that a saved sheet was opened. Random runs of changes are compared with a plain model, and random moves with the form open are followed by each way of ending the change.
- How typed text is made into words, and which reason a notice gives.
- That the message stays in sight at 390 by 800, and the buttons, the form and the offer stay on their card at 320. A sheet that's too tall to share the window with the tray still has to be scrolled.
- That Space presses no button without Tab, on the page and in its dialogs, and what puts a riddle away and brings it back. A phone's own Back button hasn't been tried.
- That a tap leaves the tools and the tray in place, and the message in sight, in four windows from 320 to 1280 wide.
- Robin's answers, the hints, the keepsake's totals, links, and saving in the browser, including from two tabs.
- That looking closer shows each tile at least 24 pixels wide, in windows of 1280 by 800 and 390 by 800, and that no key or button changes anything meanwhile.
- Everything else on the screen: that the picture matches the arrangement and wraps as one line, that the bubble lists the readings and says when some are out of sight, and the buttons, keys and dragging. One test scrolls through 500 readings, and one plays the whole story.

## The code

In site/src, rules/ has plain types and functions, art/ has the SVG, and views/ has the parts of the page. The state is in game.stet (the open message, and what's saved), bench.stet (the arrangement, its history, and what's put aside during a change of message) and hand.stet (a drag). keys.stet has the keyboard, and steady.stet holds the tray in place.

It uses Stet's look, icons, dialog, shortcuts, undo, zoomable and the drag helper from extra/sortable. It leaves these parts:

- Sortable's own list, because a drop here can group two pieces, and isn't only a change of order.
- The icons, for the tiles' drawings, which are drawn by hand so that the bee, the ewe and the rest make one set.
- Tabs, because they open a scene on every arrow key, and those keys select pieces here.
- The combobox's MultiSelect, for the taught words, because leaving its field would teach a half-typed word, and Backspace would change the last one. The first reading in Share is a plain select, since it's only text.
- Toasts and tooltips, because each notice is shown beside what it's about, and every tool has a visible label.
