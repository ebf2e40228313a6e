# A Proposal in Pieces

A picture-puzzle game. A shy hedgehog wants to propose to Robin, and can afford only a few letter tiles. Positions are free, and each says its own name, so a W in a G reads as WING.

- **Play the story,** which has twelve messages. Click, type or drag tiles onto the sheet. Group them by dropping one on another, or with the buttons for in, on, over, under and beside. Robin reads whatever is there, and answers it. Matching the thriftiest known arrangement wins a golden heart.
- **Own words** lets you lay out anything, or type a message to turn it into a puzzle.
- **Share** makes a link that shows your arrangement to a friend as a riddle.
- **Help** has the rules, the keys and Robin's vocabulary of about 1,200 words.

Progress is saved in the browser. The page is written in Stet, whose pages are experimental, and it has been tried only in Chromium.

    stet run --watch    # serves it at http://127.0.0.1:8080
    stet test           # needs Node 22.15 or later, and Chromium
    stet prove
    stet release        # writes the site to site/dist

## The rules

1. A reading comes only from the tiles, the drawings' listed names and their positions.
2. Every valid reading is shown, and any of them can count.
3. Every requested message has a known arrangement within its allowance.
4. The sheet never holds more tiles than the allowance.

The brief left these open, and this is how they were decided:

- A drawing costs one tile, as a letter does.
- Beside says BESIDE, and is drawn as two pieces on a bench. Pieces that stand apart aren't a group, and are just read from left to right.
- A on B and A over B can also be read as B UNDER A, and beside goes both ways. Robin puts in the spaces, in every way that makes known words.
- Only a tile has an inside, so what's put in a group goes into the group's first tile.
- So that every reading can be listed and every tile seen, a move is refused if it would make more than 16 tiles, 256 spellings or 500 readings, or put a tile inside more than three others. The long lists of readings scroll.

## What's proved

The claims are in site/src/rules.

- **The list of readings is exact** (spelling.stet, reading.stet). It has every sequence of known words that the arrangement spells, once each, and nothing else. Putting the message first adds and drops none. The drawings' names and the vocabulary are taken as given.
- **A over B reads just as B under A does,** which is the same picture.
- **A message counts as said exactly when** it's one of the readings and the tiles are within the allowance (puzzle.stet).
- **No puzzle exists without an arrangement that says its message within its allowance.** The solver isn't proved: its answer is checked each time a puzzle is made. That it succeeds for the story's twelve messages is only tested.
- **No board holds more tiles than its allowance,** even one from a link or from saved data (board.stet). A refused move changes nothing, and moving, grouping and ungrouping don't change the number of tiles (moves.stet).

## What's only tested

- That a move puts the right piece in the right place, and that the limits on spellings, readings and nesting hold.
- That the solver's arrangement is the cheapest, which a golden heart is measured by.
- Robin's answers, the hints, the hearts, saving and links.
- Everything on the screen: that the picture matches the arrangement, that the bubble lists the readings, and the buttons, keys and dragging. One test plays the whole story.

## The code

In site/src, rules/ has plain types and functions, art/ has the SVG, and views/ has the parts of the page. The state is in game.stet (the open message and what's saved), bench.stet (the arrangement and its history) and hand.stet (a drag).

It uses Stet's look, icons, dialog, shortcuts, undo and the drag helper from extra/sortable. It leaves these parts:

- Sortable's own list, because a drop here can group two pieces, and isn't only a change of order.
- The icons, for the tiles' drawings, which are drawn by hand so that the bee, the ewe and the rest make one set.
- Tabs, because they open a scene on every arrow key, and those keys select pieces here.
- Toasts and tooltips, because each notice is shown beside what it's about, and every tool has a visible label.
