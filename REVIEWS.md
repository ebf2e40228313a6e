# Reviews

## 2027-01-09, after Change message (8a52517)

**No bug was found.** The built site was played in Chromium.

- About 3,600 random steps in two tabs were compared with a separate model of the rules. They mixed moves, Undo, new and changed messages, teaching, forgetting, reloads and shared links. The sheet, the allowance, the number of readings, golden hearts and each friend's readings always agreed.
- By hand: 40 odd messages, made-up links, double clicks and double taps, keys behind five of the dialogs, and a drag with the form open. So were a tab that was frozen or came back by Back, full storage, saved text that's cut short, and windows from 320 wide.
- With 200 sheets of 16 tiles saved and 49 words taught, the offer to teach took 3 seconds, and accepting it took 3 more.

### For the owner to decide

Each of these was seen, and could be what's wanted. The likeliest to hurt a player comes first.

1. **Shortening a message can cost the old one its arrangement.** Win "Will you marry me, Tina" with `W I L L ewe M A R R Y M E (T in A)`, and change it to "Will you marry me". That's refused, and the notice says "Remove some". Remove `(T in A)`, and make the puzzle. The old message's sheet is now saved without that piece, and there's nothing to undo. README.md counts the removal as a move on the old sheet, but the ticket says that changing a message never loses an arrangement. Mending TINNA to TINA on a full sheet is refused in the same way.
2. **DONT MARRY ME gets a happy yes.** Type "Dont marry me", accept the offer to teach DONT, and lay `(D on T) M A R R Y M E`. Rule 15 hears a no only with the apostrophe. It also makes WHY NOT MARRY ME hurt her, and a proposal to someone called Cat alarm her.
3. **Teaching can put a sheet out of reach.** Make a puzzle of fourteen As, with spaces between them, and lay `A A A`. Choose New message, and teach AA. Typing the fourteen again gets "too tangled… Try something shorter". Forgetting AA brings the sheet back, but nothing says so. Rule 13 protects only the open message.
4. **Two tabs can't be on different messages of one's own.** New message in one tab closes the puzzle in the other, and clears its Undo. The sheet is kept. README.md said that tabs can be on different messages, which is so only for the story.
5. **An apostrophe that curls the other way splits a word.** "I‘ll be yours", with U+2018, offers to teach LL, and becomes I LL BE YOURS. Rule 10 says "straight or curly", and only ’ is taken as curly.
6. **Saved text that can't be read starts the game afresh, with no notice.** This was seen by cutting the text short by hand. The browser keeps a copy, which the page doesn't offer. Full storage does get a notice.
7. **A message can be refused though the sheet can say it,** as rule 6 allows. Nine YOUs are too tangled, yet eight ewes and `Y O U` fit. "I love you" is offered four times over, but not five.
8. **A pasted message is cut to 120 characters, with no notice.** One of 125 that ended in "sun moon" became a puzzle that ends in SUN. Only a contrived message is that long and fits in 16 tiles.

## 2027-01-09, a second look (094d71d)

**One small bug was found.** The built site was played in Chromium, where the review above didn't look.

- All twelve scenes were won from Show me, and the keepsake was opened.
- 930 random drags, by mouse and by finger, each did what its label or caret showed, or were rightly refused.
- 407 random messages were typed, in windows from 320 to 1280 wide. For the 359 that fit, the allowance, the known arrangement and the words of every reading agreed with a separate model. The rest were too long.
- By hand: links cut short, a dialog inside a riddle, a key, the wheel or a resize during a drag, 301 Undos, French keys, blocked storage, dark and high-contrast modes, each of the 42 tiles with another in it, and Look closer on phones both ways up.
- With 256 readings, a move took a tenth of a second, and half a second on a processor slowed six times.

### Bug

**A link that's cut short can turn a proposal into WILL EWE MARRY ME, with no warning.**

- **Input.** In Own words, make a puzzle of "Will you marry me", lay `W I L L ewe M A R R Y M E`, and choose Share. The link ends in `NQVJSWSBNRQ`. Open it without its last two characters, and ask Robin:

      /?riddle=VyBJIEwgTCBld2UgTSBBIFIgUiBZIE0gRTpXSUxMIFlPVSBNQVJSWSBN

- **The right answer** is "This link has lost some of its pieces", which it gives with one or three characters missing, or else WILL YOU MARRY ME first. Rule 14 promises the friend the sender's readings and answers in the same order.
- **What it did.** It opened as a sound riddle. Robin said WILL EWE MARRY ME, was hurt, and answered "You'd have to ask the ewe." The proposal came second, among the other readings. Neither the friend nor the sender is told that anything was lost.
- It's the same with 6, 10, 14, 18 or 22 characters missing, and when the sender chose the first reading in Share. "I love you", as `I heart ewe`, becomes I HEART EWE and "The sheep?" Whole links were right. The test of links that are cut short passes, since it doesn't look at the order.

### For the owner to decide

Each of these was seen, and could be what's wanted. The likeliest to hurt a player comes first.

1. **On a phone, the tray can move between two taps.** At 390 by 800, open message 12, scroll to the end of the tray, and lay `M A R R Y M (E under star)`. Tap S twice in the same spot, for `(S in S)`. The first tap wraps the line and pushes the tray down a row, so the second lays a J. Undo mends it.
2. **A stray tap puts a received riddle away.** A tap outside its dialog closes it, and so does Space, since the focus starts on Close. The riddle also leaves the address and the history, so the friend has to find the link again.
3. **A friend isn't given the drawings' names.** The riddle says "Name each thing", but doesn't list them, and on a phone the tray's list is out of sight. Nothing says that the die is FOR, or the cup is TEA. A tile in the die also hides two of its four spots, as in `(Q in four)`.
4. **Some plain proposals don't get a yes,** as rule 15 allows. WILL YOU BE MY BRIDE alarms Robin, who asks "Is there a question in that?" MARRY ME YES OR NO hurts her.
5. **Typing the space between two words presses the button that was clicked last.** After a click on Hint, it opens Show me, and gives the answer away. After a click on the heart in the tray, typing "you too" lays a second heart.
6. **Backspace removes the selected piece, and not the one with the focus.** Lay `A B C`, Tab to the A, and press Backspace. The C goes.
