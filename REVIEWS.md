# Reviews

## 2027-01-09, after Change message (8a52517)

**No bug was found.** The built site was played in Chromium.

- About 3,600 random steps in two tabs were compared with a separate model of the rules. They mixed moves, Undo, new and changed messages, teaching, forgetting, reloads and shared links. The sheet, the allowance, the number of readings, golden hearts and each friend's readings always agreed.
- By hand: 40 odd messages, made-up links, double clicks and double taps, keys behind five of the dialogs, and a drag with the form open. So were a tab that was frozen or came back by Back, full storage, saved text that's cut short, and windows from 320 wide.
- With 200 sheets of 16 tiles saved and 49 words taught, the offer to teach took 3 seconds, and accepting it took 3 more.

### For the owner to decide

Each of these was seen, and could be what's wanted. The likeliest to hurt a player comes first.

1. **Shortening a message can cost the old one its arrangement.** Win "Will you marry me, Tina" with `W I L L ewe M A R R Y M E (T in A)`, and change it to "Will you marry me". That's refused, and the notice says "Remove some". Remove `(T in A)`, and make the puzzle. The old message's sheet is now saved without that piece, and there's nothing to undo. README.md counts the removal as a move on the old sheet, but the ticket says that changing a message never loses an arrangement. Mending TINNA to TINA on a full sheet is refused in the same way.
2. **DONT MARRY ME gets a happy yes.** Type "Dont marry me", accept the offer to teach DONT, and lay `(D on T) M A R R Y M E`. Rule 15 hears a no only with the apostrophe. It also makes WHY NOT MARRY ME hurt her, and a proposal to someone called Cat alarm her.
3. **Teaching can put a sheet out of reach.** Make a puzzle of fourteen As, with spaces between them, and lay `A A A`. Choose New message, and teach AA. Typing the fourteen again gets "too tangled… Try something shorter". Forgetting AA brings the sheet back, but nothing says so. Rule 13 protects only the open message.
4. **Two tabs can't be on different messages of one's own.** New message in one tab closes the puzzle in the other, and clears its Undo. The sheet is kept. README.md said that tabs can be on different messages, which is so only for the story.
5. **An apostrophe that curls the other way splits a word.** "I‘ll be yours", with U+2018, offers to teach LL, and becomes I LL BE YOURS. Rule 10 says "straight or curly", and only ’ is taken as curly.
6. **Saved text that can't be read starts the game afresh, with no notice.** This was seen by cutting the text short by hand. The browser keeps a copy, which the page doesn't offer. Full storage does get a notice.
7. **A message can be refused though the sheet can say it,** as rule 6 allows. Nine YOUs are too tangled, yet eight ewes and `Y O U` fit. "I love you" is offered four times over, but not five.
8. **A pasted message is cut to 120 characters, with no notice.** One of 125 that ended in "sun moon" became a puzzle that ends in SUN. Only a contrived message is that long and fits in 16 tiles.
