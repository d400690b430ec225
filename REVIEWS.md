# Reviews

## 2027-01-09, of c2b22c2

One small bug was found, and none in the count, the solver or the maker.

### What was tried

All of it was on the built page, in Chromium.

- The page agreed with a separately written model on the twelve playtimes, 25 surprises and 100 random
  own puzzles, of which 45 were rightly refused. That covered the pockets and, over 2,580 random moves,
  each word's column, the order, the wishes, idle cheats, Undo and which verses Miss Finch refuses.
  Following the hints then won each puzzle, and the win outlasted a reload.
- 1,200 random steps in the maker, with its fields read back after each. Names in several scripts,
  joined emoji and invisible characters. Links that were cut short or added to. Nine children and
  sixteen words, which were refused in 0.15 s.
- Two tabs, a page that Back restored after play elsewhere, a double press, and asking during a recital.
  Storage that was full, blocked, damaged or cut short.
- The mouse, touch and the keys, from 320 to 1280 pixels wide and with a phone on its side.

### Bugs

**1. An ask button's tooltip covers the verse's words, and swallows a click on them.**

- **Input:** With nothing saved, open `?playtime=5` in a window of 960 by 800. Rest the mouse on
  verse 1's button for half a second. Move it straight right to that verse's "O", and click.
- **Right answer:** "O" stays in sight, and the click marks an extra word, as it does at 1009 pixels
  and wider. README.md says that picking a word marks it, and the ticket's case 7 says "No button
  covers a word".
- **What it did:** "Ask Miss Finch to watch verse 1" hid all of "O" and most of "U", and was still
  there after the pointer had been on "O" for ten seconds. The click marked nothing, and only closed
  the tooltip. A second click worked. The click was lost at 390, 768, 800, 1000 and 1008 pixels too.
- **In case 7 itself,** on playtime 12 at 320 pixels, Tab to verse 2's button. Its tooltip lies over
  part of each of that verse's eight words.

### For the owner to decide

README.md gives the first three as choices. Each was seen to happen.

1. **Should Miss Finch refuse a verse that leaves no win?** The ticket says "Press it, and she watches
   that verse too", and the brief says that the allowed cheats can always win. With nothing asked, she
   refuses 20 of the playtimes' 65 buttons, and four of playtime 12's six. Each refusal tells the
   player that every win has a cheat there. On playtime 1, that's the whole answer.
2. **May asking in one tab erase a winning cheat in another?** Open playtime 5 in tabs A and B. In A,
   ask for verse 2. In B, win with an extra word on verse 2's "O" and a skip on verse 4's "U". In A,
   ask for verse 4, and B loses both cheats without a word. Undo in A brings back only the skip, even
   once she has looked away from verse 2. The solved mark stays, so whether this breaks "Asking her
   never costs me a win that I already have" depends on whether a win is the mark or the cheats.
   Marking a cheat in A erases B's extra word too, and neither tab can undo that.
3. **Should a damaged save be written over without a word?** With one that's cut short, such as
   `{"solved":["playtime-1","playtime-2"],"marked":{"play`, nothing shows as solved, and the first
   move replaces it. And if only `solved` is damaged, a level with winning cheats says "Rigged!" but
   isn't marked solved, so asking for one of their verses leaves it neither won nor solved.
4. **May a notice cover the tricks on a phone?** At 390 by 800, Miss Finch's refusal lies over the
   trick, Hint, Undo and Rub out for about five seconds, and a tap on Undo does nothing. The notice
   that storage is full covers them too, until it's dismissed.
