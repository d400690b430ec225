# Reviews

## 2027-01-09, of c2b22c2

One small bug was found, and none in the count, the solver or the maker.

### What was tried

All of it was on the built page, in Chromium.

- The page agreed with a separately written model on the twelve playtimes, 25 surprises and 100 random
  own puzzles, of which 45 were rightly refused. That covered the pockets and, over 2,580 random moves,
  each word's column, the order, the wishes, idle cheats, Undo and which verses Miss Finch refuses.
  Following the hints then won each puzzle, and the win outlasted a reload.
- 1,200 random steps in the maker, with its fields read back after each. Names in several scripts,
  joined emoji and invisible characters. Links that were cut short or added to. Nine children and
  sixteen words, which were refused in 0.15 s.
- Two tabs, a page that Back restored after play elsewhere, a double press, and asking during a recital.
  Storage that was full, blocked, damaged or cut short.
- The mouse, touch and the keys, from 320 to 1280 pixels wide and with a phone on its side.

### Bugs

**1. An ask button's tooltip covers the verse's words, and swallows a click on them.**

- **Input:** With nothing saved, open `?playtime=5` in a window of 960 by 800. Rest the mouse on
  verse 1's button for half a second. Move it straight right to that verse's "O", and click.
- **Right answer:** "O" stays in sight, and the click marks an extra word, as it does at 1009 pixels
  and wider. README.md says that picking a word marks it, and the ticket's case 7 says "No button
  covers a word".
- **What it did:** "Ask Miss Finch to watch verse 1" hid all of "O" and most of "U", and was still
  there after the pointer had been on "O" for ten seconds. The click marked nothing, and only closed
  the tooltip. A second click worked. The click was lost at 390, 768, 800, 1000 and 1008 pixels too.
- **In case 7 itself,** on playtime 12 at 320 pixels, Tab to verse 2's button. Its tooltip lies over
  part of each of that verse's eight words.

### For the owner to decide

README.md gives the first three as choices. Each was seen to happen.

1. **Should Miss Finch refuse a verse that leaves no win?** The ticket says "Press it, and she watches
   that verse too", and the brief says that the allowed cheats can always win. With nothing asked, she
   refuses 20 of the playtimes' 65 buttons, and four of playtime 12's six. Each refusal tells the
   player that every win has a cheat there. On playtime 1, that's the whole answer.
2. **May asking in one tab erase a winning cheat in another?** Open playtime 5 in tabs A and B. In A,
   ask for verse 2. In B, win with an extra word on verse 2's "O" and a skip on verse 4's "U". In A,
   ask for verse 4, and B loses both cheats without a word. Undo in A brings back only the skip, even
   once she has looked away from verse 2. The solved mark stays, so whether this breaks "Asking her
   never costs me a win that I already have" depends on whether a win is the mark or the cheats.
   Marking a cheat in A erases B's extra word too, and neither tab can undo that.
3. **Should a damaged save be written over without a word?** With one that's cut short, such as
   `{"solved":["playtime-1","playtime-2"],"marked":{"play`, nothing shows as solved, and the first
   move replaces it. And if only `solved` is damaged, a level with winning cheats says "Rigged!" but
   isn't marked solved, so asking for one of their verses leaves it neither won nor solved.
4. **May a notice cover the tricks on a phone?** At 390 by 800, Miss Finch's refusal lies over the
   trick, Hint, Undo and Rub out for about five seconds, and a tap on Undo does nothing. The notice
   that storage is full covers them too, until it's dismissed.

## 2027-01-09, a second review, of a33772d

The code is the same as above, and this looked where that review didn't. One small bug was found, and
no wrong answer, panic or lost save.

### What was tried

All of it was on the released site, in Chromium. Phones and high contrast were emulated.

- 2,000 random steps that mixed clicks, keys, hints, asking and recitals with changing level and Back.
  The order always agreed with a separate model. So did the playground's caption, pointer and sides,
  and who would go out, at 367 words that were pointed at or focused.
- A whole recital, caption by caption, and muting it across a reload.
- Whether the ringed word and the focused word are in sight, on eight puzzles in seven window sizes
  from 320 by 568 to 1280 by 600. The opening screen at 390 by 800, with the widest titles and names.
- 120 own puzzles of nine children and sixteen words, each made from a known win. None was refused. On
  the 57 that took three or four cheats, no move, hint or asking took 0.1 s, with the processor slowed
  to a quarter. With 1,000 own puzzles saved, a move took 0.2 s and opening the maker 0.4 s.
- 22 odd addresses, with huge numbers, bad escapes, deep JSON and tracking parameters. Copy link from
  `index.html` and from a folder. A rhyme entered with line breaks and tabs.
- Shortcuts while a dialog is open, double clicks on the buttons that close one, Undo on a Russian
  keyboard, the order of Tab, dark mode, high contrast and larger fonts.

### Bugs

**1. In a short window, Hint and the arrow keys put their word behind the tricks.**

- **Input:** With nothing saved, open `?playtime=1` at 800 by 300, as on a phone on its side with the
  browser's bars showing. Tap Hint twice.
- **Right answer:** The advice says "Try an extra word in verse 2, on the ringed “Ip”", so that word
  should be in sight. There's room, since the heads and the tricks leave 100 pixels between them. It's
  in sight at 800 by 340.
- **What it did:** The page scrolled until that "Ip" was at 205 to 236 pixels, wholly behind the bar of
  tricks, which begins at 202. The only "Ip" in sight was verse 1's, which is the wrong one. Two more
  taps on Hint changed nothing, and the player has to scroll by hand. All 16 exact hints on the eight
  puzzles were hidden at this size. At 800 by 320, about half of the word is.
- **With the keys,** open it at 640 by 300, which is a window of 1280 by 600 zoomed to 200%. Tab to
  verse 1's "Ip" and press Down four times. Each word that got the focus was wholly behind that bar.

### For the owner to decide

Each was seen to happen. The four above are still open.

5. **Should the maker keep a draft?** Type in it and press Escape, and all of it is gone, with no
   question and no way back. README.md only says that leaving changes nothing. Ctrl-clicking one of
   "Your puzzles", to look at it in another tab, also closes the maker and loses the draft.
6. **Should a puzzle be removable from "Your puzzles", or a character have a size limit?** Whatever
   link is opened stays listed until the site's data is cleared, which takes the wins too. Edit a
   link so that its title is "a" and 100,000 combining accents, which counts as one character. It took
   25 s to open, and with that save, opening the maker on playtime 1 froze the page for 19 s. Only
   someone who meant harm would send one.
7. **Should the page work in high contrast?** With forced colors, a solved playtime looks just like an
   unsolved one. A hint's verse has no outline, and its "ringed" word has no ring and is only larger.
8. **Are these the same name but for capitals?** README.md leaves that to Stet's `unicode`. The maker
   accepts "Işık" with "IŞIK", "İpek" with "ipek" and "Νίκος" with "ΝΙΚΟΣ". It refuses "Weiß" with
   "Weiss".
