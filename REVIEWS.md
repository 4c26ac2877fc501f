# Reviews

## 2027-01-08, of dd1b036

One bug, in what the tile shows. It loses nothing that's saved.

### Bug: the tile in play is drawn without some of its scratches

- **Input.** With nothing saved, open `/#2-2e4341542e2e43415453`, which is README.md's link for .CAT. and then .CATS. Cut BATH, press "Try again", and cut CATS. Press "View sent tile", hold it at CAT, and press "Back to the tile in play".
- **Right answer.** The tile reads CATS, with two pairs of leaves. README.md says that the tile in play comes back with every word that it had, and SPEC.md that no scratch can be taken back.
- **What it did.** The tile reads CAT, with one pair of leaves, while the page says "2 of 6 words" and "Add strokes to CATS". It can be pencilled like that, and neither waiting nor Escape mends it, though a reload does. With .CAT., .CATS and .EATS both sent and in play, typing FEATS shows FCAT on the tile, above a button that says "Cut FEATS".
- **Who meets it.** It takes an unfinished sent chain that has the same words as the tile in play. Today that's a link made by hand. Once words are added to the list, a link from Share can be one.

### For the owner to decide

README.md allows each of these, or leaves it open. I saw them all, and the first is the likeliest to hurt.

1. **After a hint, typing a whole word can cut a different one, for good.** On BAIL. (one of the calendar's starts), press Hint once, type BAKE, which is the hinted word, and press Enter. BABE is cut, and 2 words go out of reach. On OW, Hint, BLOW and Enter cut BOW. On AFT, Hint, RAFT and Enter cut ART. Letters typed over pencil aren't a run, so they aren't shown, and one that doesn't fit blocks nothing. The button does name the word that it will cut, but the help says that a typed word "will find its own place". Should a run be able to begin over a hint?
2. **If the saved tiles can't be read, every tile starts afresh, and nothing says so.** I cut the last five characters off the saved text. The page showed a fresh tile, and the next cut saved a new shelf. The old text is kept in storage, but the page has no way back to it. Should it say so?
3. **A crash can lose a link that was just opened.** I opened a link to a six-word .CAT., cut CATS, and killed the browser 5 s later. CATS was kept, but the bench was back on FOX's tile and the sent tile was gone. Only cuts are promised to outlast a crash. Should a sent tile too?
4. **Two limits that you've accepted still stand.** When two busy tabs cut BOXY and EPOXY on FOX up to 30 ms apart, both showed their word and BOXY then went without a message, in 4 tries of 5. And on AFT, SHARP, the left arrow and Enter cut ART.

### What I tried

All of it was on the built site in Chromium, and the rest was right.

- About 1,500 random steps, compared with a separate model: typing words, hints, fresh tiles, links, Share, viewing, holding, trying again from a word, and reloads. The same model agrees that there are 6,200 starts, and that each of the calendar's 631 has a target of 5 to 9 and needs no rare word.
- A double click on a word, Enter held on "Start a fresh tile", typing with a dialog open, a drag that ends off the tile, and saving a picture.
- Fifteen odd links, including a bare `%`, bytes that aren't text, a repeated word and 100,000 words.
- Killing the browser 0 to 4 s after a cut, a frozen tab, and going Back to a tab after another had cut. With storage full or blocked, play goes on and the page says that it couldn't save.
- Today's tile in six zones, in Thai, Persian and Arabic locales, and in an unknown zone. After a jump of the clock, the line by the count went in about a minute. After a change of zone it took up to two.
- A 360x740 touch screen with a chain of 12 words, and with 200 and then all 6,200 starts saved.

## 2027-01-08, second review, of a13deb0

Two bugs, both after a failure of the browser, and none in ordinary play. The code hasn't changed since the review above, so its bug and its four points are still open.

### Bug 1: after a crash, a cut made while the page is opening erases the cuts from before the crash

- **Input.** With nothing saved, cut POX on FOX, and wait 7 s. Choose AFT, and cut APT, ART, CART and HEART, which earns the birds. Wait 10 s, and kill the browser. Open the page again, and while it's still loading, press B and then Enter, 0.15 s apart.
- **Right answer.** The shelf says "1 of 18", and AFT has 5 of 5, whether or not BOX is cut. README.md says that neither a reload nor a crash undoes a cut, and that a cut never loses a best tile or changes a tile from another start.
- **What it did.** BOX was cut, the shelf said "0 of 18", and AFT had 1 of 5. Its four cuts and its best tile were gone, with no message, and restarting the browser didn't bring them back. If the keys are pressed later, or not at all, AFT is whole.
- **Who meets it.** Few will, since the keys have to begin before the tile shows. On a desktop, it happened with B pressed 0.15 and 0.25 s into the load, and not at 0.35 s or later. With the processor slowed six times, as on an old device, it happened in all six tries from 0.4 to 3.2 s. In ten tries where I waited for the page to be drawn, nothing was lost.

### Bug 2: when the browser restarts its graphics, every tile goes blank and stays so

- **Input.** Cut POX on FOX, and let the cutting end. Have Chromium restart its graphics process, by `Browser.crashGpuProcess` in the DevTools protocol. A browser does that by itself after a fault in a graphics driver, and keeps its pages open.
- **Right answer.** The tile shows POX again, and the shelf shows its 18 tiles. The browser told the page that all 19 canvases could be drawn on again, and no owner would want an empty bench above "Add strokes to POX".
- **What it did.** All 19 were still blank after 30 s, and after resizing the window and leaving the tab and coming back. Typing a letter or choosing a tile brought back the one on the bench, but the shelf stayed bare. A reload mends it, and nothing saved is lost.

### For the owner to decide

Both are small.

1. **BLED isn't in the word list.** On ..LED, cut FLED and type B, and the page says so. README.md allows that the list lacks real words, but this is an everyday one. By a separate search, adding it changes no target on the shelf or in the calendar. Should it be added?
2. **In a high-contrast theme, the rack hardly shows which letters fit.** With forced colors, all 26 keys look alike, apart from a blue stroke on those that would add one. Should they be marked another way?

### What I tried

All of it was on the released site in Chromium, and the rest was right.

- Drawing each of the 26 letters with a mouse and with a finger: in single sweeps, slowly, and with an unsteady hand. Also a scribble of 1,500 moves, a letter held for 600 repeats, and quick taps on the rack.
- Double clicks and double taps on nine buttons, and on a shelf tile that scrolls "Try again" or "Start a fresh tile" under the pointer. None scrapped a tile.
- Playing by the keyboard alone, and tabbing through 90 of "Your tiles". With Shift held, Backspace and Enter do nothing, which loses nothing.
- Opening a link with a dialog open, in a background tab, and after `index.html` or a query. Going Back while "Scrap this tile?" is open. Pasting what Share copied, on a secure address and an insecure one.
- Opening a link straight after a crash, and two crashes in a row. Filling storage, cutting, freeing it and cutting again, which saved both cuts.
- Following the hints from ..I.. to 12 words, and the picture that it saves. Screens from 320 to 1366 wide, and a phone on its side.
