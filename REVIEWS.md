# Reviews

## 2027-01-08, of dd1b036

One bug, in what the tile shows. It loses nothing that's saved.

### Bug: the tile in play is drawn without some of its scratches

- **Input.** With nothing saved, open `/#2-2e4341542e2e43415453`, which is README.md's link for .CAT. and then .CATS. Cut BATH, press "Try again", and cut CATS. Press "View sent tile", hold it at CAT, and press "Back to the tile in play".
- **Right answer.** The tile reads CATS, with two pairs of leaves. README.md says that the tile in play comes back with every word that it had, and SPEC.md that no scratch can be taken back.
- **What it did.** The tile reads CAT, with one pair of leaves, while the page says "2 of 6 words" and "Add strokes to CATS". It can be pencilled like that, and neither waiting nor Escape mends it, though a reload does. With .CAT., .CATS and .EATS both sent and in play, typing FEATS shows FCAT on the tile, above a button that says "Cut FEATS".
- **Who meets it.** It takes an unfinished sent chain that has the same words as the tile in play. Today that's a link made by hand. Once words are added to the list, a link from Share can be one.

### For the owner to decide

README.md allows each of these, or leaves it open. I saw them all, and the first is the likeliest to hurt.

1. **After a hint, typing a whole word can cut a different one, for good.** On BAIL. (one of the calendar's starts), press Hint once, type BAKE, which is the hinted word, and press Enter. BABE is cut, and 2 words go out of reach. On OW, Hint, BLOW and Enter cut BOW. On AFT, Hint, RAFT and Enter cut ART. Letters typed over pencil aren't a run, so they aren't shown, and one that doesn't fit blocks nothing. The button does name the word that it will cut, but the help says that a typed word "will find its own place". Should a run be able to begin over a hint?
2. **If the saved tiles can't be read, every tile starts afresh, and nothing says so.** I cut the last five characters off the saved text. The page showed a fresh tile, and the next cut saved a new shelf. The old text is kept in storage, but the page has no way back to it. Should it say so?
3. **A crash can lose a link that was just opened.** I opened a link to a six-word .CAT., cut CATS, and killed the browser 5 s later. CATS was kept, but the bench was back on FOX's tile and the sent tile was gone. Only cuts are promised to outlast a crash. Should a sent tile too?
4. **Two limits that you've accepted still stand.** When two busy tabs cut BOXY and EPOXY on FOX up to 30 ms apart, both showed their word and BOXY then went without a message, in 4 tries of 5. And on AFT, SHARP, the left arrow and Enter cut ART.

### What I tried

All of it was on the built site in Chromium, and the rest was right.

- About 1,500 random steps, compared with a separate model: typing words, hints, fresh tiles, links, Share, viewing, holding, trying again from a word, and reloads. The same model agrees that there are 6,200 starts, and that each of the calendar's 631 has a target of 5 to 9 and needs no rare word.
- A double click on a word, Enter held on "Start a fresh tile", typing with a dialog open, a drag that ends off the tile, and saving a picture.
- Fifteen odd links, including a bare `%`, bytes that aren't text, a repeated word and 100,000 words.
- Killing the browser 0 to 4 s after a cut, a frozen tab, and going Back to a tab after another had cut. With storage full or blocked, play goes on and the page says that it couldn't save.
- Today's tile in six zones, in Thai, Persian and Arabic locales, and in an unknown zone. After a jump of the clock, the line by the count went in about a minute. After a change of zone it took up to two.
- A 360x740 touch screen with a chain of 12 words, and with 200 and then all 6,200 starts saved.
