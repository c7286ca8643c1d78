# Reviews

## 2027-01-08, of b591bd6

I found three bugs, and none in the rules of eating, the accounts or Undo.

**What I tried.** On the page: Undo by button and key, during a press and past 40 dishes; held keys; 300 random steps; the book while griffins arrive; nonsense saves, refused saves and two tabs; and windows from 320 by 568 to 1920 by 1080. The panel fits 1280 by 800 under each commission with the kitchen's longest words. In a real Chromium: a frozen tab, and Back to a cached page. Without the page: eight hours of play, and 240 random gardens at four frame rates, whose 8,400 bands matched README.md's rule.

### Bugs

1. **A tab that missed another's saves overwrites the book and the Queen's progress, without warning.**
   - Input: open the page with a book of 2 entries, and hide the tab. Save a book of 30 that it doesn't hear of, by `tab.store(:local, "court", …, is_heard: false)`, which is how `stet doc BrowserTab.store` models a frozen tab. Show the tab, and wait 20 seconds for five griffins to arrive.
   - Right: 35 entries. README.md says that tabs share one book, and allows only for the loss of one entry that arrives within milliseconds of another.
   - Seen: the tab still shows 2 entries, and then saves a book of 7. The other 28 are gone, with the progress that they made.
   - It needs a browser that drops a frozen tab's storage events. Chromium 156 delivers them on waking, and lost nothing until I withheld them. Back to a cached page was safe either way. I had no other browser to try.
2. **Entries that couldn't be saved are lost once another tab saves.**
   - Input: on a first visit, with `tab.set_storage_full(true)`, wait 20 seconds for five griffins, and pause. Let the browser save again, open a second tab, and wait 20 seconds for its five.
   - Right: 10 entries. README.md says that "the next save that works has everything", and that a griffin from either tab is entered in both.
   - Seen: both tabs have 5. The first tab has lost its own without a reload, and still warns that the browser wouldn't save.
3. **The help opens scrolled to its end.**
   - Input: press "How to play", or `?`, at 375 by 667, 1280 by 800 or 1366 by 768. At 1920 by 1080 it all fits.
   - Right: it opens at its title and the rules, which are what a newcomer came for.
   - Seen: on the phone it opens about 900 pixels down, in the middle of a sentence, and shows little but the list of keys. At 1280 by 800 the title and the whole paragraph on how griffins choose are out of view.

### For the owner to decide

- **Undo can lose dishes for good.** With the kitchen shut, serve 40 pies, Clear, order millet and venison, wait five seconds, and Undo. Only 32 come back, and the page says so only afterwards. Shutting the kitchen makes room, but Undo is spent. README.md gives this rule, though the ticket doesn't. Should the other 8 wait for room?
- **A full garden takes the player's dishes without a word, and Undo can't help.** Opening the kitchen on 40 pies clears 8. Holding S serves a dish at each repeat of the key, so about a second of it swept away two covered pies that I had set out. Should a held key serve once, as Enter does? A held P also pauses and resumes by turns, and a held U in a full garden adds a notice at each repeat.
- **The book's arrows work only while its list has the focus.** They do nothing after a click on the portrait, or if the book was opened empty and has since gained entries.

## 2027-01-08, of f04a91b

I found no new bug. The code hasn't changed since the review above, so its three bugs and its questions still stand.

**What I tried.** Mostly the built site in Chromium 156, with the browser's own mouse, touch and key events.

- The rules: I granted all eight wishes and the first again by hand, following their hints with the kitchen shut. Each of the 125 entries had the right last band and counted toward the right wish, none changed afterwards, and the accounts added up at all 34 readings.
- Input: a drag let go over the panel, a right click or a dialog during a drag, a double click, a two-finger tap, a canceled touch, Caps Lock, and the keys in a full book as its oldest entry drops off.
- The browser: two windows playing at once, one opened as the other's flock arrives, storage that's blocked outright, and the GPU lost with the book open.
- Screens: a phone on its side, and an upright tablet.
- Odd griffins: five menus in turn raised one to 193 seed and 329 meat, and it still fits the book's portrait. Without the page, flocks raised that way, and 13 griffins at one dish, left the food in view and its middle free to tap.
- Memory: it stayed level over six minutes of the garden's time, and as the book was opened by mouse or touch. Opening a full book by B and Escape with nothing focused holds about 1.4 MB more each time, but that's freed once it's opened with a control focused.

### For the owner to decide

- **Two windows that start together do lose entries.** README.md allows for it, but every visit has the same timetable, so such windows' griffins arrive at nearly the same moments. In 2 of 8 starts, ten griffins arrived and the book had nine, with no warning. Windows opened five seconds apart lost none.
- **The garden plays on behind the help and the book, and P does nothing there.** Open the help, press P, and wait five seconds: the stage has five seconds fewer left. A stage lasts 36, so a read of the help can spoil a commission. README.md speaks of "the keys working wherever the focus is", and the help itself lists P. Should a dialog pause the garden, or let P through?
- **Shift+N can change the kitchen's order.** Choose "Millet and venison", which leaves the focus on the menu, and press Shift+N, as one might for the previous griffin. The browser picks "Nothing but pilaf", and the kitchen's dishes are cleared, which Undo doesn't bring back. N alone is safe, even with Caps Lock.
- **The book shows three entries only if the page has the phone's whole screen.** A browser's bars take some of the 667 pixels. At 375 by 553 there's room for two. On its side, at 844 by 390, it shows one, and "Back to the garden" is out of view until the dialog is scrolled.
