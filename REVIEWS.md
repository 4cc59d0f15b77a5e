# Reviews

## 2027-01-09, at 2c41899

One bug, which comes of opening a link. None was found in the ice, par, hints or editing. S, M and W are snowy, mild and warm, and each case starts with nothing saved.

### What was tried

All of it was on the built page, in Chromium.

- Links: the ticket's cases, about 40 odd or mangled addresses, 1,000 mixed centuries in four valleys, 1,000 Undos, and winning valley 1,000,000 and going on.
- A separate model, written for this review, against 14,220 random centuries, looks, edits, Undos, Redos and hints in about 470 valleys, most of them made-up ones opened by a link. Par, the boulders, the ice in each reach and all 1,446 hints agreed, and nothing panicked.
- Saved work: a link over a game of one's own, Back and Forward, a second tab, a closed tab, and storage that's full or forbidden.
- A clipboard that's missing or refuses, keys in dialogs and in the Insert menu, and Share by touch in eleven small windows.

### Bugs

**1. After Back from a link, a reload swaps your game for the friend's.**

- Input: in The Trident play SMWMSWMS. In the same tab open `?valley=12&run=WWW`, and make no move. Press the browser's Back, which shows SMWMSWMS at an address with no link. Reload.
- Right answer: SMWMSWMS, "8 used, par 10". That's the game that was on the screen, and README.md says that a tab "comes back to its own game after a reload".
- What it did: it showed WWW, "3 used, par 10", with no message and no link in the address. Choosing The Trident in the picker before the reload made no difference. The picker still had the 8 centuries, but one snowy century then replaced them with WWWS, and Undo didn't bring them back. When the browser hadn't kept the earlier page in its cache, Back itself showed WWW.

### For the owner to decide

README.md allows each of these, but a player could be hurt by it. The worst is first.

1. **One Undo in a friend's game wipes out your own in that valley.** Play SMWMSWMS in The Trident, open `?valley=12&run=WWW` and press Undo, as the ticket invites you to. The kept game is now WW, and no Undo or Redo brings back yours. Start over does the same. Only How to play warns of it.
2. **A friend's game greets you on your next visit, and looks like your own.** Play SMWMSWMS in The Trident and close the tab. Open `?valley=12&run=SMWW` in another, make no move, and close that. The plain address now opens SMWW, with nothing to say that it came from a link. Playing on replaces your eight centuries.
3. **A friend's win can become your record for good.** Open `?valley=12&run=SMWMSWMSSS`, and press Undo and Redo. The picker says "Best 10, par 10", though you chose no century.
4. **A solution can be shared only until you leave it.** Win The First Ride by SSW. After Next valley, or just choosing The First Ride in the picker, that valley opens fresh, so there's no getting the run back to show a friend.
5. **A stranded rock's warning hides a failed save.** In The First Ride play SSS, fill the storage, and play SS. The page speaks only of the granite, and a new tab has just SSS.
6. **In a window that's both narrow and short, Share seems to do nothing.** At 540 by 320, "Link copied." and "That link isn't a game." are about 100 pixels below the window's edge.
7. **A lost game can have no warning.** The Trident is lost after WW, and only Hint says so.

## 2027-01-09, a second review, at ebcd7e2

Three bugs, each of which needs an uncommon event or screen. The first can lose an unfinished game. The code is the same as in the review above, so its findings still stand, and aren't repeated. Each case starts with nothing saved.

### What was tried

This looked at the drawing, the animation, real input and saves that don't involve a link. All of it was on the built page, in Chromium.

- About 2,800 random clicks, taps, keys and changes of window size, many of them during an animation. Nothing panicked. At 113 stops the notebook and the map's every pixel matched a fresh page of the same game, and so did the kept centuries.
- About 16,000 pictures of some 460 valleys, many of them both upright and wide, checked by pixels for covered or cut-off writing. Nothing was cut off, and no letter or sign was covered, except for a small part in two forecasts.
- Double clicks and taps on buttons that get replaced, a held Enter, browser shortcuts, fast typing into the Insert menu, and the sound switch. None did harm.
- Seventeen windows, three of them with larger text, as well as forced colors and a restart of the browser's graphics.
- Tabs that are behind, storage that fills and is then freed, damaged saves, and saves made by three earlier builds. Each old save opened. Two centuries that were played in a tab of the oldest build, after a new tab had taken up its game, weren't kept. A list of kept games that was cut short by hand was dropped with no message.

### Bugs

**1. A new tab can open an older game than the one that's kept, and playing on destroys the kept one.**

- Input: in The Trident play SM. Fill the storage and play WMSW, which warns that it couldn't be saved. Free the storage and reload, which shows SMWMSW with no warning. Close the tab, and open a new one.
- Right answer: SMWMSW, "6 used, par 10". README.md says that "a new tab shows the game that was last moved or opened", and the page had stopped saying that anything was unsaved.
- What it did: it showed SM with no message, though its own picker said "6 used". One snowy century made the kept game SMS, and Undo went back only to SM.
- It also happens with no failed save. Open The Trident, play SMWMSWMS in a second tab, and close that. In the first tab, where Start over is off, press R. A new tab shows The Trident with no centuries, and its first century replaces all eight.

**2. The map goes blank when the browser restarts its graphics, and playing on doesn't bring the land back.**

- Input: in The Trident play SMWM, with the canvas drawn by the GPU. Then have Chromium restart its GPU process, as it does after a driver's reset. This was done by DevTools' `Browser.crashGpuProcess`, with SwiftShader as the GPU, and not on a real device.
- Right answer: the same map as before. The browser gave both canvases back, and told the page so.
- What it did: the whole map was empty, with no message. A snowy century brought back the ice, rocks, flags and signs, but on a bare background, with no cells to count, no lakes and no names. Undo, Start over and choosing The Trident again didn't mend it. Opening another valley did. No game was lost.

**3. On a small phone that's on its side, a win's result is cut off.**

- Input: at 568 by 320, which is the ticket's 320 by 568 turned over, win The First Ride by SSW.
- Right answer: "Found, after 3 centuries" and "It can't be done in fewer.", inside their card.
- What it did: the words took four lines, and ran 10 pixels out of the card at the top and the bottom, dark on dark. The top half of "Found, after 3" couldn't be seen, nor could "fewer." With this machine's fonts it happened only from about 564 to 572 pixels wide.

### For the owner to decide

README.md doesn't rule these out, but a player could be hurt by them. The worst is first.

1. **One move in a forgotten tab wipes out later work.** In The Trident play S. In a second tab play on to SMWMSWMS, and close it. The first tab still shows S, even after a reload, with nothing to say that it's behind. A warm century there makes the kept game SW, and Undo leaves S.
2. **Start over can be undone only until you leave.** In The Trident play SMWMSWMS and press R, which asks nothing. After a reload, or a look at another valley, the eight centuries are gone for good.
3. **On a short phone, a hint's words can be out of sight while the buttons are in view.** At 375 by 553, scroll down 425 pixels to read the notebook, and press Hint. The timeline lies over the message strip. An earlier ticket asked that a message "can be read without scrolling whenever the century buttons can".
4. **In forced colors, the hint's marks don't show.** Open `?valley=12&run=SSWMSWMSSS` and press Hint. Century 2 isn't marked in the timeline, and the notebook doesn't mark the lower routes. On white, the Sound button can hardly be seen.
5. **The geologist stands on a name in about one win in six.** Win The Crossing by WMSMWSMW, and she hides the middle of "Rowan Arm". README.md's test that "no name is covered" doesn't catch her.
