# Reviews

## 2027-01-09, at 2c41899

One bug, which comes of opening a link. None was found in the ice, par, hints or editing. S, M and W are snowy, mild and warm, and each case starts with nothing saved.

### What was tried

All of it was on the built page, in Chromium.

- Links: the ticket's cases, about 40 odd or mangled addresses, 1,000 mixed centuries in four valleys, 1,000 Undos, and winning valley 1,000,000 and going on.
- A separate model, written for this review, against 14,220 random centuries, looks, edits, Undos, Redos and hints in about 470 valleys, most of them made-up ones opened by a link. Par, the boulders, the ice in each reach and all 1,446 hints agreed, and nothing panicked.
- Saved work: a link over a game of one's own, Back and Forward, a second tab, a closed tab, and storage that's full or forbidden.
- A clipboard that's missing or refuses, keys in dialogs and in the Insert menu, and Share by touch in eleven small windows.

### Bugs

**1. After Back from a link, a reload swaps your game for the friend's.**

- Input: in The Trident play SMWMSWMS. In the same tab open `?valley=12&run=WWW`, and make no move. Press the browser's Back, which shows SMWMSWMS at an address with no link. Reload.
- Right answer: SMWMSWMS, "8 used, par 10". That's the game that was on the screen, and README.md says that a tab "comes back to its own game after a reload".
- What it did: it showed WWW, "3 used, par 10", with no message and no link in the address. Choosing The Trident in the picker before the reload made no difference. The picker still had the 8 centuries, but one snowy century then replaced them with WWWS, and Undo didn't bring them back. When the browser hadn't kept the earlier page in its cache, Back itself showed WWW.

### For the owner to decide

README.md allows each of these, but a player could be hurt by it. The worst is first.

1. **One Undo in a friend's game wipes out your own in that valley.** Play SMWMSWMS in The Trident, open `?valley=12&run=WWW` and press Undo, as the ticket invites you to. The kept game is now WW, and no Undo or Redo brings back yours. Start over does the same. Only How to play warns of it.
2. **A friend's game greets you on your next visit, and looks like your own.** Play SMWMSWMS in The Trident and close the tab. Open `?valley=12&run=SMWW` in another, make no move, and close that. The plain address now opens SMWW, with nothing to say that it came from a link. Playing on replaces your eight centuries.
3. **A friend's win can become your record for good.** Open `?valley=12&run=SMWMSWMSSS`, and press Undo and Redo. The picker says "Best 10, par 10", though you chose no century.
4. **A solution can be shared only until you leave it.** Win The First Ride by SSW. After Next valley, or just choosing The First Ride in the picker, that valley opens fresh, so there's no getting the run back to show a friend.
5. **A stranded rock's warning hides a failed save.** In The First Ride play SSS, fill the storage, and play SS. The page speaks only of the granite, and a new tab has just SSS.
6. **In a window that's both narrow and short, Share seems to do nothing.** At 540 by 320, "Link copied." and "That link isn't a game." are about 100 pixels below the window's edge.
7. **A lost game can have no warning.** The Trident is lost after WW, and only Hint says so.
