# A Boulder Rides the Glacier

This is a puzzle in a web page, about how glaciers carry rocks for miles and drop them where the ice melts. You choose a snowy, mild or warm century, and a branching glacier advances or melts with its boulders. Your aim is to leave each lettered rock in the meadow that flies its flag, in as few centuries as you can. Twelve valleys teach the game, and then there are as many made-up ones as you like.

To start it, run this in the project's folder, and open http://127.0.0.1:8080.

    stet run

It needs Stet, whose pages are experimental, and node. It has only been tried in Chromium.

## Your first win

The page opens at The First Ride, where a granite boulder rides near the end of the ice.

1. Click **Snowy** twice. The ice advances down Alder Arm, and carries the granite to its meadow.
2. Click **Warm**. The ice melts back, and sets the granite down.

The page gives you three stars, and says:

    Found, after 3 centuries
    It can't be done in fewer.

Now click **Share**. The page says "Link copied.", and this link, which opens the same game, is on your clipboard:

    http://127.0.0.1:8080/?valley=1&run=SSW

Next valley goes on to The Conveyor. Point at a century's button to see what it would do, or press 1, 2 or 3 to play it. Z undoes, Y redoes, R starts over and H gives a hint.

## What's proved, and what's only tested

The left column is proved for every valley and every run of centuries. The proofs are of the rules, and not of the page. They say what an answer is, but not that one always comes, except where the table says so.

| Proved | Only tested |
|-|-|
| **A century is exactly what the rules' table says.** The melt comes first, and then the snow, a unit at a time for each head in turn. The animation and the forecast have just those steps. | The map and the forecast are painted from those steps. |
| **Ice changes only by whole units.** It always equals the first ice, plus the snowfall, less the melt. A unit of snow covers just the first bare cell on its route, or melts in a lake. A unit of melt takes just the end of a tongue. | The notebook shows those numbers. |
| **A boulder moves only when ice carries or pushes it,** one cell downstream for a unit of snow. A ridge never moves or comes apart. | |
| **A boulder is never lost.** Each stays in the valley, and none rides where there's no ice. | Each can be seen in a pile of up to six. |
| **At a fork, ice never takes the higher route,** counting ridges. The signs and the notebook are given those same heights. No ridges can level a fork that the build accepts. | An arm runs just as far as its next fork, meeting or lake, and its cells get their landform's floor. |
| **A rock's trail has no gap,** and runs from its first cell to its last, through its cell at every moment. | If a rock goes all the way round a mountain within a century, its trail takes the same side. |
| **A game is won exactly when every lettered rock is in its meadow, with no ice there.** No century follows a win. | Each valley can be won, and its par and stars are right. That's tried in the first twelve and in 50 made-up ones. |
| **A rock that's called stuck, sunk or beyond reach can never be delivered.** It's called so exactly when it's outside its meadow, and is in a ridge or has no way down to it. | |
| **A hint gives the first century of a shortest win,** and its length. If there's none, it names the century before which a win was possible, and after which it wasn't. | |
| **An edit changes nothing before its own century.** It gives just the run that was asked for, cut off at its first win, and goes to the right moment. Each moment is exactly what the centuries before it make of the start. | Undo and Redo bring back the right game and moment. |
| **Looking back saves nothing,** and changes neither the game nor what can be undone or redone. | |
| **A link reads back as the valley number and centuries that it was made from,** and can be made for just the games within the limits. A game that's set up from one has its centuries up to the first win, and starts at its end. | Share puts the whole game in the link, and S, M and W stand for the right weather. Valleys 13 to 200, and two large numbers, still mean the same valleys. |
| **Reading an address never crashes or hangs.** | The right addresses are refused, and the page then opens. |
| **A century played or edited in a link's game makes it yours exactly when that valley's kept game isn't unfinished.** | Nothing else makes it yours, and the page keeps just your own games. |
| **Adding a win never drops a record or makes one worse,** and changes no other valley's. No record below 1 is read from a save. | The right wins earn a record. All the sound records and games in a damaged save are read. |
| **When kept games are merged, each valley keeps its later one,** by a count of its moves, and a link's game is left out. It's taken up exactly as its centuries left it, or fresh if they win. | The moves are counted correctly. The text that's stored doesn't change, and old saves open. |
| **If a new tab's valley has an unfinished kept game, that game is chosen for it.** It's never given one with an earlier move than the kept one. | A new tab opens the right valley. |
| **When one page of a tab saves its game, the other pages' games are put by unchanged.** | Back, Forward and a reload then find the right one. |
| **The picker's list of made-up valleys has just those with a record or a kept game that has centuries,** in order of number. | The picker shows that list. |

Everything else is only tested, including that each button and key uses the right rule on the right game, and that the answer is shown and saved.

- Random play is compared with separate, plain models of the ice, of the search for a win, of editing, and of three tabs that share their saves. A reload stands in for a page that the browser hadn't cached, and the tests only imitate a storage that's full for some saves and not for others.
- The layout, and the least size of the map, are measured in windows from 280 to 1,700 pixels wide, with one machine's fonts.
- The map's ice, rocks, letters, flags, signs, trails and forecast are read back from its pixels, and it's compared before and after a restart of the graphics. That flags, rings and names keep clear of each other goes by their positions.

Two things are checked as the page is built or run. The build refuses a landform whose reach stops short of a fork, meeting or lake, or whose floors at a fork differ by a multiple of 10 m. Wherever a valley or a puzzle is made, it's checked that its ice flows downhill to a lake, and that its boulders and meadows are in the valley.

No test covers speed, how the sounds sound, or how the scenery, the names and the forecast's dots look. Measured by hand, a link of 1,000 centuries opens in about half a second, and so does a picker with 300 valleys solved.

## The rules

### Ice and boulders

A valley is made of cells, and each has room for one unit of ice. In a century the melt comes first, and then the snow.

| Century | Each tongue loses | Each glacier's head gains |
|-|-|-|
| Snowy | 0 units | 2 units |
| Mild | 1 | 1 |
| Warm | 2 | 0 |

- A unit of snow moves the ice one cell along its route, with all the boulders that ride on it. Where two glaciers share a valley, both move it.
- Melt takes the last cell of every tongue, and sets its boulders down there.
- Ice pushes a lone boulder ahead of it, even onto another glacier. Two or more that lie in a cell of land make a ridge, which never moves, and which the ice flows over.
- At a fork, ice takes the lower route. A route's height is its floor, plus 10 m for each boulder in a ridge along that arm. A ridge counts only as far as its arm's next fork, meeting or lake, so in valley 12, one in Willow Arm doesn't count at the first fork. A tie would go to the first arm, but the floors are chosen so that there never is one.
- A tongue that's cut off stands still and melts. Ice that stops at a fork isn't a tongue's end while a cut-off tongue is joined to it. So just after a fork turns, a mild century melts the old arm and advances into the new one.
- Ice that reaches a lake melts there. Its boulders stay in the lake, in plain sight.
- You win when every lettered rock is in its meadow, with no ice there. Par is the fewest centuries possible, and earns three stars. Up to two more earns two.
- The page warns you of a rock that can never be delivered. A game can be lost with no such rock, and then only a hint tells you.

### Looking back and editing

- Choosing a century in the timeline shows the moment just before it, and Now shows the end. The map, notebook, warnings, forecast and hint are for the moment shown, but "used" counts every century. A won game's result shows only at its end.
- Left and Right step one century, and can be held down. Home and End go to the first century and to Now. A look is shown at once, with no animation.
- Looking back never changes a game, a record, or what can be undone or redone. It saves nothing, so a reload or opening a valley shows the end.
- While you look back, Snowy, Mild or Warm replaces the chosen century, plays it and moves on one. The same weather only moves on. Insert (I, and then 1, 2 or 3) puts a century before the chosen one, plays it and moves on one. Remove (Delete) takes the chosen one out, and the moment stays. At Now no century is chosen, so those two are off.
- An edit changes nothing before its own century. Later centuries keep their weather and order, and are worked out afresh. If the new run wins, those after its first win are dropped, and the map goes to the end once it has played the new century. A won game that no longer wins is unfinished again, and its record stays.
- Undo goes back up to 1,000 steps. An edit is one step, even if it wins with just the centuries that the game had before. Undo brings back the centuries and the moment shown just before a step, and Redo those just after it, wherever you've looked since.
- At a lost moment, the hint names the first century after which no win is possible, and marks it in the timeline.

### Links

- Share copies the page's address, less any query or fragment, with `?valley=12&run=SMWM` at its end. S, M and W are snowy, mild and warm. A link has all of the game's centuries, whichever moment is shown, and with none it's just `?valley=12`. If the browser won't copy, the link is shown in the message strip, to copy by hand.
- A link holds a valley from 1 to 1,000,000, in digits, and up to 1,000 centuries. Share is off for a game beyond that.
- Opening a link shows its valley at the end of its centuries, and Undo steps back through them. Centuries after the first win are dropped. Small letters and percent escapes will do, and an empty run has no centuries. Any other part of the address is ignored, and so is a second `valley` or `run`.
- If an address has `valley` or `run` but isn't such a link, the page opens as it would without them, and says "That link isn't a game."
- A link stays in the address bar until you move or open another game. While it's there, its game is saved nowhere, so the plain address never shows it.

### What's kept

Your records and games are kept in the browser, under each valley's number, so a number has to go on meaning the same valley. A *move* is a century, an edit, Undo, Redo or Start over. A game is *unfinished* if it has centuries and isn't won.

- **Each valley keeps the game of your own that was last moved there,** in any tab. Only a move changes it, so opening a valley never loses or changes an unfinished game or a record.
- **Opening a valley,** by the picker or by Next valley, takes up that game, and Undo steps back through its centuries. If it was won or started over, the valley opens fresh. What could be redone isn't kept.
- **A link's game becomes yours** when you play or edit a century in it while you have no unfinished game in that valley. It's then the kept game, like any other. Until then it belongs to its tab alone, through any moves and reloads, and choosing the valley takes up yours. So a link never replaces your unfinished game.
- **A win in a link's game earns a record** once you've played or edited a century in it, whether or not it's kept. Opening it, Undo, Redo and Start over aren't enough.
- **A tab's screen changes only by what's done in that tab.** A reload, Back and Forward show each page with the game that was left on it, whether or not the browser had cached the page. So a tab or an earlier page can be behind the kept game, and choosing the valley again takes up the later one.
- **A new tab opens the valley that you last moved in or chose.** A link's game that isn't yours doesn't count, and nor does a reload. If that valley has an unfinished game, it shows that one, and otherwise the win or the fresh start that you left there.
- **The picker** says how many centuries each unfinished game has used. After the first twelve, it offers the first made-up valley that's unsolved, and each that's solved or has an unfinished game, four at a time in order of number. "Of 36 stars" counts only the first twelve.
- **A save that fails** is tried again with each move, for as long as the page is open, and after a reload if the tab's storage had room for it. A game that couldn't be saved gives way to one that another tab has saved in that valley meanwhile, even from a link, since no other tab can know of it.
- **A record or a kept game that can't be read** costs only itself, and a record below 1 counts as none. But if the list of records, or of kept games, can't be read at all, as when its text is cut short, it counts as empty, and the next save replaces it.
- **The game in an old save** becomes its valley's kept game, unless it's a link's. Then a new tab opens that valley with your own game.

Even when every save works, there are two ways in which you can still lose a game:

- **A move in a tab or an earlier page that's behind replaces the kept game.** Nothing warns you that it's behind, and Undo there doesn't bring the later game back.
- **Start over can't be undone after a reload,** or once you've opened another valley.

### What's shown

- Nothing that the page tells you hides the valley. Messages have a strip between the map and the century buttons, which is always as tall as the longest of them, so nothing moves when one comes or goes.
- The strip has one message at a time: the latest hint or message about a link, or else a rock that can't be delivered, or else a save that has failed. A hint or a message about a link goes when the game or the moment changes. A stranded rock's warning ends "Change a century." at every moment.
- The timeline is one row under the map, which scrolls sideways to keep the moment shown in view. It can be seen whenever the century buttons can, each century is at least 24 pixels each way, and nothing moves as it grows or when you look back. Now is always in view, and so is a century that a hint has marked.
- A win's result takes the century buttons' place. In any window that's at least 320 pixels each way, its words are all inside its card.
- Each lettered rock that moves has a trail in its color, through every cell that it passes in the whole game. It's strong as far as the rock has come, and faint from there to a hollow ring where the rock ends up. Once the rock is there, it takes the ring's place. Each trail is a solid line in one of three lanes, and the forecast is dotted. No trail or ring hides a letter, flag or sign. While you look back, the map's description says where each lettered rock ends up.
- In any pile, every lettered rock's letter can be read. Boulders lie in rows of three, with the lettered ones first, and the letters are painted over everything else.
- If the browser restarts its graphics, the whole map is drawn again as soon as it gives them back.

## The code

    stet run --watch    # serves the page, and builds it again as you edit
    stet test           # runs the tests, some of them in Chromium. --scripts adds test/
    stet prove          # proves the claims
    stet release        # writes the site to site/dist

The program is in site/src. To follow a move, start at play.stet. The top of saves.stet says what's stored, where, and which copy counts.

| Part | Files |
|-|-|
| The rules and the search, with their claims | valley, glacier, century, puzzle, game, revision, chronicle, trail, forks, journal, link, solver, hint, and the longer proofs in proofs/ |
| Levels | landform, atlas, level, rocks, campaign, uncharted |
| From a glacier to a picture | point, chart, terrain, placement, scene, film, description, and paint/ |
| State | play, saves, address, projector, forecast, screen, sound, commands |
| Views | app, map_view, timeline, controls, notebook, verdict, sharing, valley_picker, help, stars |

A file's tests are beside it, in a .tests file of the same name. These others cover a subject, or serve the rest:

| Tests | What they're for |
|-|-|
| saving/ | They test all that's saved, in a file for each subject. Its tabs.tests has the model of several tabs. |
| looking, editing, opening | They look back, edit and open links on the page. |
| layout | It tests the page's fit in its window, and the map's least size. |
| pins | It pins the made-up valleys to their numbers. |
| model, session | They model the ice, and one page's Undo and Redo, and share no code with what they check. |
| playing, measuring, reading, colors, samples | They're helpers, which drive the page, measure it, read the map's writing, name its colors and make small valleys. |
| test/graphics.mjs | This script, outside site/src, restarts Chromium's graphics. |

The page uses Stet's look, icons, dialog, menus, shortcuts and extra/undo. It leaves out extra/zoomable, since the whole valley has to be seen at once, and toasts, since a hint or a warning has to stay until the game moves on. A link to copy by hand isn't in a dialog, which would hide the valley. Tooltips would cover the forecast, and neither the notebook's two-line lists nor the picker's tiles have anything for extra/data_table to sort. The timeline doesn't use widgets/list_keys, since its arrows are shortcuts that work wherever the focus is.
