# A Boulder Rides the Glacier

A puzzle in a web page. You choose a snowy, mild or warm century, and a branching glacier advances or melts, carrying its boulders with it. Leave each lettered rock in the meadow that flies its flag, in as few centuries as you can.

There are twelve valleys that teach the game, and then as many made-up ones as you like. Click a century or press 1, 2 or 3, and point at one to see what it would do. Z undoes, Y redoes, R starts over and H gives a hint. Choose a century in the timeline to look back at it, or to change it. Share copies a link to the game. Your records and each valley's unfinished game are kept in the browser. Undo goes back up to 1,000 steps.

It's written in Stet, whose pages are experimental. It has only been tried in Chromium.

    stet run --watch    # serves it at http://127.0.0.1:8080
    stet test           # runs the tests, some of them in Chromium. --scripts adds test/
    stet prove          # proves the claims
    stet release        # writes the site to site/dist

## The rules

A valley is made of cells, and each has room for one unit of ice. In a century the melt comes first, and then the snow.

| Century | Each tongue loses | Each glacier's head gains |
|-|-|-|
| Snowy | 0 units | 2 units |
| Mild | 1 | 1 |
| Warm | 2 | 0 |

- A unit of snow moves the ice one cell along its route, with all the boulders that ride on it. Where two glaciers share a valley, both move it.
- Melt takes the last cell of every tongue, and sets its boulders down there.
- Ice pushes a lone boulder ahead of it, even onto another glacier. Two or more in a cell make a ridge, which never moves, and which the ice flows over.
- At a fork, ice takes the lower route. A route's height is its floor, plus 10 m for each boulder in a ridge along that arm. A ridge counts only as far as its arm's next fork, meeting or lake, so in valley 12, one in Willow Arm doesn't count at the first fork.
- A tongue that's cut off stands still and melts. Ice that stops at a fork isn't a tongue's end while a cut-off tongue is joined to it. So just after a fork turns, a mild century melts the old arm and advances into the new one.
- Ice that reaches a lake melts there. Its boulders stay in the lake, in plain sight.
- Par is the fewest centuries possible, and earns three stars. Up to two more earns two.

The brief leaves ties at a fork open. The code would take the first arm, but the floors are chosen so that a tie never happens.

## Looking back and editing

- Choosing a century in the timeline shows the moment just before it, and Now shows the end. The map, notebook, warnings, forecast and hint are for the moment shown, but "used" counts every century. A won game's result shows only at its end.
- Left and Right step one century, and can be held down. Home and End go to the first century and to Now. A look is shown at once, with no animation.
- Looking back never changes a game, a record, or what can be undone or redone. It saves nothing, so a reload or opening a valley shows the end.
- While you look back, Snowy, Mild or Warm replaces the chosen century, plays it and moves on one. The same weather only moves on. Insert (I, and then 1, 2 or 3) puts a century before the chosen one, plays it and moves on one. Remove (Delete) takes the chosen one out, and the moment stays. At Now no century is chosen, so those two are off.
- An edit changes nothing before its own century. Later centuries keep their weather and order, and are worked out afresh. If the new run wins, those after its first win are dropped, and the map goes to the end once it has played the new century. A won game that no longer wins is unfinished again, and its record stays.
- An edit is one step for Undo, even if it wins with just the centuries that the game had before. Undo brings back the centuries and the moment shown just before a step, and Redo those just after it, wherever you've looked since.
- At a lost moment, the hint names the first century after which no win is possible, and marks it in the timeline. A hint goes when the game or the moment changes.

## Links

- Share copies the page's own address, less any query or fragment, with `?valley=12&run=SMWM` at its end. S, M and W are snowy, mild and warm. A link has all of the game's centuries, whichever moment is shown, and with none it's just `?valley=12`. If the browser won't copy, the link is shown in the message strip, to copy by hand.
- A link holds a valley from 1 to 1,000,000, in digits, and up to 1,000 centuries. Share is off for a game beyond that.
- Opening a link shows its valley at the end of its centuries, and Undo steps back through them. Centuries after the first win are dropped. Small letters and percent escapes will do, and an empty run has no centuries. Any other part of the address is ignored, and so is a second `valley` or `run`.
- If an address has `valley` or `run` but isn't such a link, the page opens as it would without them, and says "That link isn't a game."
- A link's game never replaces your unfinished game, which is one that has centuries and isn't won. While you have one in that valley, the link's game belongs to its tab alone, through any moves and reloads, and choosing the valley takes up yours.
- If you have none there when you play or edit a century in it, the link's game becomes the kept game. From then on it's your own, like any other.
- Opening a link, Undo, Redo and Start over neither keep its game nor earn a record. Once you've played or edited a century in it, a win counts, whether or not the game is kept.
- A link stays in the address bar until you move or open another game. It's then taken out, so that a reload shows the game that was on the screen.
- Back and Forward show each page of a tab's history with the game that was left on it, whether or not the browser had cached the page. A link that you haven't moved in is saved nowhere, so the plain address never shows it. Like a tab that's behind, an earlier page can have an older game than the kept one.

## What's kept

- Each valley keeps the game of your own that was last moved there, in any tab. Only a century, an edit, Undo, Redo or Start over changes it, so opening a valley never loses or changes an unfinished game or a record.
- Opening a valley, by the picker or by Next valley, takes up that game, and Undo steps back through its centuries. If it was won or started over, the valley opens fresh. What could be redone isn't kept. The picker says how many centuries each unfinished game has used.
- After the first twelve, the picker offers the first made-up valley that's unsolved, and each that's solved or has an unfinished game, four at a time in order of number. "Of 36 stars" counts only the first twelve.
- A tab's screen changes only by what's done in that tab. It comes back to its own game after a reload, even if another tab has moved in that valley since, and choosing the valley again takes up the later game.
- A new tab opens the valley that you last played in or chose. A link's game that isn't kept doesn't count, and nor does a reload. If that valley has an unfinished game, it shows that one, and otherwise the win or the fresh start that you left there.
- A record or a kept game that can't be read costs only itself, and a record below 1 counts as none. But if the list of records, or of kept games, can't be read at all, as when its text is cut short, it counts as empty, and the next save replaces it.
- The game in an old save becomes its valley's kept game, unless it's a link's. Then a new tab opens that valley with your own game.
- A game or a record that couldn't be saved is tried again with each move, for as long as the page is open, and after a reload if the tab's own storage had room for it. Such a game gives way to one that another tab has saved in that valley meanwhile, even from a link, since no other tab can know of it.
- Records and games are saved under a valley's number, so a number has to go on meaning the same valley.

There are two ways in which you can still lose a game:

- **A move in a tab or an earlier page that's behind replaces the kept game.** Nothing warns you that it's behind, and Undo there doesn't bring the later game back.
- **Start over can't be undone after a reload,** or once you've opened another valley.

## What's shown

Nothing that the page tells you hides the valley. Hints and warnings have a strip of their own, between the map and the century buttons, which is always as tall as the longest of them. So they cover nothing, and nothing moves when one comes or goes. The strip has one message at a time: the latest hint or message about a link, or else a rock that can't be delivered, or else a save that has failed. A message about a link goes as a hint does. A stranded rock's warning ends "Change a century." at every moment.

The timeline is one row under the map, which scrolls sideways to keep the moment shown in view. It can be seen whenever the century buttons can, each century is at least 24 pixels each way, and nothing moves as it grows or when you look back. Now is always in view, and so is a century that a hint has marked.

A win's result takes the century buttons' place. In any window that's at least 320 pixels each way, its words are all inside its card.

Each lettered rock that moves has a trail in its color, through every cell that it passes in the whole game. It's strong as far as the rock has come, and faint from there to a hollow ring where the rock ends up. Once the rock is there, it takes the ring's place. Each trail is a solid line in one of three lanes, and the forecast is dotted. No trail or ring hides a letter, flag or sign. While you look back, the map's description says where each lettered rock ends up.

If the browser restarts its graphics, the whole map is drawn again as soon as it gives them back.

In any pile, every lettered rock's letter can be read. Boulders lie in rows of three, with the lettered ones first, and the letters are painted over everything else.

## What's proved

These rules are proved for every valley and every run of centuries. They share two gaps:

- The proofs are of the rules, and not of the page. It's only tested that a button or a key uses the right rule on the right game, and that the answer is then shown, drawn or saved.
- They say what an answer is, but not that one always comes. Only reading an address is proved never to crash or hang.

### Ice and boulders

- **A century is exactly what the table says:** first the melt, and then the snow, a unit at a time for each head in turn.
- **Ice changes only by whole units of snowfall and melt.** The ice on the ground always equals the first ice, plus the snowfall, less the melt. A unit of snow covers just the first bare cell on its route, or melts in a lake. A unit of melt takes just the end of a tongue.
- **A boulder moves only when ice carries or pushes it,** and only downstream. Each unit of snow carries the boulders that ride on its route one cell on, and pushes a lone boulder one cell ahead of the ice. Nothing else moves one.
- **A boulder is never lost.** A game has as many as it began with, each is in the valley, and none rides where there's no ice.
- **Two or more boulders that lie in one cell of land are a ridge,** which never moves or comes apart.
- **At a fork, ice never takes the higher route.** A route's height is its floor, plus 10 m for each boulder in a ridge along that arm. The signs and the notebook are given those same heights. That an arm runs just as far as the next fork, meeting or lake is only tested.
- **The animation and the forecast have just the steps of the real century.**
- **A rock's trail has no gap,** and runs from its first cell to its last, through its cell at every moment. If a rock goes all the way round a mountain within a century, it's only tested that the trail takes the same side.

### Winning and hints

- **A game is won exactly when every lettered rock is in its own meadow, with no ice there.** No century follows a win.
- **A rock that's called stuck, sunk or beyond reach can never be delivered.** It's called so exactly when it's outside its meadow, and either is in a ridge or has no way down to the meadow. A game can be lost with no such rock, and then only a hint tells you.
- **If there's a way to win, a hint gives the first century of a shortest one,** and its length.
- **If there's none, a hint names the century that lost the game.** A win was possible just before it, and not after. That each valley can be won at all is only tested, and so are par and the stars.

### Looking back and editing

- **However a game was edited, each moment is exactly what the centuries before it make of the start.**
- **An edit changes nothing before its own century.** It gives just the run that was asked for, cut off at its first win. After a win it shows the end. Otherwise Remove stays at the same moment, and the other edits move on one. What Undo and Redo bring back is only tested.
- **Looking back changes neither the game nor what can be undone or redone,** and it saves nothing, so it can't change a saved record.

### Links

- **A link reads back as the very valley number and centuries that it was made from.** A link can be made for just the games that are within the limits. It's only tested that Share puts the whole game in it, that S, M and W stand for the right weather, and that a number means the same valley for everyone.
- **A game that's set up from a link has all of its centuries, up to the first win,** and starts at its end.
- **Reading an address never crashes or hangs,** however it's mangled. Which addresses are refused, and that the page then opens, are only tested.

### Records and kept games

- **Adding a win to the records never drops a record or makes one worse,** and changes no other valley's.
- **A kept game is taken up exactly as its centuries left it,** or fresh if they win.
- **When kept games are merged, as from two tabs, each valley keeps its later one,** going by a count of its moves. A game that's marked as a link's is left out. Counting the moves is only tested.
- **A century played or edited in a link's game makes it yours exactly when that valley's kept game isn't unfinished.** It's only tested that nothing else makes it yours, that the page then keeps just your own games, and which wins earn a record.
- **If a new tab's valley has an unfinished kept game, that's the game that is chosen for it.** It's never given one with an earlier move than the kept one. Which valley it opens is only tested.
- **When one page of a tab takes over the tab's bookmark, the other pages' games are put by unchanged.** That Back, Forward and a reload then find the right one is only tested.
- **No record below 1 is ever read from a save.** That the sound records and games in a damaged save are all read is only tested.
- **The picker's list of made-up valleys has just those with a record or a kept game,** in order of number. A game with no centuries doesn't count.

## What's checked as it's built or run

- The build refuses a landform whose reach stops short of a fork, meeting or lake, or whose floors at a fork differ by a multiple of 10 m. It's proved that no ridges can level any other fork. That a valley's cells get their landform's floors is only tested.
- Wherever a valley or a puzzle is made, it's checked that its ice flows downhill to a lake, and that its boulders and meadows are in the valley.

## What's only tested

- Whole centuries, and the height of every arm, against a separate model that moves blocks of ice and finds an arm by walking it. That runs in all eight landforms, and in random tangles of forks and meetings.
- Par, for all twelve valleys and 50 of the made-up ones, against both the solver and a search of the model that never gives up on a rock. The solver and the hints are compared with that search too, with up to three marked rocks.
- That the made-up valleys haven't changed, for numbers 13 to 200 and two large ones, and that an old save can still be won in each of valleys 1 to 20.
- The page: its buttons, keys, notebook, dialogs, stars and saves, and its fit in windows from 320 to 1700 pixels wide, upright and on their side. In 36 shapes of window, no message covers or moves anything. Random keys and reloads are compared with a model of the history and the record, and so are three tabs that play, open valleys and reload in turn. Saving is also tried with the storage full, with old saves and with a tab that missed another's moves.
- Looking and editing: random looks, edits, Undo, Redo and reloads are compared with a model, both in the rules and on the page with its saves. The timeline is measured in ten windows from 280 to 1700 pixels wide, and used by touch in two.
- Links: good, mangled and random ones are opened on the page, with reloads, other tabs, old saves and the storage full. Share is used by touch in three windows, and with a fake browser that's slow to copy or refuses.
- Whose a game is: two tabs open links, play, edit, choose valleys, reload, go Back and Forward, lose saves and give way to new tabs at random, and their screens, kept games and records are compared with a model. Chromium caches the pages there, so a reload stands in for one that it hadn't. Back with the cache off, and a shared storage that's really full while the tab's own isn't, were tried by hand.
- Damaged saves: random entries are damaged in any of their parts, and just the others have to show and stay saved.
- A result's fit in its card, in 84 windows from 320 to 1600 pixels wide, with and without a touch screen, in one machine's fonts.
- A restart of the graphics: test/graphics.mjs crashes Chromium's GPU process, with a GPU that's drawn in software, and also wipes each canvas in turn. It compares the map's pixels before and after, and needs node.
- Trails: tests read the strong and faint parts and the rings back from the canvas, in two valleys. By positions and sizes, no two trails run on top of each other along a way that they share, and no ring touches a sign, in any cell of any landform.
- The map: tests read the ice, rocks, ridges, flags and signs' colors back from the canvas, and the forecast for a ride, a push, a melt, a mild century and a fork that turns. They also read the heights on two signs, all five letters on rocks and flags, and the letters in five kinds of pile, by comparing pixels with the shapes of a bold sans-serif font.
- Where things go on the map: that each flag is by its own meadow and hides nothing, for every three meadows in every landform; that each boulder shows in a pile of up to six, where no lettered rock lies on the middle of another; and that no name is covered in the first 200 valleys. These go by positions and sizes, and not by pixels.

Every made-up valley that a link can name, up to 1,000,000, was made once by hand in a native build, and none failed or hung. Only a sample has been drawn.

Speed has only been measured by hand. With 300 made-up valleys solved, the picker opened in half a second. With 500 centuries, a look took up to 0.05 s and an edit up to 0.2 s, or 0.6 s with the processor slowed to a quarter. A link with 1,000 centuries opened in under half a second.

The scenery, the names on the map, the timeline's scroll bar and the forecast's dotted trails have only been looked at. The sounds run in a test, but nobody has listened to them.

## The code

Apart from one script in test/, it's all in site/src, with each file's tests beside it. The model is in model.tests, the pinned valleys are in pins.tests, the page's looks and edits are in looking.tests and editing.tests, its opening of links is in opening.tests, the model of tabs and links is in keeping.tests, damaged saves are in damage.tests, and the longer proofs are in site/src/proofs.

| Part | Files |
|-|-|
| The rules and the search, with their claims | valley, glacier, century, puzzle, game, revision, chronicle, trail, forks, journal, link, solver, hint |
| Levels | landform, atlas, level, rocks, campaign, uncharted |
| From a glacier to a picture | point, chart, terrain, placement, scene, film, description, and paint/ |
| State | play, projector, forecast, screen, address, sound, commands |
| Views | app, map_view, timeline, controls, notebook, verdict, sharing, valley_picker, help, stars |

It uses Stet's look, icons, dialog, menus, shortcuts and extra/undo. It leaves out extra/zoomable, since the whole valley has to be seen at once, and toasts, since a hint or a warning has to stay until the game moves on. A link to copy by hand isn't in a dialog, which would hide the valley. Tooltips would cover the forecast, and neither the notebook's two-line lists nor the picker's tiles have anything for extra/data_table to sort. The timeline doesn't use widgets/list_keys, since its arrows are shortcuts that work wherever the focus is.
