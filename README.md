# A Boulder Rides the Glacier

A puzzle in a web page. You choose a snowy, mild or warm century, and a branching glacier advances or melts, carrying its boulders with it. Leave each lettered rock in the meadow that flies its flag, in as few centuries as you can.

There are twelve valleys that teach the game, and then as many made-up ones as you like. Click a century or press 1, 2 or 3, and point at one to see what it would do. Z undoes, Y redoes, R starts over and H gives a hint. Your records and the game in progress are kept in the browser.

It's written in Stet, whose pages are experimental. It has only been tried in Chromium.

    stet run --watch    # serves it at http://127.0.0.1:8080
    stet test           # runs the tests, some of them in Chromium
    stet prove          # proves the claims
    stet release        # writes the site to site/dist

## The rules

A valley is made of cells, and each has room for one unit of ice. In a century the melt comes first, and then the snow.

| Century | Each tongue loses | Each glacier's head gains |
|-|-|-|
| Snowy | 0 units | 2 units |
| Mild | 1 | 1 |
| Warm | 2 | 0 |

- A unit of snow moves the ice one cell along its route, with all the boulders that ride on it. Where two glaciers share a valley, both move it.
- Melt takes the last cell of every tongue, and sets its boulders down there.
- Ice pushes a lone boulder ahead of it, even onto another glacier. Two or more in a cell make a ridge, which never moves, and which the ice flows over.
- At a fork, ice takes the lower route. A route's height is its floor, plus 10 m for each boulder in a ridge anywhere along that arm, as far as its next fork, meeting or lake. A tongue that's cut off stands still and melts.
- Ice that reaches a lake melts there. Its boulders stay in the lake, in plain sight.
- Par is the fewest centuries possible, and earns three stars. Up to two more earns two.

The brief leaves ties at a fork open. The code would take the first arm, but the floors are chosen so that a tie never happens.

## What's proved

These hold for every valley and every run of centuries, for calls that return.

- **Ice changes only by whole units of snowfall and melt.** The ice on the ground always equals the first ice, plus the snowfall, less the melt. The snowfall is exactly what the chosen centuries bring. A unit of snow adds just the first bare cell on its route, or melts in a lake, and a round of melt takes just the end of each tongue.
- **A boulder moves only when ice carries or pushes it.** Each unit of snow moves the riders on its route, and a lone boulder on the land that it covers, by one cell, and leaves the others alone. Melt moves none. Over a century, none goes uphill, none moves in a warm one, and any that has moved has ice where it was.
- **A boulder is never lost.** A game has as many as it began with, each is in a cell of the valley, and none rides where there's no ice.
- **At a fork, ice takes a route that's no higher than the other.** Adding up a route's height, and deciding what counts as a ridge, are only tested.
- **A game is won exactly when** every marked rock is in its own meadow, with no ice there.
- Adding a result to the records never drops one or makes one worse. Saving them is only tested.

## What's only tested

- Whole centuries, with their amounts of snow and melt and the heights of their routes, against a separate model that moves blocks of ice.
- The search behind par and hints, against trying every run of centuries in small valleys. Par is checked for all twelve valleys and 50 of the made-up ones.
- That no fork can be level.
- The page: its buttons, keys, notebook, dialogs and saves, and its fit on a phone. Tests read the ice, rocks, ridges, flags, signs' colors and forecast back from the canvas.

The scenery and the canvas's lettering have only been looked at. The sounds run in a test, but nobody has listened to them.

## The code

It's all in site/src, with each file's tests beside it.

| Part | Files |
|-|-|
| The rules, with their claims | valley, glacier, century, puzzle, game, forks, journal |
| Levels and search | landform, atlas, level, rocks, campaign, uncharted, solver, hint |
| From a glacier to a picture | point, chart, terrain, placement, scene, film, description, and paint/ |
| State | play, projector, forecast, screen, sound, commands |
| Views | app, map_view, controls, notebook, verdict, valley_picker, help, stars |

It uses Stet's look, icons, dialog, shortcuts and extra/undo. It leaves out extra/zoomable, since the whole valley has to be seen at once, and toasts, since a hint or a warning has to stay until the game moves on. Tooltips would cover the forecast, and the notebook's two-line lists have nothing for extra/data_table to sort.
