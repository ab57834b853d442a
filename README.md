# Breaking Trail for Yaks

A terminal game. You walk ahead of twelve yaks through late snow, probing drifts and trampling a way
over a pass to summer grass. Each animal judges the trail for itself, and deepens it for the next.
Mothers turn back for their calves, the wind refills the track, and each day ends with a count at
the camp that you choose. A crossing takes about five days.

    stet build -o tmp/yaks
    tmp/yaks                   # carries on from where you left off
    tmp/yaks --new             # starts a new crossing, on a random pass
    tmp/yaks --new --seed 3    # starts one on this pass

It looks best in a terminal of 256 colors and at least 80 by 24. It saves at each camp and when you
leave, in `$XDG_STATE_HOME/yaks`, or else `~/.local/state/yaks`.

| Key | What it does |
|-|-|
| Arrows, or `w` `a` `s` `d` | Walk. Deep snow is slow |
| `p` | Probe the snow around you |
| `t` | Trample where you stand |
| `c` | Halt the herd while you scout, or call it on |
| Space | Wait |
| `e` | Make camp. You're told who won't reach it before you decide |
| `?` | Show the help, and what the map's marks mean |
| `q` | Save and quit |

Time passes only when you act. Wading drains a yak's strength, and a night at a marked site gives it
back. Trampling spares the herd, but it uses up daylight, and the next site may be far. You're
across when all twelve are in camp on the grass. If a night leaves any of them with no strength, the
crossing is over.

## What's proved
- **Routes.** Given what a yak makes of each spot in view, the route that it picks can be walked,
  and no other route through those spots is less tiring. Working out that view from the snow, the
  rocks and the herd is only tested, and so is the choice of where it wants to go.
- **Calves.** A mother and her calf are never more than five paces apart, and no yak ever chooses a
  step that would take it past that. That she waits or turns back is only tested.
- **Snow.** Trampling changes only the spot underfoot, and never deepens it. Snowfall adds the same
  depth everywhere, and melting takes the same depth until the ground is bare. Drift makes and loses
  no snow. The snowfield has no other methods that change it, and the compiler checks which modules
  call those four. That they're called at the right times and places is only tested.
- **The count** has one line for each of the twelve, with that yak's true position from the tent.
  Its wording on the screen, and who's called "in camp", are only tested.
- **Saves.** A crossing that's turned into bytes reads back exactly as it was. Writing the file,
  refusing a damaged one and keeping out a second copy of the game are only tested.

## What's only tested
Everything else, including the screens, the weather, the nights and the making of a pass. Two simple
herders play whole crossings on a few passes: the careful one gets across, and the heedless one
doesn't. Nothing shows that every pass can be crossed.

## The code
| In src/ | What's there |
|-|-|
| grid, daylight, pass | The map, the clock and the lie of the land |
| snow, weather | The snow, and what changes it |
| roster, herd | The twelve yaks, and where they are |
| route, instinct, walking | How a yak finds a route, chooses, and moves |
| camp, journey | The count and the night, and the herder's actions |
| app, view, remarks, `*_view` | The keys and the screens |
| main, saves | The terminal and the saved file |
