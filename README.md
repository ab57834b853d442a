# Breaking Trail for Yaks

A terminal game. You walk ahead of twelve yaks through late snow, probing drifts and trampling a way
over a pass to summer grass. Each animal judges the trail for itself, and deepens it for the next.
Mothers turn back for their calves, the wind refills the track, and each day ends with a count at
the camp that you choose. A crossing takes about five days.

    stet build -o tmp/yaks
    tmp/yaks                   # carries on from where you left off
    tmp/yaks --new             # starts a new crossing, on a random pass
    tmp/yaks --new --seed 3    # starts one on this pass

It looks best in a terminal of 256 colors and at least 80 by 24. It saves at each camp and when you
leave, in `$XDG_STATE_HOME/yaks`, or else `~/.local/state/yaks`.

| Key | What it does |
|-|-|
| Arrows, or `w` `a` `s` `d` | Walk. Deep snow is slow |
| `p` | Probe the snow around you |
| `t` | Trample where you stand |
| `c` | Halt the herd while you scout, or call it on |
| `l` | Choose who breaks trail: a digit for one yak, `0` for nobody, or `r` for turns |
| Space | Wait |
| `e` | Make camp. You're told who won't reach it before you decide |
| `f` | In the camp dialog, make camp and fetch the stray that it names |
| `?` | Show the help, and what the map's marks mean |
| `q` | Save and quit |

Time passes only when you act. Wading drains a yak's strength, and a night at a marked site gives it
back. Trampling spares the herd, but it uses up daylight, and the next site may be far. You're
across when all twelve are in camp on the grass. If a night leaves any of them with no strength, the
crossing is over. A yak that's getting nowhere stops and balks. Go back and tread a way for it, or
call the herd again.

Whoever is nearest to you does the hard wading, unless you choose a leader, which is marked `>`. The
other grown yaks then wait behind it, except while it balks. It gives up the lead if it lies down,
falls below 25%, gets stuck or is left out of camp. If the bulls and oxen take turns, the strongest
takes over once he's ahead of the leader by a tenth of full strength. A mother makes a slow leader,
since she waits for her calf and the herd waits for her.

If a yak would be left out no more than 12 paces from the tent, you can go out with a rope as you
make camp, once a night. You fetch the weakest such yak, at no cost, and it spends the night at the
tent. The dialog says first what would come of it. A mother or a calf is passed over if the other is
more than five paces from the tent, since the two would be out of earshot.

## What's proved
The proofs are about calls that return. None says that the game can't panic or hang: indexes and
arithmetic that the compiler couldn't prove safe are checked as it runs.

- **Routes.** Each step that a yak takes is the first of a least tiring route over the real snow,
  among all those that keep off the rocks, within today's sight and in earshot of its calf or
  mother. It takes that step unless it's still busy, too weak, queueing, held back by the leader or
  out of tries at it, and nothing else can move it but your rope. It chooses to stand only where it
  wants to be, and to balk only if no route beats staying put. Each time the herd is advanced, every
  yak gets one turn. Where it wants to be, what a pace nearer is worth to it, how its tries are
  counted, that the herd is advanced once in a tick and that it comes to rest are only tested.
- **Leading.** No grown yak takes a step toward you that leaves it nearer than the leader is, unless
  she's turning back for her calf, the leader balks or the tent is up. Waiting uses up no try. A yak
  can be chosen just when it's grown, on its feet, at 25% or more and within 15 paces, on the trail
  by daylight. Choosing takes no time and doesn't end a halt. When the lead is looked at, a leader
  loses it just if it's lying down, flagging, stuck, outside the camp at dawn, or due to be relieved
  in turn. It then goes to the strongest bull or ox that can be chosen if they're taking turns, and
  else to nobody. The proofs of routes, pacing and calves hold whoever leads. When the lead is
  looked at, the leader's place in the file, that choosing makes the herd try afresh, the remarks,
  and that a crossing with nobody chosen or fetched goes as it always did are only tested.
- **Pacing.** No yak enters one spot more than nine times, for as long as you only wait, probe,
  trample or take paces that bring you no nearer to it. That it usually stops sooner, that it's then
  listed and named as stuck, and that it follows when you go back for it are only tested.
- **Calves.** A mother and her calf are never more than five paces apart. When it balks or lies down
  she chooses to turn back, unless she's beside it or no route to it beats staying put. She never
  presses on while it has lain down or is on the move four paces away, and it never chooses to stand
  outside a camp that she's in.
- **Snow.** Trampling changes only the spot underfoot, and never deepens it, and only the herder and
  a stepping yak do it. Snowfall adds the same depth everywhere, and melting takes the same depth
  until the ground is bare. Drift moves loose snow just one spot downwind, onto a lower surface, and
  makes and loses none. In every action, making camp and the night included, the snow gets one spell
  of that day's weather for each half hour that has passed (a night counts as four hours), and
  otherwise is only trodden down. So no action can swap in other snow. The compiler checks that only
  the weather calls for snowfall, melting and drift. A spell brings half an hour of its sky's fall
  and melt, and one blow of the day's wind. That it does nothing besides, and when the herder
  tramples, are only tested.
- **The count** has one line for each of the twelve, with that yak's true position from the tent,
  and has it in camp just when it's within six paces. The night feeds and shelters just those yaks,
  and leaves each where it was, with the strength that the count foretold. You're across just when
  you camp on the grass with all twelve in camp, and the crossing is lost just when a night leaves
  one with no strength. The wording on the screen, and which kind of site a tent is on, are only
  tested.
- **Fetching.** Making camp with a fetch gives the same camp as without, except that one yak is at
  the tent, which may end the crossing. It's the weakest of those that are 7 to 12 paces out and
  whose calf or mother, if any, is within five paces of the tent, and the earlier in the list on a
  tie. Nobody is moved if there's no such yak. The clock, the snow and every yak's strength are the
  same, and a night there leaves no yak weaker than it would have without the fetch. That `f` does
  this, only once a night, that the dialog foretells the count for both keys, and that Enter makes
  camp as it always did are only tested.
- **Saves.** A crossing that's turned into bytes reads back exactly as it was. Writing the file,
  refusing a damaged one and keeping out a second copy of the game are only tested.

## What's only tested
Everything else, including the screens, the choice of each day's weather and the making of a pass.
The interface replaces the whole crossing when you load one, confirm a camp or start anew, and that
it does so with the right one is only tested.

**That a pass can be crossed** isn't proved. A scripted careful herder, who knows every depth, plays
whole crossings. Where that herder loses, a search tries another plan on one or two of the days. The
tests do that on random passes and on the hardest known ones, and see that a heedless herder loses
three chosen ones. In a single run over passes 0 to 19,999, with nobody chosen to lead, the careful
herder lost 155, and the search found a way over every one of those. The search has hindsight, which
a player doesn't.

## The code
| In src/ | What's there |
|-|-|
| grid, daylight, pass | The map, the clock and the lie of the land |
| snow, weather | The snow, and what changes it |
| roster, herd | The twelve yaks, and where they are |
| route, instinct, walking | How a yak finds a route, chooses, and moves |
| lead | Who breaks trail, and when that changes |
| camp, journey | The count, the stray to fetch and the night, and the herder's actions |
| `*_rule` | The terms that the claims about routes, snow, camps and the lead use |
| app, view, remarks, `*_view` | The keys and the screens |
| main, saves | The terminal and the saved file |
