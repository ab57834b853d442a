# Breaking Trail for Yaks

This is a game for the terminal. You walk ahead of twelve yaks through late snow, probing drifts and
trampling a way east over a pass to summer grass. Each animal judges the trail for itself, and
deepens it for the next. Mothers turn back for their calves, the wind refills the track, and each
day ends with a count of the herd at the camp that you choose. A crossing takes about five days.

## Building it
The game is written in Stet, and you need `stet` to build it.

    stet build -o tmp/yaks
    tmp/yaks                   # carries on from where you left off
    tmp/yaks --new             # starts a new crossing, on a random pass
    tmp/yaks --new --seed 3    # starts a new crossing, on pass 3

It looks best in a terminal of 256 colors and at least 80 by 24. It saves at each camp and when you
leave, in `$XDG_STATE_HOME/yaks`, or else in `~/.local/state/yaks`.

## A first day
Run `tmp/yaks --new --seed 1`, which replaces any crossing that you've saved.

1. The first screen is the help. Press Enter to close it. You're the `@@` on the map, and the herd
   is behind you.
2. Press `d` 19 times to walk east. It's now 07:54, and the game says "You could camp at Juniper
   Fold: walls and old hay."
3. Press `e`. A dialog says "All twelve will come in." Press Enter to make camp.

You then see the evening count, which says where each yak is and how much strength it has.

    Day 1: the count at Juniper Fold
    Distances are in paces from the tent.

    Do Dorje in camp, 1 west               ━━━━━   81%, and 94% by morning
    Ka Karma in camp, 2 west               ━━━━━   81%, and 94% by morning
    No Norbu in camp, 3 west               ━━━━━   82%, and 94% by morning
    Gy Gyalo in camp, 2 west, 1 north      ━━━━━   81%, and 94% by morning
    Lh Lhamo in camp, 2 north              ━━━━━   81%, and 93% by morning
    lu Lulu  in camp, 1 north              ━━━━━   80%, and 93% by morning
    Pe Pema  in camp, 1 west, 1 north      ━━━━━   81%, and 93% by morning
    pu Puchu in camp, 3 north              ━━━━━   78%, and 91% by morning
    Me Metok in camp, 1 west, 2 north      ━━━━━   80%, and 93% by morning
    mo Momo  in camp, 2 west, 1 south      ━━━━━   80%, and 92% by morning
    Ta Tashi in camp, 2 west, 2 north      ━━━━━   80%, and 92% by morning
    Am Ama   in camp, 3 west, 2 north      ━━━━━   80%, and 93% by morning

    Tomorrow: Breezy, wind from the northeast.

Press Enter to start the second day, or `q` to quit.

## How to play
| Key | What it does |
|-|-|
| Arrows, or `w` `a` `s` `d` | Walk. Deep snow is slow |
| `p` | Probe the snow around you, to see how deep it is |
| `t` | Trample where you stand |
| `c` | Halt the herd while you scout, or call it on |
| `l` | Choose who breaks trail: a digit for one yak, `0` for nobody, or `r` for turns |
| Space | Wait |
| `e` | Make camp. You're told who won't reach it before you decide |
| `f` | In the camp dialog, make camp and fetch whoever it names |
| `?` | Show the help, and what the map's marks mean |
| `q` | Save and quit |

**The trail.** A day runs from 06:00 to 18:00, and time passes only when you act. Each square of the
map is a spot, and a pace is one step north, south, east or west to the next. Wading through loose
snow drains a yak's strength. Trampling spares the herd, but it uses up daylight. A yak that's
getting nowhere balks, which means that it stops and won't go on. If it's more than 15 paces from
you, the game says that it's stuck. Go back and tread a way for it, or call the herd again.

**Camp.** You can camp anywhere, but the sites that are marked on the map give food or shelter, and
a night there can give strength back. Once the tent is up, the herd has two hours to come in. A yak
within six paces of the tent is then in camp. Any other is left out, gets no food or shelter, and
loses 15% more. You're across when the tent is on the summer grass, with all twelve in camp. If a
night leaves any of them with no strength, the crossing is lost.

**The rope.** If a yak would be left out no more than 12 paces from the tent, you can fetch it with
a rope as you make camp, once a night. You fetch the weakest such yak, at no cost, and it spends the
night at the tent. If it has a calf or mother that's more than five paces from the tent, that one
comes too. The dialog says first what would come of it.

**The lead.** Whoever is nearest to you does the hard wading, unless you choose a leader, which is
marked `>`. You can choose any grown yak that's on its feet, has 25% or more, and is within 15
paces. The other grown yaks then wait behind it, except while it balks. It gives up the lead if it
lies down, falls below 25%, gets stuck or is left out of camp. If the bulls and oxen take turns, the
strongest takes over once he's ahead of the leader by a tenth of full strength. A mother makes a
slow leader, since she waits for her calf and the herd waits for her.

**Mothers and calves.** The two always stay in earshot, which is five paces. They follow a track
that's easy for the calf, with under 12 cm of loose snow, within these limits:
- The track has to reach them both. If a drift lies between the two, go back as far as the calf, and
  lead on past her.
- It has to be easy still when they get there, at the back of the file. A gale soon refills it.
- No yak takes a way round that goes out of its sight, and in a blizzard it sees only two paces.
- They ignore your going back on spots where you've already stepped four times today. Call again.

## What's proved, and what's only tested
`stet prove` shows that each rule below holds in every crossing. `stet test --scripts` runs the
tests, which try only some cases. The proofs are about the game's rules, and not its keys or
screens, and they don't show that it can't crash or hang.

- **Routes.** Each step that a yak takes begins a least tiring route among those that keep off the
  rocks and in its sight. A calf's whole route also keeps in earshot, and so does a mother's next
  step. Nothing else moves a yak but your rope. Where it wants to go, and how much effort it will
  spend to get there, are only tested.
- **Walking to and fro.** While you only wait, probe, trample or walk on spots where you've already
  stepped four times today, no yak steps back onto spots where it has stood more than six times in
  all, or eight if she's turning back for her calf. Nor does it enter one spot more than nine times.
  That the herd then comes to rest, and that a stuck yak is named and follows when you go back, are
  only tested.
- **Calves.** A mother and her calf are never more than five paces apart. She never presses on while
  it's lying down, or is on the move four or more paces away. That the two follow a track is only
  tested.
- **The lead.** On the trail by daylight, you can choose just the yaks described above. No grown yak
  steps toward you and in front of the leader, unless she's turning back for her calf, the leader
  balks or the tent is up. Whenever the game checks the lead, a leader loses it for just the reasons
  above. That it's checked every six minutes and at dawn, and that you're told of a change, are only
  tested.
- **Snow.** Its depth changes only by trampling and by that day's weather. Trampling never deepens
  it. Snowfall adds the same depth everywhere, and melting takes the same until the ground is bare.
  Wind moves loose snow without making or losing any. How often the weather acts, that it does
  nothing more, and which of your actions trample are only tested.
- **Camp.** Once the tent is up, a yak that's in camp takes no step that costs it 1.6% or more. The
  count has each of the twelve once, in its true place. Each wakes there, with the strength that the
  count foretold, and a crossing ends only in the two ways above. Which kind of site the tent is on
  is only tested.
- **The rope.** It brings just the yaks described above, and no yak is weaker by morning for it.
  That may complete the crossing, and changes nothing else. That you go out only once a night, and
  that the dialog foretells the count, are only tested.
- **Saves.** A crossing that's turned into bytes reads back exactly as it was. Writing the file,
  refusing a damaged one and keeping out a second copy of the game are only tested.

`stet prove --list-claims` lists all that's proved, with some finer points that aren't given here.
Everything else is only tested, including the keys, the screens, each day's weather and the making
of a pass.

It isn't proved that every pass can be crossed. The tests have a scripted careful herder, who knows
every depth, play whole crossings of random passes and of hard ones. Where that herder loses, a
search tries another plan on one or two of the days. In a single run over passes 0 to 19,999, with
nobody chosen to lead, the careful herder lost 92, and the search found a way over every one of
those. The search has hindsight, which a player doesn't.

## The code
NOTES.md has the rules that must always hold, and the smaller rules that this page leaves out.

| In src/ | What's there |
|-|-|
| grid, daylight, pass | The map, the clock and the lie of the land |
| snow, weather | The snow, and what changes it |
| roster, herd | The twelve yaks, and where they are |
| route, instinct, walking | How a yak finds a route, chooses, and moves |
| pacing | The three limits that keep a yak from walking to and fro |
| lead | Who breaks trail, and when that changes |
| camp | Who's in camp, the count, the stray to fetch and the night |
| journey | One crossing, and the herder's actions |
| `*_rule` | The terms that the claims about routes, walking, snow, camp and the lead use |
| app, view, remarks, `*_view` | The keys and the screens |
| main, saves | The terminal and the saved file |

A module's tests are in the `.tests` file of the same name. These others have no module:

| In src/ | What's there |
|-|-|
| calves.tests, stuck.tests, fetching.tests | Mothers and calves, stuck yaks, and the rope |
| playthrough.tests | Whole crossings, by scripted herders |
| helpers.tests, games.tests, drawn_days.tests | Shared scenes, written games and random days |

src/samples/ has real saves for the tests to open, and test/run.stet plays the built game on a
terminal. Stet itself writes saved/, which records the layouts of a save, and proofs/.
