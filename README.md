# Breaking Trail for Yaks

A terminal game. You walk ahead of twelve yaks through late snow, probing drifts and trampling a way
over a pass to summer grass. Each animal judges the trail for itself, and deepens it for the next.
Mothers turn back for their calves, the wind refills the track, and each day ends with a count at
the camp that you choose. A crossing takes about five days.

    stet build -o tmp/yaks
    tmp/yaks                   # carries on from where you left off
    tmp/yaks --new             # starts a new crossing, on a random pass
    tmp/yaks --new --seed 3    # starts one on this pass

It looks best in a terminal of 256 colors and at least 80 by 24. It saves at each camp and when you
leave, in `$XDG_STATE_HOME/yaks`, or else `~/.local/state/yaks`.

| Key | What it does |
|-|-|
| Arrows, or `w` `a` `s` `d` | Walk. Deep snow is slow |
| `p` | Probe the snow around you |
| `t` | Trample where you stand |
| `c` | Halt the herd while you scout, or call it on |
| `l` | Choose who breaks trail: a digit for one yak, `0` for nobody, or `r` for turns |
| Space | Wait |
| `e` | Make camp. You're told who won't reach it before you decide |
| `f` | In the camp dialog, make camp and fetch whoever it names |
| `?` | Show the help, and what the map's marks mean |
| `q` | Save and quit |

Time passes only when you act. Wading drains a yak's strength, and a night at a marked site gives it
back. Trampling spares the herd, but it uses up daylight, and the next site may be far. You're
across when all twelve are in camp on the grass. If a night leaves any of them with no strength, the
crossing is over. A yak that's getting nowhere stops and balks. Go back and tread a way for it, or
call the herd again.

A mother and her calf follow a track that's easy for the calf, with these limits:
- The track has to reach them both. If a drift lies between the two, go back as far as the calf, and
  lead on past her.
- It has to be easy still when they get there, at the back of the file. A gale soon refills it.
- No yak takes a way round that goes out of its sight, and in a blizzard it sees only two paces.
- Going back is no news to them on spots that already have four of today's footprints. Call again.

Whoever is nearest to you does the hard wading, unless you choose a leader, which is marked `>`. The
other grown yaks then wait behind it, except while it balks. It gives up the lead if it lies down,
falls below 25%, gets stuck or is left out of camp. If the bulls and oxen take turns, the strongest
takes over once he's ahead of the leader by a tenth of full strength. A mother makes a slow leader,
since she waits for her calf and the herd waits for her.

If a yak would be left out no more than 12 paces from the tent, you can go out with a rope as you
make camp, once a night. You fetch the weakest such yak, at no cost, and it spends the night at the
tent. If it has a calf or mother that's more than five paces from the tent, that one comes too, so
that the two stay in earshot. The dialog says first what would come of it.

## What's proved
The proofs are about the game's rules, whoever leads. That each key does the right thing, and that
the screen tells it truly, are only tested. Nor is it proved that the game can't crash or hang.

- **Routes.** Each step that a yak takes begins a least tiring route over the real snow, among those
  that keep off the rocks and in sight. A calf's whole route keeps in earshot of its mother, and her
  next step keeps in earshot of it. A yak takes its step unless it's still busy with the last, too
  weak, queueing, held back by the leader or sparing itself in camp, or has tried it or stepped back
  too often. It chooses to stand only where it wants to be, and to balk only if no route beats
  staying put. Nothing else moves it but your rope.

  Only tested: where it wants to be, how much effort it will spend to get nearer, how its tries are
  counted, and that it gets a turn every six minutes.
- **Pacing.** For as long as you only wait, probe, trample or step onto spots that have four of
  today's footprints, no yak steps back onto spots where it has stood more than six times in all, or
  eight if she's turning back for her calf. Nor does it enter one spot more than nine times, even
  while you also take paces that bring you no nearer to it.

  Only tested: that the herd then comes to rest, what starts the count afresh, that a yak which
  gives up far behind is named as stuck, and that it follows when you go back for it.
- **Calves.** A mother and her calf are never more than five paces apart. She never presses on while
  it's lying down, or is on the move four or more paces away. When it balks or lies down she tries
  to go back, unless she's beside it or no route to it beats staying put. Once the tent is up and
  she's in camp, it never chooses to stand outside, but it may still fail to get in. Before the tent
  is up, it never chooses to stand with only rock, or 12 cm or more of loose snow, between the two.

  Only tested: that the two follow a track, on drawn tracks that wind among drifts and on two passes
  where it goes round a rock.
- **Leading.** You can choose any grown yak that's on its feet, at 25% or more and within 15 paces,
  on the trail by daylight, and no other. That takes no time and doesn't end a halt. No grown yak
  steps toward you and in front of the leader, unless she's turning back for her calf, the leader
  balks or the tent is up. Being held back doesn't count as a try.

  At each check of the lead, a leader loses it if it's lying down, under 25%, stuck, outside the
  camp at dawn or due to be relieved in turn, and for no other reason. If they're taking turns, the
  strongest bull or ox that can be chosen then leads, even if it's the same one. Otherwise nobody
  does. If an action on the trail ends with another leader, the change is dated to the action's end.

  Only tested: that this check comes every six minutes and at dawn, that a change is remarked on for
  half an hour from its date, that the leader has the first place in the file, and that choosing
  makes the herd try afresh.
- **Snow.** Whatever you do, the snow gets one spell of that day's weather for each that the clock
  has passed, by day or night, and otherwise is only trodden down. A spell brings half an hour's
  snowfall and melting, and one blow of the wind, and nothing else can cause those.
  - Trampling changes only the spot under you or a stepping yak, and never deepens it.
  - Snowfall adds the same depth everywhere. Melting takes the same depth, until the ground is bare.
  - Wind moves loose snow one spot downwind, onto a lower surface, and makes and loses none.

  Only tested: that a spell comes each half hour and a night counts as four hours, that a spell does
  nothing more, and which of your actions trample.
- **In camp.** Once the tent is up, a yak that's within six paces of it takes no step that costs
  1.6% or more, even toward her calf.
- **The count** has one line for each of the twelve, with that yak's true position. A yak is in camp
  if it's within six paces of the tent, and only those get the night's feed and shelter. Each wakes
  where it was, with the strength that the count foretold. You're across when you camp on the grass
  with all twelve in camp, the crossing is lost when a night leaves one with no strength, and it
  ends in no other way.

  Only tested: which kind of site the tent is on.
- **Fetching** brings the weakest yak that's 7 to 12 paces out to the tent, along with its calf or
  mother if that one is more than five paces from it. That may complete the crossing, and changes
  nothing else about the camp. A tie goes to the earlier in the list, and nobody is moved if there's
  no such yak. No yak is weaker by morning for it.

  Only tested: that you go out just once a night, and that the camp dialog names whoever is fetched
  and foretells the count, for both Enter and `f`.
- **Saves.** A crossing that's turned into bytes reads back exactly as it was.

  Only tested: writing the file, refusing a damaged one, and keeping out a second copy of the game.

## What's only tested
Everything else, including the screens, the choice of each day's weather and the making of a pass.
The interface replaces the whole crossing when you load one, confirm a camp or start anew, and that
it does so with the right one is only tested.

**That a pass can be crossed** isn't proved. A scripted careful herder, who knows every depth, plays
whole crossings. Where that herder loses, a search tries another plan on one or two of the days. The
tests do that on random passes and on the hardest known ones, and see that a heedless herder loses
three chosen ones. In a single run over passes 0 to 19,999, with nobody chosen to lead, the careful
herder lost 92, and the search found a way over every one of those. The search has hindsight, which
a player doesn't.

## The code
| In src/ | What's there |
|-|-|
| grid, daylight, pass | The map, the clock and the lie of the land |
| snow, weather | The snow, and what changes it |
| roster, herd | The twelve yaks, and where they are |
| route, instinct, walking | How a yak finds a route, chooses, and moves |
| lead | Who breaks trail, and when that changes |
| camp, journey | The count, the stray to fetch and the night, and the herder's actions |
| `*_rule` | The terms that the claims about routes, snow, camps and the lead use |
| app, view, remarks, `*_view` | The keys and the screens |
| main, saves | The terminal and the saved file |
