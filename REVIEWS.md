# Reviews

## 2027-01-07, at 6e7ad3a

Inputs start with `--new --seed N`, and Enter to close the help. In the keys, `_` is Space and `!` is
Enter. Each bug was seen in the built game, at 80 by 24.

### What was tried
- 10,000 scripted crossings, with and without leaders and fetching, to the edges of the map, and with
  screens drawn at sizes up to 130 by 40. Nothing panicked.
- 366,000 moments on days 1 to 3, from which the herder stood still. In 411 of them the herd was
  still moving six hours later, and one yak had stepped back onto its own spots 12 times or more.
- Saving: a closed terminal, four signals, Ctrl-C, a second copy, a save that's cut short, linked or
  removed during play, odd save folders, bad options and no terminal. Nothing was lost in silence.
- The camp dialog, the count and the help at 80 by 24 and 60 by 16, `f`, and a lost crossing.

### Bugs, worst first

**1. A mother still paces for hours, and loses over a tenth of her strength, while I only wait.**
- Input, on pass 236, and then Space until dark:
  `l2wwwwwwwwwa______aa______aaaaadddddddddddss______sdddsddddddddddw_______________e!!l4sss`
- Right answer: she soon stops, and balks. Rule 7 in NOTES.md says that no yak wears itself out by
  pacing, and that one that's getting nowhere soon stops, whoever leads.
- What it did: from 06:18 to 12:42 on day 2, Lhamo takes 60 steps among nine spots, leading on and
  turning back for Lulu. She falls from 54% to 42%, and ends further from the herder than she began.
- A short one, on pass 306: `l5`, `d` 16 times, and Space 60 times. Lhamo starts three paces from the
  herder, takes 38 steps in five hours, and falls from 78% to 63% to get two paces nearer.
- It's worst when a mother leads, but doesn't need a leader. On pass 218, Lhamo takes 32 steps
  among seven spots in four hours, if I wait after
  `sssdddddddddddddddddsdddwwwdddwdwdwdddddsssdsssddddddse!!ww______wwdddddddddddddddds`.

**2. Three grown yaks change places all day, and the herd never comes to rest.**
- Input, on pass 139: `dddddwdddddddssdds`, which ends at 08:24, and then Space or `t` until dark.
- Right answer: "when the herder stops, the herd comes to rest" (rule 7).
- What it did: Karma, Norbu and Gyalo, three to six paces from the herder, take 12 or 13 steps each
  over the same few spots. The last is at 17:42, and at 18:00 Karma and Norbu are still listed as
  "walks". It costs each only 2% or 3%.

**3. A change of leader isn't remarked on at all, if it comes early in a slow pace.**
- Input, on pass 66: `lr`, `d` 18 times, `w`, and `d` 18 times. The last pace takes from 11:42 to
  12:18, through a deep drift.
- Right answer: "Norbu takes over from Dorje." NOTES.md says that a change that the herder didn't
  make is remarked on for half an hour.
- What it did: the `>` moves from Dorje to Norbu, and both rows of remarks are blank. The half hour
  has gone by with no screen drawn.
- A chosen leader can be lost in the same way. On pass 149, no screen says "Dorje gives up the lead."
  after `l6ddddddddddddddddddsss______ssdddddd______dddddddddddddwwwwwef!l1ddddtdtdtd`.

### For the owner to decide
NOTES.md allows each of these, but a player could be hurt by it.

- **Passing over a mother or a calf can lose the crossing** (the open question in NOTES.md). On pass
  45, after `l7wdddddddddddddddwwwwwef!l7ss______ssdsddsddddddddddtddddds` and `e`, Metok is the
  weakest stray, at 35% and 8 paces out, and the dialog says that she'll be too weak to go on. It
  offers Ama, at 57%, and doesn't say why. After `f` and the night, the crossing is over. It also
  happens to a lone stray: on pass 183, `ddddddwwdddd` and `e` offer nothing for Metok, who's 7 paces
  out, since her calf is in camp at 6.
- **A yak that's in camp can walk out of it.** You've accepted this for the camp's edge, but it was
  seen from as near as three paces. On pass 57, Lhamo goes from there to "LEFT OUT, 5 west, 2 north"
  after `l9ddddddddddddddddssssdddddddtdtdtdtdtdddsddddtdtdtdwwwe!!l9dddtstdt`, `e` and Enter. The
  dialog does foretell it.

## 2027-01-07, again, at c58b39b

The code is the same as in the review above, and keys are written in the same way. Each case was
seen in the built game, at 80 by 24.

### What was tried
- Going back for a stuck yak, as the game advises: 2,600 times, in 16,000 scripted crossings of
  passes from 20,000 up. Where that failed, it was tried in three other ways.
- 29,000 moments from which the herder halted the herd, trampled, or trod to and fro, and 59,000
  camps, with both Enter and `f`. No yak was weaker by morning for `f`, and nothing panicked.
- Ctrl-Z, pasted text, other keys, terminals with no color, and resizing from 1 by 1 to 500 by 200,
  with and without a dialog open. Saves in the three older layouts were played on. All were fine.

### The bug

**A stuck mother won't follow when I go back and tread a way for her, and that can lose the
crossing.**
- Input, on pass 23069: `ddddddddddddddddssdddddwwwwddwdwdwddd___d`. At 11:48 the game says "Metok is
  stuck 16 paces away. Go back and tread a way." So I walk back until I'm beside her,
  `aaaasasaaaassssasaaa`, and then lead on by the same track, `dddddwwdwdwwdwdwdddd`.
- Right answer: she and her calf follow. Rule 6 in NOTES.md says that a careful herder can fetch a
  yak that has given up, and README.md says to go back and tread a way for it, or call again. She
  has 77% and Momo 81%, the track has under 10 cm of loose snow, and the other ten take it.
- What it did: Metok leaves the track for a spot behind a rock, and balks there. At 15:48 she's
  "stuck 18 paces away", with the same advice. Calling again (`cc_____`) doesn't move her, and nor
  does making camp. Both are left out, `f` isn't offered, and each loses 22% overnight.
- On pass 23471, I go back four times in two days, to Metok and to her calf in turn. They never come,
  and the crossing is lost. She's stuck after the first of these lines, and each other is one try:

      ddddddddwdwdddddddddwddddddddddddddddwe!!ddddwwdddddstdtdtdtdtdddddde!!ddddddddddddddddssssdddtwdwddddddddde!!sss___s___s
      wwaaaaawwatatataastaaawwwsssdddwddddddddddssss___
      wwaaaaawwaaaaasaaawwwwssssdddwddddddddddssss___e!!
      wawaaaawwaaaaasaaawwwwddaassssdddwddddddddddssss___
      wawaaaawwaaaaasaaawwwwdassssdddwddddddddddssss___e!!

- Going back failed in 157 of the 2,600 tries, and all but one of those were a mother or a calf. In
  65, it was no better to step onto her spot, to wait after each pace, or to call again, and in 51 of
  those nor was going to her calf. Another try, another way round or a night often did free her, and
  no pair was shown to be stuck for good.

### More on bug 1 above
A mother also paces while the herder walks on the spot. On pass 1269, after `l6` and `wdsa` 26 times,
Pema has taken 52 steps among twelve spots in ten hours, and fallen from 85% to 74%. The other grown
yaks still have 85%.

### For the owner to decide
- **A yak that's already in camp wades on toward the tent, and that can lose the crossing.** On pass
  5567, Dorje is four paces from the herder with 32%, which would last the night. When the tent goes
  up he wades one pace nearer, falls to 14%, and has 0% by morning. The dialog does foretell it. The
  keys are these, and then `e` and Enter:
  `ddddddddddddddddwwwdddddddddddddddddssse!!ddddddwdwdddddddddddddddddddddddddddssssef!ddddddddddddddddddwwwe!!ddddddddd`.
  In one camp in 28, a yak that was already within six paces spent 10% or more in this way, and the
  worst spent 45%. The dialog says nothing of that unless it ends the crossing.
- **The dialog promises a gain that a rested herd can't make.** On pass 28, after `d` 17 times and
  `e!!e!!e!!e`, it says "Each yak in camp will gain 11% overnight", and the count then has all twelve
  at "100%, and 100% by morning". Rule 10 says that it foretells the count truly, but you may mean
  that line only as what the site offers.
