# Notes

## Rules that must always hold
1. Each yak takes the least tiring route that it can see, unless the herder has it on a rope.
2. A mother and her calf are never beyond calling distance of each other.
3. Snow depth changes only through trampling, snowfall, melting or drift.
4. The evening count names all twelve animals, once each, and says truly where each one is.
5. The herd that I camped with is the herd that I come back to, and a save that can't be read is
   never written over unless I ask for a new crossing.
6. A careful herder can get the whole herd across, and can go back on foot for a yak that has given
   up. A mother and her calf both follow a track that's easy for the calf, within the limits in
   README.md.
7. No yak wears itself out by pacing to and fro, whoever leads, and whether the herder stands,
   tramples or leads on. One that's getting nowhere soon stops, and when the herder stops, the herd
   comes to rest.
8. No other grown yak takes a step toward the herder that leaves it nearer than the leader is,
   unless she's turning back for her calf, the leader balks, or the tent is up.
9. The camp dialog foretells the count truly, for Enter and for `f`.
10. No yak is weaker by morning because the herder pressed `f`.
11. Once the tent is up, a yak that's in camp takes no step that would cost it 1.6% or more, even
    toward her calf.

## Other rules that a player would notice
- **Winning and losing.** Every pass has a way across, though a run of bad weather can defeat a
  sensible plan. Nor does a heedless herder always lose. No animal ever dies or vanishes.
- **Time.** Halting or calling the herd takes no time, and nor does choosing who leads, or walking
  into a rock. The herd's two hours to come in to camp aren't on the clock either.
- **Effort.** Only loose snow is tiring, by the square of its depth. Heavier animals wade better,
  and pack more. A yak with no strength for its next step lies down, until it has at least 6%, and
  enough for that step. Standing restores none. A yak under 25% is flagging. Percentages are rounded
  up, so one with 24.1% to 24.9% is listed as "25%" and as flagging.
- **Sight.** A yak sees the true depth of the snow in a square around itself, which is smaller in a
  gale and while snow falls. Rocks don't block its view. Beyond that it only knows how far it has
  left to go. If it can't see the herder, it makes for the newest of today's footprints that it can.
- **Routes.** A route's toil is the effort of its steps, plus what the yak expects for the distance
  that's left. A tired yak will spend less to get nearer, so it balks sooner and lets others go by.
- **The file.** Yaks keep in file. One squeezes past another that's standing, or that has held it up
  for 36 minutes. While two share a spot, the map shows only one of them.
- **A calf** follows its mother, and its whole route has to be in earshot of her. It's content two
  paces from her only if it can see a spot between them that isn't rock and has under 12 cm of loose
  snow. Otherwise it counts those two paces as three. Once the tent is up and she's in camp, it
  makes for the tent itself.
- **A mother** picks her route from all that she can see, and only her next step has to be in
  earshot. She turns back if her calf balks or lies down. A pace toward it is worth no more to her
  than one toward the herder, so a tired one may stop short of it.
- **Giving up.** A yak balks rather than take a step that's over one of these three limits. A call,
  a choice of who leads, camp and dawn start all three counts afresh, but a lead that changes by
  itself doesn't. Nor does waiting, probing, trampling, walking into a rock, or a pace onto a spot
  that has four of today's footprints. A pace that starts a count afresh does so as it begins.

  | What's counted | Limit | When turning back for her calf | What else starts it afresh |
  |-|-|-|-|
  | Taking one step again | 2 | 3 | A pace of the herder's, or a yak's new step, within five paces |
  | Entering one spot | 8 | 9 | The herder's pace toward it, within five paces |
  | Stepping back onto any spot that it has left | 6 | 8 | A pace of the herder's, however far off |

- **The lead.** A leader can be chosen whenever the herd can be called, and that doesn't end a halt.
  The choice lasts through nights and quitting, and a new crossing starts with nobody chosen.

  The leader has the first place in the file, and the others follow by their distance from the
  herder. It's no bolder, and a mother minds her calf first. Her calf gets no special place, but no
  calf is ever held back. A yak that's held back "waits", which counts toward none of the limits
  above, and it may draw level or step away from the herder. If it has given up on that step or is
  too weak for it, it balks or lies down instead. Once the tent is up, who leads makes no
  difference.

  One that was left out of camp gives up the lead at dawn, and the lead isn't checked while the herd
  comes in. When a leader gives up, nobody leads, unless they're taking turns. Then it's the
  strongest of Dorje, Karma, Norbu and Gyalo that can be chosen, and on a tie the earlier of those.
  He also takes it when turns are chosen, and whenever nobody leads. So one who was left out may
  take the lead straight back at dawn, with no remark.
- **Remarks.** Two show at a time, with urgent ones first. A yak is named as stuck for as long as it
  is, and the second row also names any others, as far as its line goes. A change of leader that the
  herder didn't make is told for half an hour from the first screen after it, or until the next
  change, choice or night. Of two changes in one slow pace, the later is told. It comes straight
  after the urgent remarks, and if those fill both rows, it's added to the first.
- **Camp and fetching.** If darkness falls first, the only place left to camp is where the herder
  stands. Camping early gains nothing, and the rest of the day's weather works on the snow. The gain
  that the dialog gives is what the site offers, even to a herd that's fully rested.

  The herd tries twice as hard to come in. A yak in camp whose next step costs too much stays where
  it is until that step costs less, and doesn't look for another, but it lies down if it's too weak
  for the step. By easy steps it may walk out of camp, and be left out. For the ending, a yak in
  camp may be short of the grass.

  The stray that `f` fetches is the weakest by exact strength when the two hours are over, and a tie
  goes to the earlier in the herd's list. It can be lying down, and neither rocks nor the dark
  prevent it. The offer names it first, and then any calf or mother that comes with it. Fetching
  can't be done from the count, takes no time and leaves no track. Whoever is fetched is in camp for
  every purpose, and wakes on the herder's own spot, where the map shows only the herder.
- **The weather** holds for a day and its night, and the first day is always breezy. It acts on the
  snow every half hour, and a night counts as four hours. The wind moves snow only where the surface
  is uneven, as it is at a track, and none blows off the edge of the map.
- **The map** has all 18 rows wherever they fit, and else six fewer than the terminal has. Ripples
  hint at a drift, but can mislead. Until the day ends, a probed spot shows its depth whenever it
  has 15 cm or more of loose snow, even on a track, at a site or on the grass.
- **Saves.** Only one copy of the game can run at a time for each save folder.
