# Notes

## Open questions about the spec
None.

## Rules that must always hold
1. Each yak takes the least tiring route that it can see, unless the herder has it on a rope.
2. A mother and her calf are never beyond calling distance of each other.
3. Snow depth changes only through trampling, snowfall, melting or drift.
4. The evening count names all twelve animals, once each, and says truly where each one is.
5. The herd that I camped with is the herd that I come back to, and a save that can't be read is
   never written over unless I ask for a new crossing.
6. A careful herder can get the whole herd across, and can fetch a yak that has given up. A mother
   and her calf both follow a track that's easy for the calf, within the limits in README.md.
7. No yak wears itself out by pacing to and fro, whether the herder stands, tramples or leads on.
   One that's getting nowhere soon stops, and when the herder stops, the herd comes to rest.
8. No other grown yak takes a step toward the herder that leaves it nearer than the leader is,
   unless she's turning back for her calf, the leader balks, or the tent is up.
9. The camp dialog foretells the count truly, for Enter and for `f`.
10. No yak is weaker by morning because the herder pressed `f`.
11. Once the tent is up, a yak that's in camp takes no step that would cost it 1.6% or more, even
    toward her calf.

Rules 1, 2 and 7 hold whoever leads.

## Other rules that a player would notice
- A pace is one step north, south, east or west, and distances are counted in paces.
- A crossing can be lost. No animal ever dies or vanishes, but it ends if a night leaves one of them
  with no strength.
- Every pass has a way across, though a run of bad weather can defeat a sensible plan. Nor does a
  heedless herder always lose.
- A day runs from 06:00 to 18:00. Halting or calling the herd takes no time, and nor does choosing
  who leads, or walking into a rock. The herd's two hours to come in to camp aren't on the clock
  either.
- Only loose snow is tiring, by the square of its depth. Heavier animals wade better, and pack more.
- A yak sees the true depth of the snow in a square around itself, which is smaller in a gale and
  while snow falls. Rocks don't block its view. Beyond that it only knows how far it has left to go.
- A route's toil is the effort of its steps, plus what the yak expects for the distance that's left.
  A tired yak will spend less to get nearer, so it balks sooner and lets others go by.
- A yak that can't see the herder makes for the newest of today's footprints that it can see.
- Yaks keep in file. One squeezes past another that's standing, or that has held it up for 36
  minutes. While two share a spot, the map shows only one of them.
- A leader can be chosen whenever the herd can be called, and that doesn't end a halt. It can be any
  grown yak that isn't lying down, flagging (under 25%) or more than 15 paces from the herder. The
  choice lasts through nights and quitting, and a new crossing starts with nobody chosen.
- The leader has the first place in the file, and the others follow by their distance from the
  herder. It's no bolder, and a mother still minds her calf first. Her calf gets no special place,
  so it may have to queue behind others. Once the tent is up, who leads makes no difference.
- A yak that's held back by the leader "waits", which uses up no try. It may draw level, or step
  away from the herder. If it has given up on that step or is too weak for it, it still balks or
  lies down. Calves are never held back.
- The lead is looked at after every six minutes of the day, and at dawn, but not while the herd
  comes in to camp. A leader gives it up if it's lying down, flagging or stuck, or at dawn if it was
  left out of camp. Nobody leads then, unless they're taking turns.
- When they take turns, the lead goes to the strongest of Dorje, Karma, Norbu and Gyalo that can be
  chosen, and on a tie to the earlier of those. It does so when turns are chosen, when there's no
  leader, and when he's stronger than the leader by a tenth of full strength or more. So one who was
  left out of camp may take the lead straight back at dawn, with no remark.
- Percentages are rounded up, so a yak with 24.1% to 24.9% is listed as "25%" and as flagging.
- A change of leader that the herder didn't make is remarked on for half an hour from the first
  screen after it, or until the next change, choice or night. Of two changes in one slow pace, the
  later is told. The remark comes after urgent ones and before the rest. If urgent ones fill both
  rows, it's added to the first.
- A calf follows its mother. She waits when it's four paces behind, and turns back if it stops.
  Once the tent is up and she's in camp, it makes for the tent itself.
- A calf is content two paces from its mother only if it can see a spot between them that isn't rock
  and has under 12 cm of loose snow. Otherwise it counts those two paces as three.
- A mother picks her route from all that she can see, and only her next step has to be in earshot of
  her calf. The calf's whole route has to be in earshot of her.
- A pace toward her calf is worth no more to a mother than one toward the herder, so a tired one may
  stop short of it, within earshot.
- A yak that keeps coming back to the same step gives it up after two more tries, and balks. It
  tries again when the herder walks, or a yak takes a new step, within five paces, but it won't
  enter one spot more than eight times. Trampling on the spot doesn't make it try again. A mother
  turns back once more than either limit, so that her last move is toward her calf.
- A yak starts those two counts afresh when the herder walks toward it within five paces, and at a
  call, a choice of who leads, camp or dawn, but not when the lead changes by itself. The herder's
  step counts for nothing on a spot that has four of today's footprints.
- While the herder stays put, a yak steps back onto spots where it has stood in that time at most
  six times in all, or eight if she's turning back for her calf. Then it balks rather than step
  back. Staying put is waiting, probing, trampling, walking into a rock, or stepping onto a spot
  that has four of today's footprints. Any other pace starts the count afresh as it begins, however
  far off, and so do a call, a choice of who leads, camp and dawn.
- A yak that balks more than 15 paces from the herder is named as stuck for as long as it does. Two
  remarks show at a time, and the second also names any other stuck yaks, as far as its line goes.
- A yak with no strength for its next step lies down, until it has at least 6%, and enough for that
  step. Standing restores none.
- Ripples hint at a drift, but can mislead. Until the day ends, a probed spot shows its depth
  whenever it has 15 cm or more of loose snow, even on a track, at a site or on the grass.
- The weather holds for a day and its night, and the first day is always breezy.
- The wind moves snow only where the surface is uneven, as it is at a track, and none blows off the
  edge of the map.
- A camp can be anywhere, and marked sites give a better night. If darkness falls first, the only
  place left to choose is where the herder stands.
- Once the tent is up, the herd has two hours to come in, and tries twice as hard. A yak within six
  paces is in camp. One that's left out gets no food or shelter, loses 15% more, and starts the next
  day where it was.
- A yak in camp whose next step costs too much stays where it is until that step costs less, and
  doesn't look for another. If it's too weak for the step, it still lies down.
- A yak may walk out of camp by easy steps on its least tiring route, and be outside when the two
  hours end. The camp dialog foretells it.
- "Each yak in camp will gain 11%" is what the site offers, even to a herd that's fully rested.
- The stray that `f` fetches is the weakest by exact strength when the two hours are over. A tie
  goes to the earlier in the herd's list. It can be lying down, and neither rocks nor the dark
  prevent it. The offer names the stray first, and then any calf or mother that comes with it.
- Fetching is part of making camp, so it's done once a night at most, and not from the count. It
  takes no time or strength, and leaves no track. Whoever is fetched is then in camp for every
  purpose, and wakes on the herder's own spot, where the map shows only the herder.
- For the ending, it's the tent that has to be on the grass. A yak in camp may still be short of it.
- Camping early gains nothing, and the rest of the day's weather still works on the snow.
- The map has all 18 rows wherever they fit, and else six fewer than the terminal has. Nothing but
  the terminal changes its height.
- Only one copy of the game can run at a time for each save folder.
