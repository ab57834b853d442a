# Notes

## Open questions about the spec
- **Can the crossing be lost?** The spec doesn't say. No animal ever dies or vanishes, but the
  crossing ends if a night leaves one of them with no strength.
- **Is a "chosen camp" one of a few sites, or anywhere?** Anywhere. Marked sites give a better
  night. If darkness falls first, the only place left to choose is where the herder stands.
- **What does a yak "see"?** The true depth of the snow in a square around itself, which is smaller
  while snow falls. Rocks don't block its view. Beyond that square it only knows how far it has
  left to go.

## Rules that must always hold
1. Each yak takes the least tiring route that it can see.
2. A mother and her calf are never beyond calling distance of each other.
3. Snow depth changes only through trampling, snowfall, melting or drift.
4. The evening count names all twelve animals, once each, and says truly where each one is.
5. The herd that I camped with is the herd that I come back to, and a save that can't be read is
   never written over unless I ask for a new crossing.
6. A careful herder can get the whole herd across.
