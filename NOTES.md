# Notes

## Open questions
- **Should anything outlast a connection?** The spec has no accounts and no saving, so nothing does. To soften that, the same seed always grows the same reef, and a wardrobe prints as lines that can be pasted back in.
- **Is changing a patch "movement"?** Taken as no. Otherwise the change that completes a perfect match could get an octopus spotted.
- **What is "worse" for the helper?** Taken as more edges that stand out, which is what a fish goes by. A suggestion may get more cells wrong and still be better.

## Rules that must always hold
1. If I keep still and match my rock perfectly, I'm never spotted.
2. A fish goes only by what it can see: my visible mismatches and my movement. The edges that I'm shown are exactly the ones that it counted.
3. No disguise has more rectangles than the skin allows, whether I paint it, design it or buy it.
4. At most one rectangle of my skin changes in a tick.
5. The helper never suggests a change that makes my match worse.
6. In a trade I get the disguise that was listed, at the price that was listed, and no crab is made or lost.
