# Notes

## Open questions about the spec
- **How large is her spot?** It is two squares by two here, since that leaves exactly eight squares at her sides, one for each arm.
- **May the player change the spot?** Yes, but that curls up every arm, so an arrangement always has one spot.
- **Does each cluster need an arm of its own, as the title might suggest?** No. Any part of an arm tends every cluster that it touches. An arm may be laid short, or stay curled up.

## Rules that must always hold
1. My arms never cross or share a square, and never lie on rock, eggs or the mother.
2. An arm is one unbroken line from her side, and never exceeds its length or its limit on bends.
3. A move that keeps those rules is never refused, and one that is refused changes nothing.
4. A cluster is safe exactly when an arm touches it and open water leads from it to the sea. I win exactly when all are safe.
5. Every den that I am given can be solved.
6. A hint never lies: if it says that an arm must use a passage, there is no way to finish without it.

## Other rules
