# Notes

## Open questions
SPEC.md is a short brief. These are the readings that the program takes.
- **Does a scene need different facts on the way back?** No. A scene has one list of needs, which is checked on both passes, and two effects.
- **Which broken scene is "the first"?** The first that a rider would reach: out from scene 1 to the last, and then back to scene 1. It may be the new scene. If it lacks two facts, the first on its card is named.
- **When is a ride complete?** After a fixed number of rounds, so that everyone has had the same number of turns.
- **When is an ending judged?** When the car is back at the station. Any number of endings may come true, or none.

## Rules that must always hold
1. The ride always makes sense: every scene has what it needs, going out and rolling back.
2. A scene that fits is never refused, and a refusal names the first scene that would break and a fact that it really lacks.
3. Scenes that are in the ride stay in it, in the same order.
4. I can play only on my turn, and only a card that I hold. A refused move costs me nothing.
5. Nobody else sees my hand, or sees my ending before the ride is complete.
6. My ending is said to come true exactly when the ride leaves the castle that way.
7. One player who vanishes or stalls can't stop the rest of us from finishing.
