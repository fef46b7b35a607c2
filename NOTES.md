# Notes

## Rules that must always hold
1. The dog is told only what's near it and the whistles that have reached it.
2. The dog hears the shepherd's whistles in the order blown, each once, and never more than the game allows.
3. A whistle takes longer to reach a dog that's farther away, and is never heard early.
4. The same seed and moves always give the same sheep and score.
5. A slow or garbled reply loses one turn, and is never applied to the next.
6. No sheep is lost or counted twice, and no two animals share a square.
7. The replay shows what was really whistled, heard and done.
