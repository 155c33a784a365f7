# growthcode
Spreads sensors' readings among their neighbors in ever larger XOR mixtures, so that many survive when sensors are destroyed. SPEC.md describes it, and NOTES.md has its rules.
