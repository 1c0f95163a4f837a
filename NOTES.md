# Notes

## Open questions about the spec
- **Does the forecaster ever forget?** Taken as no. Choices are made in the order that they're listed, and each one knows the earlier choices and all that they knew.
- **What is an "identical ending"?** Taken as any identical remainder of the tree, from a final cost up to a whole run of forks with the same branches, chances and costs. Two forks that only happen to have the same expected cost stay apart.

## Rules that must always hold
1. No choice depends on something that hasn't been observed yet.
2. Chances are exact fractions, and total one at every fork.
3. The chance on a branch is the right one, given all that has been learned on the way to it.
4. A thickened choice has the lowest expected cost, and every option that ties with it is thickened too.
5. Identical endings are drawn once, and sharing them changes no chance and no cost.
6. A network with a mistake in it is refused, with the line at fault. Nothing is guessed or rescaled.
