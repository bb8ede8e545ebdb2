# Notes

## Open questions
- **Which oxides are fluxes?** Potters disagree about boron, iron and the colorants. So the potter
  says, beside each molecular weight, and no chemistry is built in.
- **What stays fixed in an ingredient's permissible range?** The weights of all the others. Two
  ingredients that both move within their ranges may take the glaze outside its limits.
- **May an adjustment bring in a new material?** Only one that the recipe lists. To offer a
  material, list it with a weight of 0.

## Rules that always hold
1. My glaze passes only if every one of my limits is met, and what's called high or low really is.
2. Scaling the whole batch never changes the verdict.
3. If a material has no analysis, I get no verdict.
4. Every weight in an ingredient's range passes, and no weight outside it does.
5. Suggested weights add up exactly to my batch size.
6. Suggested weights still pass after they're rounded for my scale.
7. No result ever tells me that a glaze is food safe.
