# Notes

## Open questions
None.

## Rules that always hold
1. I'm never asked for part of an egg, or of anything else that won't divide.
2. I'm only told to use measures that I own.
3. The scoops add up to exactly the printed amount.
4. Weighed or scooped, no ingredient strays further than I allowed, and none is left out.
5. The yield on the "Makes" line is the one that the amounts were worked out for, and it's near what I wanted. The ingredients are never all short of it, or all over, unless no truer yield would be nearby.
6. I'm told of every compromise.
7. I'm only told that no batch works if no nearby one does. With `--at-least`, I'm only refused if no nearby one is enough, however inconvenient its scoops.
8. No printed name holds a number, unless it's directly followed by `%` or by a hyphen and a letter, or is directly after a letter.
9. A refusal names every ingredient that can't be measured for the servings wanted, and no other.
10. Whenever every ingredient is short, or every one is over, I'm told what the batch really makes, and I never get that line otherwise.
11. The figure in that line is true: some ingredient is exact for it, and none would make more than an "at most", or less than an "at least".
12. I'm only told to weigh if I own a scale, and only an amount that it can show exactly.
13. A weight becomes a volume, or a volume a weight, only by the two amounts on that ingredient's own line.
14. With `--at-least`, I'm never given a batch that makes fewer servings than I asked for: not on its "Makes" line, and not because every ingredient is short.
15. A line is never scaled if one of its amounts may have lost a space, as in `11/2 cups`, or may have a thousands point, as in `1.500 g`.
16. The "Makes" line always gives the exact yield, and a rounded figure on it is that yield, rightly rounded.

## Other rules
- An amount or a yield at the very edge of its range is allowed.
- A tolerance has to be below 100%.
- A whole ingredient may be a fraction in the recipe, as in `1/2 whole onion`, but never in the result. Each item counts as one scoop.
- The yield may be a fraction of a serving. A note gives servings exactly, while its percentage is rounded to one place, and says so.
- It's "serving" after a figure of 1 or less. On the "Makes" line that's the rounded figure, if there is one, so 1 1/25 is "about 1 serving".
- Scoops are level, and are only added. Nothing is half filled or taken back out.
- Of two equally convenient batches, the one nearer to the servings wanted wins, and then the smaller. Nearness is counted in servings, so 2 and 4 are equally near to 3.
- Of two amounts of an ingredient that take equal effort, the one nearer by ratio wins, and then the smaller.
- An ingredient that can be weighed or scooped takes the way of less effort, and is weighed if they're equal. Weighing counts as one scoop.
- With `--at-least`, if the handiest amounts for a size would all be short of the servings wanted, one ingredient takes its handiest amount that isn't. It's the one that adds the least effort to the batch, counting half a scoop for a compromise, or the first in the recipe if that's a tie.
- With `--at-least`, a request can be refused though every ingredient can be measured, because each only comes out short. The refusal says that, and names none (rule 9).
- A line with an unknown unit, or with none, is refused, so that `2 sticks butter` isn't taken for 2 whole things.
- The units are listed whenever a number above 0 has only words with no number in them before its unit, even in `2 large whole eggs`, `8fl oz milk` or `11/2 heaped cups flour`. Otherwise, as in `1 to 2 cups` or `1 large 400g can`, the number is blamed.
- A doubtful number is only asked about where it would have been scaled. In `1 cup flour (1.500 g)` it's refused as part of the name, and in `11/2-inch cubes` it's a size.
- A leading 0 counts as a digit before a slash, so `03/2 cups` is refused. `16/16 cup` isn't above 1, and is read.
- A weight, `ml` or `l` may touch its number, in a recipe or an option. A cup or a spoon may not, so `2tbsp` is refused.
- A second amount may be a sum, and needs no space around its parentheses. It follows the whole of the first, so `1 cup (120 g) + 2 tbsp flour` is refused.
- A second amount of the same kind may differ from the first by exactly 15%.
- A refusal gives an amount in the unit that its line begins with, if that's a weight, `ml` or `l`, even if the line is a sum or has a second amount.
- A refusal only mentions `--scale` if there's no scale, and it blames an ingredient that has only a weight.
- Even where rule 8 allows it, a name is refused if its first word is a cup or a spoon, or if a word that would do as an amount is followed by one, as in `2 whole cups oil` or `V8 1/2 cup`. So is one that ends in a percentage, unless a tolerance follows it. The other units are ordinary words there, as in `2 whole L eggs`.
- In a name, the digits and letters of any script count, as do superscripts, fractions such as ⅕, and typeset or no-break hyphens. A dash isn't a hyphen.
- In a name, a comma separates two numbers, and only a fraction below 1 joins the whole number before it. So `3,5% milk` and `2 80/20-blend patties` are refused.
- A line ends at LF, CR LF, a lone CR or any other of Unicode's line breaks. Any of its spaces separates words in a recipe.
- A comment takes a whole line. A `#` later in a line is part of the name or the title.
- Two lines with the same name are two ingredients.

### Settled by the owner
- A batch isn't refused because the yield that it really makes isn't nearby, since it can still be cooked. Rule 10 tells the cook. With `--at-least`, rule 14 comes first.
- With `--at-least`, one ingredient that's enough makes the batch enough, even if it's the salt.
- "Most convenient" weighs scoops against the distance from what was asked for.
  - Only the sizes that README.md lists are tried, even where another would score better.
  - A compromise costs half a scoop when batches are compared, and nothing when an ingredient's scoops are chosen.
- An ingredient's range is measured from the batch that's made, as its "Makes" line gives it, and not from the servings wanted.
- "Nearby" is 35% either way, unless the cook says otherwise.
- There's no time limit. README.md's list of slow inputs is enough.
- The first `whole` after a count is the unit, and not part of the name.
- An amount that's written like a size or a brand, as in `eggs x2` or `1 cup + 1/2-cup sugar`, is printed unscaled.
