# Notes

## Rules that always hold
1. I'm never asked for part of an egg, or of anything else that won't divide.
2. I'm only told to use measures that I own. I'm only told to weigh if I own a scale, and only an amount that it can show exactly.
3. The scoops add up to exactly the printed amount.
4. Weighed or scooped, no ingredient strays further than I allowed from its share of the batch on the "Makes" line, and none is left out.
5. A weight becomes a volume, or a volume a weight, only by the two amounts on that ingredient's own line.
6. The "Makes" line gives exactly the yield that the amounts were worked out for, and any rounded figure on it is that yield, rightly rounded. That yield is near what I wanted, and the ingredients are never all short of it, or all over, unless no truer yield would be nearby.
7. I'm told of every compromise.
8. I'm told what the batch really makes whenever every ingredient is short, or every one is over, and never otherwise. The figure is true: some ingredient is exact for it, and none would make more than an "at most", or less than an "at least".
9. With `--at-least`, I'm never given a batch that makes fewer servings than I asked for: not on its "Makes" line, and not because every ingredient is short.
10. I'm only refused if no nearby batch works or, with `--at-least`, if no nearby one is enough, however inconvenient its scoops. The refusal names every ingredient that can't be measured for the servings wanted, and no other.
11. No printed name holds a number, unless it's directly followed by `%` or by a hyphen and a letter, or is directly after a letter.
12. A line is never scaled if one of its amounts may have lost a space, as in `11/2 cups`, or may have a thousands point, as in `1.500 g`.

## Other rules
### Reading a recipe
- A line ends at LF, CR LF, a lone CR or any other of Unicode's line breaks. Any of its spaces separates words in a recipe.
- A comment takes a whole line. A `#` later in a line is part of the name or the title.
- Two lines with the same name are two ingredients.
- A tolerance has to be below 100%.
- A whole ingredient may be a fraction in the recipe, as in `1/2 whole onion`.
- A line with an unknown unit, or with none, is refused, so that `2 sticks butter` isn't taken for 2 whole things.
- The units are listed whenever a number above 0 has only words with no number in them before its unit, even in `2 large whole eggs`, `8fl oz milk` or `11/2 heaped cups flour`. Otherwise, as in `1 to 2 cups` or `1 large 400g can`, the number is blamed.
- A cup or a spoon may not touch its number, so `2tbsp` is refused. The other units may, even in an option.
- A leading 0 counts as a digit before a slash, so `03/2 cups` is refused. `16/16 cup` isn't above 1, and is read.
- A second amount may be a sum, and needs no space around its parentheses. It follows the whole of the first, so `1 cup (120 g) + 2 tbsp flour` is refused.

### Names
- Even where rule 11 allows it, a name is refused if its first word is a cup or a spoon, or if a word that would do as an amount is followed by one, as in `2 whole cups oil` or `V8 1/2 cup`. The other units are ordinary words there.
- A name that ends in a percentage is refused, unless a tolerance follows it.
- The digits and letters of any script count, as do superscripts, fractions such as ⅕, and typeset or no-break hyphens. A dash isn't a hyphen.
- A comma separates two numbers, and only a fraction below 1 joins the whole number before it. So `3,5% milk` and `2 80/20-blend patties` are refused.

### Choosing a batch
- An amount or a yield at the very edge of its range is allowed.
- Scoops are level, and are only added. Nothing is half filled or taken back out. Each whole item counts as one scoop.
- A compromise costs half a scoop when batches are compared, and nothing when an ingredient's scoops are chosen.
- Of two equally convenient batches, the one nearer to the servings wanted wins, and then the smaller. Nearness is counted in servings, so 2 and 4 are equally near to 3.
- Of two amounts of an ingredient that take equal effort, the one nearer by ratio wins, and then the smaller.
- An ingredient that's raised for `--at-least` takes its handiest amount that's enough. The effort that it adds counts half a scoop for a compromise, and the first in the recipe wins a tie.

### What's printed
- A note gives servings exactly, while its percentage is rounded to one place, and says so.
- It's "serving" after a figure of 1 or less. On the "Makes" line that's the rounded figure, if there is one, so 1 1/25 is "about 1 serving".
- With `--at-least`, if every ingredient can be measured but only comes out short, the refusal says that, and names none.
- A refusal gives an amount in the unit that its line begins with, if that's a weight, `ml` or `l`, even if the line is a sum or has a second amount.
- A refusal only mentions `--scale` if there's no scale, and it blames an ingredient that has only a weight.
