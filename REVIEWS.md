# Reviews

## 2027-01-07, after `--at-least`
No bug found.

### What I tried
- 9,000 random requests, each with and without `--at-least`, mixing whole, scooped and weighed ingredients. A separate checker read back every batch's sums, ranges and ingredient notes, and checked every refusal and its names by brute force. Whenever the plain answer was already enough, `--at-least` gave the same one.
- About 75 odd lines: number forms, sums, second amounts, tolerances, control characters and other scripts.
- Odd and repeated options, and from a millionth of a serving to a number of 5,001 digits.
- Two recipes joined, one cut short, one behind a link, the output piped back in, and a full disk.
- Timing of catering batches, with jugs, buckets and decimal measures.

### For the owner to decide
README.md or NOTES.md allows each of these, but they could hurt a cook.

1. **With `--at-least`, the salt alone can make a batch "enough".** This is the open question in NOTES.md. With `serves 4`, `2 cups rice +-20%` and `--serves 9 --at-least --measures "1 cup, 1/4 tsp"`, I get 5 cups of rice, for 10. Add the line `1 tsp salt`, and I get "Makes 9 servings" with 4 cups, which feed 8. The rice's note does say that it's 11.1% less. It happens at the default 5% too: `--serves 21` then gives 10 cups, which feed 20.
2. **A bucket among finely labeled spoons is slow, even at the default tolerance.** `recipes/pancakes.txt --serves 400 --measures "20 l, 250 ml, 125 ml, 80 ml, 60 ml, 15 ml, 5 ml, 2.5 ml, 1.25 ml, 0.63 ml"` took 45 s. Without the `20 l` it took 0.1 s, for the same answer, and with `0.625 ml` under 3 s. README.md lists "a measure that's minute beside the others", but its example is `0.00001 tsp`, so a caterer wouldn't expect this.
3. **Some amounts are printed unscaled, with no warning.** Doubled, `1 cup + 1/2-cup sugar` gives 2 cups of "+ 1/2-cup sugar", and `2 whole eggs plus one yolk` gives 4 of "eggs plus one yolk". Both say "No compromises".
4. **A tolerance that isn't recognized can become part of the name.** `1 cup flour (+/−1%)`, with a typeset minus, gets the default 5%. With `--measures "250 ml"` and an egg beside it, the flour is 4.2% over. Its note does say "5% allowed".
5. **Fluid ounces that are written `oz` are weighed.** With a scale, `1 cup (8 oz) honey` tripled gives 680 g, though 3 cups of honey weigh about 1 kg.

## 2027-01-07, a second look
No bug found. I looked where the review above didn't, and its five gaps stand.

### What I tried
- The command as a process: moved, linked, with no environment, among stray Python modules, with each standard stream closed, reading slow pipes and UTF-16, 40 runs at once, and stopped during a search.
- 1,500 random requests, each changed in ways whose effect is known. Reordering the lines, or reordering or repeating the measures, never changed the yield. Another measure, a wider `--nearby` or a looser `--stray` never turned a batch into a refusal. Every printed yield could be asked for again with `--nearby 0%`.
- Timing of 3,000 random requests for 5 to 1,000 servings, with eight sets of measures, seven scales and tolerances from 0%. Half took under 0.06 s, and 29 took over 10 s (see gap 1). Also 5,000 ingredients, a 1 MB name and a sum of 2,000 terms, each in under 3 s.
- About 40 lines as they might be pasted: lost spaces, thousands separators, headings, and wide or invisible characters.

### For the owner to decide
1. **Exact grams on an ounce scale can take minutes, with no long decimal in sight.** This recipe took 80 s with `--serves 300 --scale "0.05 oz" --measures "16 cups, 4 cups, 1 cup, 1/2 cup, 1/3 cup, 1/4 cup, 1 tbsp, 1 tsp, 1/2 tsp, 1/4 tsp, 1/8 tsp, 1/16 tsp, 1/32 tsp"`:

       serves 4
       500 g flour +-0%
       355 ml water +-0%
       2 tsp salt
       1 tsp yeast

   It took 15 s without the two smallest spoons, and under 1 s with `--scale "1 g"` or with `+-0.1%`. Twelve of the random requests took from 56 to 260 s, four at a time, and all had grams, an ounce scale and 0%. I didn't count it as a bug, since you settled that there's no time limit. But README.md only warns of 0% with "long decimals", and NOTES.md suggests `+-0%` for holding the main ingredients.
2. **Some pasted amounts are read as other amounts, with no warning.** Doubled, `11/2 cups flour` (1 1/2 that lost its space) gives 11 cups, and `1.500 g flour` (with a thousands point) gives 3 g. Both say "No compromises". `2 L eggs` (large ones, without `whole`) gives 16 1/2 cups of eggs.
3. **A second `--measures` silently replaces the first.** With `-m "1 cup" -m "1 tsp"`, 2 cups of milk are printed as `96 × 1 tsp`. A cook who gives the cups and the spoons separately would expect both to count.
4. **Rounding to the scale can give a yield that's hard to read.** With `serves 4`, `4 lb whole chicken` and `--serves 8 --scale "1 g"`, I get "Makes 8 1/2268 servings (2 1/9072 × the recipe)". Rule 5 and the exact yield ask for that. About 1 in 25 of the random batches had a yield whose denominator was over 100.
