# Reviews

## 2027-01-07, after `--at-least`
No bug found.

### What I tried
- 9,000 random requests, each with and without `--at-least`, mixing whole, scooped and weighed ingredients. A separate checker read back every batch's sums, ranges and ingredient notes, and checked every refusal and its names by brute force. Whenever the plain answer was already enough, `--at-least` gave the same one.
- About 75 odd lines: number forms, sums, second amounts, tolerances, control characters and other scripts.
- Odd and repeated options, and from a millionth of a serving to a number of 5,001 digits.
- Two recipes joined, one cut short, one behind a link, the output piped back in, and a full disk.
- Timing of catering batches, with jugs, buckets and decimal measures.

### For the owner to decide
README.md or NOTES.md allows each of these, but they could hurt a cook.

1. **With `--at-least`, the salt alone can make a batch "enough".** This is the open question in NOTES.md. With `serves 4`, `2 cups rice +-20%` and `--serves 9 --at-least --measures "1 cup, 1/4 tsp"`, I get 5 cups of rice, for 10. Add the line `1 tsp salt`, and I get "Makes 9 servings" with 4 cups, which feed 8. The rice's note does say that it's 11.1% less. It happens at the default 5% too: `--serves 21` then gives 10 cups, which feed 20.
2. **A bucket among finely labeled spoons is slow, even at the default tolerance.** `recipes/pancakes.txt --serves 400 --measures "20 l, 250 ml, 125 ml, 80 ml, 60 ml, 15 ml, 5 ml, 2.5 ml, 1.25 ml, 0.63 ml"` took 45 s. Without the `20 l` it took 0.1 s, for the same answer, and with `0.625 ml` under 3 s. README.md lists "a measure that's minute beside the others", but its example is `0.00001 tsp`, so a caterer wouldn't expect this.
3. **Some amounts are printed unscaled, with no warning.** Doubled, `1 cup + 1/2-cup sugar` gives 2 cups of "+ 1/2-cup sugar", and `2 whole eggs plus one yolk` gives 4 of "eggs plus one yolk". Both say "No compromises".
4. **A tolerance that isn't recognized can become part of the name.** `1 cup flour (+/−1%)`, with a typeset minus, gets the default 5%. With `--measures "250 ml"` and an egg beside it, the flour is 4.2% over. Its note does say "5% allowed".
5. **Fluid ounces that are written `oz` are weighed.** With a scale, `1 cup (8 oz) honey` tripled gives 680 g, though 3 cups of honey weigh about 1 kg.
