# Notes

## Rules that must always hold
A total, the host's or a cook's, is what was listed or fetched, plus every extra, less anything left out.

1. However the host changes the recipe, what I'm told to add never exceeds my latest total, and ends exactly at it.
2. I'm only told to use tools that I own, full or partly filled.
3. My cooking times and temperatures are the host's, however many servings I make. README.md says which wordings of a note count as one.
4. Rounding doesn't pile up: after each `ADD`, what I've added of my listed amount and what's left of it are each within 5% of the host's share, or as near as the tools in use for that ingredient allow. So a cue within README.md's limit can be `nothing`, though another of my tools could measure it.
5. Nothing on my list is rounded away, or blown up to fit a tool that's too big.
6. If I join late, lose my connection or the broker restarts, I get the same list and the same cues, in order. A change to the recipe never rewrites what I've been told.
7. Only a show's host can change it, and a numbered cue that the host sends again isn't published twice.
8. A cue's amount isn't lost or doubled to save me scoops in another cue. An `ADD` is within 10% of its own share of my listed amount, and a scooped extra within 10% of the host's, scaled, plus one of the smallest scoop in use, wherever each is a whole number of the smallest.
9. However many extras the host adds, their rounding doesn't pile up in my bowl. Each leaves my total within 2%, or half a scoop or step, of the host's, scaled, or else no further off than it was. The scoop is the smallest in use if each is a whole number of that, and otherwise the largest.
10. A figure changes nothing but itself. The words around it reach me just as the host wrote them, and it never changes my list or my totals.
11. I'm not left with awkward scoops when my scale or my other scoops would do, by the rule on handy scoops below.

## Other rules that a user would notice

### Choosing tools
These four apply in order, when an ingredient is listed or fetched. Every cue for it then uses what was chosen, even an extra that's far larger or smaller.

- **The first way to pass is chosen, or else the best.** A way is some level scoops used together, or one scale.
  - The cook's preferred tools all come before their others, so at `metric 15ml 5ml scale=0.05oz`, 30 g of milk is scooped. Those are the tools in their own units, any spoons, and every scoop if they have none in their own units.
  - Within each of those groups, a metric cook weighs what the host weighs, and anything else is scooped if it can be. Scales in the cook's units come first, and then the finest. It takes a density from the host to scoop a weight or to weigh a volume.
  - A way gives way to the next if it would miss by over 5%, take over 12 scoops for the total or for a third of it, or be unable to divide the total in steps of at most a quarter of it (or 1/4 tsp, or 1.25 g).
  - If no way passes all three tests, the nearest total wins, then the finest steps, then the fewest scoops, and then the earlier way. So a total may be easy to measure but not to divide: at `100ml 1tbsp`, 25 ml is `1/4 x 100ml`, and all goes in at "half".
- **Scoops that aren't handy give way too.** They're *handy* if, filled level, they can make every whole number of teaspoons up to their total, each in 12 scoops or fewer. Otherwise the ingredient is weighed on the first scale that passes the three tests, and whose step weighs no more than two teaspoons of it. With no such scale, all the cook's other scoops are brought in, whatever their units, and even if they divide the total worse. So 78 ml at `metric 15ml 1/3cup` is `1 x 1/3cup`, though `5 x 15ml` would divide.
- **Scoops are filled to a quarter, a half or three quarters in two cases,** in the list too. Each fill counts as one scoop, as it does in rule 8.
  - No level way both comes within 5% and divides the total finely enough, and all the cook's scoops with their fills rank better than every level way.
  - Or a scoop in use is over 80 ml and no larger than the total, and the smaller ones in use can't make it exactly in 20 level scoops or fewer. Here and for handy scoops, the total is what the list would give with those scoops filled level.
- **If every way misses by over 20%, even with fills, the amount is judged by eye,** and the cook isn't turned away. A tedious measure beats a guess, so a cook with only a teaspoon gets `400 x 1tsp` for 2 l. A guess under 10 ml (15 ml in US units) is in pinches, even for a liquid.

### Amounts
- A teaspoon is 5 ml, a cup is 240 ml, a pinch is 1/16 tsp and an ounce is 28.35 g. A cook with a metric cup calls it `250ml`.
- An amount or a tool is refused unless it's a whole number of 1/24,000 ml, g or piece. So `1/16oz` and `scale=0.005oz` work, but `1.234lb`, `1/7cup` and `scale=0.001oz` don't. A fill has to be one too, so a `1/32tsp` is only ever full or half full, and a `1/64tsp` only full.
- A listed amount is at least one piece (or one `cut`), one pinch, 0.01 g or 0.01 oz. Pieces go to the nearest, however far that is from the scaled recipe. After a `LEAVE`, a total may be `nothing`, even with an extra.
- **An amount may be a little off to save scoops,** but that never leaves the cook off by over a quarter of the largest scoop. So a scale, a guess and pieces keep to the nearest step of the host's share so far.
  - A total may be 2% off the scaled recipe. A new total is written afresh in few scoops, so four extra quarter cups show as one more cup.
  - An `ADD` may be 10% off its own share, right up to rule 4's limit. So the next one, if it's only about one of the smallest scoop, can be `nothing` or two of them. One that can't be within 10% is as near to that as the other two limits allow, however many scoops it takes.
  - A scooped extra is within 10% of its own amount if rule 9 allows. If not, it's as near to that as leaves the total within 2%, no further off, or as near as the scoops allow. It only saves scoops while the total stays within 2% and that quarter of a scoop, or gets no further off.
- A fraction in a recipe's count is a `cut`, so `INGREDIENT onion 1/2` goes in halves, and `1/2 cut=1/3` in sixths. So are a half, thirds or quarters at the end of the pieces that the host adds in one cue, whether as a count or a share. That cut combines with earlier ones from that cue on, and changes neither the list nor earlier cues. Other fractions in a cue make no cut, and nor does a `LEAVE`.
- `ADD 1/2 of eggs` is half of them, `ADD 2/2 of eggs` is all of them, `ADD 1/2 eggs` is half an egg, and `ADD 1 of eggs` is one egg. `MORE` reads these the same way, and refuses the shares. An amount in a cue is of the same kind as the recipe's: weight, volume or count.

### Notes and figures
- Notes and names are passed on as written, even if they name a tool, but for a note's figures. A run of spaces becomes one.
- An amount that a command would refuse isn't a figure, so `{1/7cup}` and `{1001kg}` keep their braces. A whole number may be written in any form, so `{12.0}` and `{24/2}` are figures. A scaled figure has no upper limit.
- In the check for a time or a temperature in braces, the spaces may be any of Unicode's, such as a no-break space, and the hyphens may be U+2010 or U+2011. A show that isn't live or is full, or a wrong cue number, gets its own `ERR` before that check.
- A saved cue reads as it always did, and gets its `OK` if it's sent again under its number. So one from before that check still scales its time, and one from before there were figures keeps its braces, though later cues of the same show are scaled.

### Shows and connections
- A show can be joined from `NEW` until it's deleted, even after `END`. A cook who hasn't had `END` when it's deleted gets `ERR missing`. A cook who joins again with other servings, units or tools starts afresh, with a new list.
- After a refused `NEW` or `RESUME`, no show is chosen.
- The connection closes after a refused first line, a line that isn't UTF-8 or doesn't begin with a command (as when a tab comes first), and any line from a cook after `JOIN`. It stays open after any other control character in a host's command, which gets `ERR bad`, as a direction mark outside a note or a `SAY` does. A cook who closes their sending side has left.
- Cooks can't take the last eighth of the connections that the machine allows (at most 64), so that hosts can get in. A cook who's turned away gets `BYE the broker is full`.
- The quotas are 100 shows for a host, 100 ingredients with those fetched, 2,000 cues (and then only `ADD rest` and `LEAVE`), 1,000 servings, 24 tools, and amounts of 1,000 kg, 1,000 l or a million pieces. That's also the limit on a listed amount with all its extras, and a `LEAVE` makes no room in it. A cook's largest scoop can be at most 16,000 times the greatest common divisor of all their scoops.
