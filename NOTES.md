# Notes

## Open questions about the spec
- **Does a scale in other units come before the scoops in a cook's own?** Taken as no. The rule is that "wherever a scale is tried, each of the cook's is", but all of their preferred tools still come before their others. So at `metric 15ml 5ml scale=0.05oz`, 30 g of milk is scooped.
- **Should other scoops be brought in even if they divide the total worse?** Taken as yes, since the rule on handy scoops has no exception. So 78 ml at `metric 15ml 1/3cup` is `1 x 1/3cup`, which goes in all at once, though `5 x 15ml` would divide. A third of a cup isn't over 80 ml, so it isn't partly filled.
- **Which tools does rule 4 count?** Taken as those in use for the ingredient. A step within README.md's limit can be `nothing`, though another of the cook's tools could measure it.

## Rules that must always hold
A total, the host's or a cook's, is what was listed or fetched, plus every extra, less anything left out.

1. However the host changes the recipe, what I'm told to add never exceeds my latest total, and ends exactly at it.
2. I'm only told to use tools that I own, full or partly filled.
3. My cooking times and temperatures are the host's, however many servings I make. README.md says which wordings of a note count as one.
4. Rounding doesn't pile up: after each `ADD`, what I've added of my listed amount and what's left of it are each within 5% of the host's share, or as near as my tools allow.
5. Nothing on my list is rounded away, or blown up to fit a tool that's too big.
6. If I join late, lose my connection or the broker restarts, I get the same list and the same cues, in order. A change to the recipe never rewrites what I've been told.
7. Only a show's host can change it, and a numbered cue that the host sends again isn't published twice.
8. A step's amount isn't lost or doubled to save me scoops in another step. An `ADD` is within 10% of its own share of my listed amount, and a scooped extra within 10% of the host's, scaled, plus one of the smallest scoop in use, wherever each is a whole number of the smallest.
9. However many extras the host adds, their rounding doesn't pile up in my bowl. Each leaves my total within 2%, or half a scoop or step, of the host's, scaled, or else no further off than it was.
10. The words around a figure reach me just as the host wrote them.
11. A figure never changes my list or my totals.
12. I'm not left with awkward scoops when my scale or my other scoops would do, by the rule on handy scoops below.

## Other rules that a user would notice
- A teaspoon is 5 ml, a cup is 240 ml, a pinch is 1/16 tsp and an ounce is 28.35 g. A cook with a metric cup calls it `250ml`.
- An amount or a tool is refused unless it's a whole number of 1/24,000 ml, g or piece. So `1/16oz` and `scale=0.005oz` work, but `1.234lb`, `1/7cup` and `scale=0.001oz` don't. A fill has to be one too, so a `1/32tsp` is only ever full or half full, and a `1/64tsp` only full.
- "Half the flour" is half of what was listed, whatever extras there have been. The host says `rest` for what's left.
- A show can't end until each ingredient is used up or left out. It can be deleted, and its cooks are told so.
- Notes and names are passed on as written, even if they name a tool, but for a note's figures. A run of spaces becomes one.
- A figure is scaled by the servings alone. It stays in the host's unit, and isn't fitted to the cook's tools or list, so a host should cue what goes in the bowl.
- An amount that a command would refuse isn't a figure, so `{1/7cup}` and `{1001kg}` keep their braces. A whole number may be written in any form, so `{12.0}` and `{24/2}` are figures. A scaled figure has no upper limit.
- Only a new cue is refused for a time or a temperature in braces. One that's already saved still scales it, and gets its `OK` if it's sent again under its number. A show that isn't live or is full, or a wrong cue number, gets its own `ERR` first.
- The spaces between a figure and a word such as `minutes` may be any of Unicode's, such as a no-break space, and the hyphens may be U+2010 or U+2011.
- A cue that was saved before there were figures keeps its braces, even if the host sends it again. Later cues of the same show are scaled.
- A cook whose tools can't measure an ingredient isn't turned away. They're told an amount to judge by eye, which names no tool.
- A listed amount is chosen to be easy to measure, rather than easy to divide. So a cook with `100ml 1tbsp` gets `1/4 x 100ml` for 25 ml, and adds it all at "half".
- A tedious measure beats a guess, so a cook with only a teaspoon gets `400 x 1tsp` for 2 l. A guess under 10 ml (15 ml in US units) is in pinches, even for a liquid.
- Scoops are usually filled level. But if none of a cook's tools both comes within 5% of a total and divides it finely enough (below), any of their scoops may also be filled to a quarter, a half or three quarters. That way is ranked with the others, and loses a tie. Each fill counts as one scoop, in rule 8 too.
- To save scoops, a total may be 2% off the scaled recipe, and a cue 10% off its own share, within rule 4. Neither leaves the cook off by over a quarter of the largest scoop, so a scale, a guess and pieces keep to the nearest step of the host's share so far.
- A cue may save scoops right up to rule 4's limit. So the next one, if it's only about one of the smallest scoop, can be `nothing` or two of them.
- A cue that can't be within 10% of its own share is as near to that as the other two limits allow, however many scoops it takes.
- If a cook's scoops aren't all whole numbers of the smallest, rule 9's "half a scoop" is half the largest.
- A scooped extra is within 10% of its own amount if rule 9 allows. If not, it's as near to that as leaves the total within 2%, no further off, or as near as the scoops allow. It only saves scoops while the total stays within 2% and a quarter of the largest scoop, or gets no further off.
- An extra uses the tools, fills or step of a guess that were chosen for the list, however large or small it is.
- A new total is written afresh in few scoops, so four extra quarter cups show as one more cup.
- A metric cook weighs what the host weighs. Anything else is scooped if it can be. One ingredient is measured one way throughout.
- Preferred tools give way to the cook's others if they'd miss by over 5%, take over 12 scoops, or be unable to divide the total in steps of at most a quarter of it (or 1/4 tsp). If no tools pass all three, the nearest total wins, then the finest steps, then the fewest scoops. If every way misses by over 20%, even with partly filled scoops, the amount is judged by eye.
- Scoops are *handy* if, filled level, they can make every whole number of teaspoons up to their total, each in 12 scoops or fewer. If the chosen scoops aren't, the ingredient is weighed on a scale that passes those three tests, and whose step weighs no more than two teaspoons of it. With no such scale, all the cook's other scoops are brought in, whatever their units.
- After that, any scoop in use may be partly filled, in the list too, if one of them is over 80 ml and no larger than the total, and the smaller ones in use can't make it exactly in 20 level scoops or fewer. In both rules, the total is what the cook's list would give with those scoops filled level.
- Each of a cook's scales is tested and ranked as a way of its own, those in their preferred units first and then the finest first. The earlier wins a tie.
- Without a density from the host, a weight can't be scooped and a volume can't be weighed.
- A listed amount is at least one piece (or one `cut`), one pinch, 0.01 g or 0.01 oz. After a `LEAVE`, a total may be `nothing`, even with an extra. Pieces go to the nearest, however far that is from the scaled recipe.
- A fraction in a recipe's count is a `cut` too, so `INGREDIENT onion 1/2` goes in halves, and `1/2 cut=1/3` in sixths.
- When the pieces that the host adds in one cue end in a half, thirds or quarters, that's a `cut` from that cue on, whether it's given as a count or a share. It combines with earlier cuts in the same way, and changes neither the list nor earlier cues. Other fractions make no cut, and nor does a `LEAVE`.
- A cue that rounds to no amount says `nothing`, and another cue carries that share.
- `ADD 1/2 of eggs` is half of them, `ADD 2/2 of eggs` is all of them, `ADD 1/2 eggs` is half an egg, and `ADD 1 of eggs` is one egg. `MORE` reads these the same way, and refuses the shares. An amount in a cue is of the same kind as the recipe's: weight, volume or count.
- A cook who joins again with other servings, units or tools starts afresh, with a new list.
- A show can be joined from `NEW` until it's deleted, even after `END`. A cook who hasn't had `END` when it's deleted gets `ERR missing`.
- A show has no ID that a cook can see, and needn't survive a change to the rounding.
- Cooks don't sign in, and joins are limited only by the number of connections.
- The connection closes after a refused first line, a line that isn't UTF-8 or doesn't begin with a command (as when a tab comes first), and any line from a cook after `JOIN`. A cook who closes their sending side has left.
- The direction marks U+200E and U+200F are passed on in a note or a `SAY`. Anywhere else in a host's command they get `ERR bad`, as any other control character does, and the connection stays open.
- Cooks can't take the last eighth of the connections that the machine allows (at most 64), so that hosts can get in. A cook who's turned away gets `BYE the broker is full`.
- After a refused `NEW` or `RESUME`, no show is chosen.
- The quotas are 100 shows for a host, 100 ingredients with those fetched, 2,000 cues (and then only `ADD rest` and `LEAVE`), 1,000 servings, 24 tools, and amounts of 1,000 kg, 1,000 l or a million pieces. That's also the limit on a listed amount with all its extras, and a `LEAVE` makes no room in it. A cook's largest scoop can be at most 16,000 times the greatest common divisor of all their scoops.
