# Cook Along Cue Broker

This is a TCP server for live cook-alongs, where one host cooks and many people follow at home. When the host says to add half the flour, that's a different amount in every kitchen. So the host sends each instruction to the broker as a *cue*, and the broker tells each cook what it means for their own servings, in the cups, spoons and scales that they own. It keeps track of what each cook has added, so later cues make up for earlier rounding.

## Run a show

Build the broker and start it:

    stet build
    HOST_TOKENS=ann:replace-with-a-random-token tmp/main --listen 127.0.0.1:7070

`HOST_TOKENS` lists who may host, as `name:token` pairs with commas between. Shows are saved in the folder `data`, or in the one given by `--data`.

In a second terminal, connect as the host with any line client, such as `nc 127.0.0.1 7070`. Paste in these lines, which write a recipe for four and then cook it. Each gets a reply that begins with `OK`.

```host
HOST replace-with-a-random-token
NEW pancakes 4
INGREDIENT flour 250g 1cup=125g
INGREDIENT eggs 2
OPEN
ADD 1/2 of flour | sift it in
ADD 2 eggs
ADD rest of flour
HEAT 190C
TIME 90s | each side
END
```

Now connect again, as a cook who's making six servings with cups. Send the first line here, and you get the others:

```cook
JOIN pancakes 6 us 1cup 1/4cup 1tbsp
OK
LIST flour: 3 x 1cup
LIST eggs: 3
CUE 1 ADD flour: 1 x 1cup + 2 x 1/4cup | sift it in
CUE 2 ADD eggs: 3
CUE 3 ADD flour: 1 x 1cup + 2 x 1/4cup
CUE 4 HEAT 374F
CUE 5 TIME 90s | each side
END
```

A cook who's making a single serving with a scale gets the same show in grams:

```cook
JOIN pancakes 1 metric scale=1g
OK
LIST flour: 63g on the scale
LIST eggs: 1
CUE 1 ADD flour: 32g on the scale | sift it in
CUE 2 ADD eggs: 1
CUE 3 ADD flour: 31g on the scale
CUE 4 HEAT 190C
CUE 5 TIME 90s | each side
END
```

These cooks joined after the end, so they got the whole show at once. To follow it live, join as soon as the host has sent `OPEN`. To run it again, have the host send `DELETE pancakes` first.

## Before a real show

- **Nothing is encrypted.** A host on another machine should use a tunnel, so that their token stays secret.
- **Strangers can hold up live cues in every show, and not only lists.** Cooks don't sign in, and joins are limited only by the number of connections. With 5,000 idle cooks who each named 24 uneven jugs, one `MORE` delayed another show's cue by 7 s. Strangers can also take every cook's place.
- **Don't move or replace the data folder while the broker runs.** When it was swapped for a copy, two more cues got `OK`, and were gone after a restart.
- **Don't upgrade the broker during a show.** Lists and cues are worked out again on each join, so a version that rounds differently can give a cook amounts that don't fit what's already in their bowl. A version from before figures in braces can't open the data once this one has saved a cue, so keep a backup if you may go back.

## The protocol

Lines are UTF-8. A client's line can have up to 1,024 bytes, and the broker's may be longer. A name is up to 40 of `a-z`, `0-9` and `-`. An amount is a number (`2`, `0.5`, `1/3`, `1-1/2`) joined to a unit (`ml l pinch tsp tbsp floz cup g kg oz lb`), or a number alone for pieces. A refused line gets `ERR code reason`, and src/refusal.stet lists the codes. `BYE reason` means that the broker is closing the connection.

| A host sends | To |
|-|-|
| `HOST token` | Sign in, as the first line |
| `NEW show servings` | Start a recipe |
| `RESUME show` | Go back to a show. The reply has its stage and its count of cues, as in `OK live 3` |
| `INGREDIENT name amount [detail]` | Add an ingredient. With `1cup=125g` it can be scooped or weighed, and with `cut=1/4` a piece can be quartered |
| `OPEN` | Fix the lists, and send them |
| `ADD 1/2 of flour`, `ADD 100g flour`, `ADD all of flour`, `ADD rest of flour` | Cue an ingredient. An amount is what the host adds to their own bowl. Adding a half, thirds or quarters of a piece lets cooks cut theirs that way too |
| `MORE 30g flour` | Put an extra amount in the bowl now, even if none is left. It takes an amount as `ADD` does, cuts included, but no share |
| `LEAVE water` | Say that the rest won't be used. It then counts as used up |
| `FETCH name amount [detail]` | Bring in a new ingredient, in the words of `INGREDIENT`. Nothing goes in the bowl until it's cued |
| `TIME 25min`, `HEAT 180C`, `SAY words` | Cue a time (`s`, `min`, `h`), whole degrees (`C`, `F`) or a remark |
| `END` | Finish, once every ingredient is used up or left out |
| `DELETE show` | Remove a show at once. Its cooks are told, and disconnected |

`ADD`, `MORE`, `LEAVE`, `FETCH`, `TIME` and `HEAT` may end with ` | note`. A note or a `SAY` may have the direction marks U+200E and U+200F, but any other control character, such as a tab, gets `ERR bad`. A cue's reply has its number. A client should number its own cues, as in `CUE 3 ADD 1/3 of flour`, since it can then safely send one again after a lost reply.

A cook sends one line, `JOIN show servings metric|us tool…`, and then listens. A tool is a cup, spoon or jug by its size, such as `1/3cup` or `250ml`, or a scale by its smallest step, such as `scale=1g` or `scale=1/8oz`. They get `OK`, their `LIST` once the show is open, and every `CUE` so far. If the show is still on, `LIVE` comes next, and then the new cues. `END` comes last.

After a lost connection, send the same `JOIN`, and skip only the `LIST` and `CUE` lines that are identical to those you had. Any difference means that the show has changed, as when it was deleted and its name used again, so don't go by a cue's number alone.

## Which tools are used

The broker chooses how a cook will measure an ingredient when it's listed or fetched, and keeps to that for the whole show. It tries the tools in the cook's preferred units first, and turns to their others if those would be too rough or too tedious. It may ask for a *scoop* (a cup, spoon or jug) to be a quarter, a half or three quarters full, as in `1 x 1tsp + 1/2 x 1tsp`. If no tool comes close, it gives an amount to judge `by eye`. NOTES.md has the exact rules.

**A small cue can still be lost or doubled.** A cue that rounds to no amount says `nothing`, and another cue makes up for it. A scooped `ADD` may be off by 10% of its share, plus 80 ml or a quarter of the largest scoop in use, whichever is more. So of 4 l, a cook with only a `1l` jug gets `nothing` for 100 ml. Smaller scoops don't always help: at `metric 1/3cup 15ml`, 78 ml is listed as `1 x 1/3cup`, and goes in all at once. An ingredient that's weighed, guessed or counted can lose a cue as large as the amount that it's rounded to, such as 5 g on a `scale=5g`. "The exact limits" below has the limit for an extra.

## Figures in a note

Put a figure in braces, in a `SAY` or any cue's note, and it's scaled for each cook. In a show for four, the host sends:

    SAY shape into {12} rolls
    ADD all of flour | that makes {850g} of dough

With 500g of flour in the recipe, a cook who's making two servings reads:

    CUE 1 SAY | shape into 6 rolls
    CUE 2 ADD flour: 250g on the scale | that makes 425g of dough

A figure is a whole number or an amount with its unit, such as `{12}`, `{1.5l}` or `{1-1/2kg}`, with no spaces. A note may have several, as in `{6}-{8} crêpes`. Anything else, such as `{1/2}`, `{12 rolls}` or a brace with no partner, is passed on as written.

A cook who makes the host's servings gets the figure as it was written. Any other gets it in the host's unit, to the nearest whole number if it has no unit or comes to 10 or more, and otherwise to the nearest hundredth. A tie goes up, and it's never rounded down to zero. A figure is scaled by the servings alone, and isn't fitted to the cook's tools or list, so a host should cue what goes in the bowl. It changes no list or total.

**Keep times and temperatures out of braces.** `{25min}` and `{180C}` are safe, since they only lose their braces. A cue such as `SAY bake {25} minutes at {180}C` gets `ERR bad`. That's any new cue in which a figure with no unit is followed:
- after any spaces and hyphens, by `°`, `º`, `℃` or `℉`, or by one of the words `sec secs second seconds min mins minute minutes h hr hrs hour hours c f deg degree degrees celsius fahrenheit`
- or directly by the word `s`.

A word may be in any case, and has no letter of any alphabet directly after it. **Other wordings are scaled,** such as `gas {4}`, `{25} Minuten` or `{20} to 25 minutes`.

## Changing the recipe

A total, the host's or a cook's, is what was listed, plus every extra, less anything left out. `MORE` gives a cook their extra, and `LEAVE` what they have left over, each with their new total. Any of those may be `nothing`. `FETCH` gives what their list would have said, and that counts as listed.

    CUE 2 MORE flour: 15g on the scale, total 265g on the scale
    CUE 3 LEAVE water: 50g on the scale, total 150g on the scale
    CUE 4 FETCH sugar: 1 x 1cup

The `LIST` lines always give the recipe as it was opened. An `ADD` goes by what was listed, so "half" is half of that, `rest` is what's left of it, and an extra changes neither.

**`LEAVE` makes up for no earlier rounding.** The cook keeps just what their `ADD`s and extras gave. So on top of the list's own rounding, they may end up 5% off the host's share of their listed amount, or up to half of their largest scoop, of a mark on their scale or of a piece, if their tools allow no nearer. A cook who has one egg for the host's two adds it all at "half", and has `nothing` left over.

## What's proved, and what's only tested

The compiler proves these promises to a cook, for every kitchen, recipe and run of cues:

1. **Your cues add up.** By the end of a show, what you've been told to add of each ingredient is exactly your latest total, and it's never more along the way.
2. **You're only told to use tools that you own,** full or partly filled. The host's own words, in a note or a `SAY`, may name others.
3. **A `TIME` or a `HEAT` is the host's,** however many servings you make. A temperature is given to the nearest degree in your units.
4. **No ingredient is missed or rounded away on your list.** An amount that you scoop or weigh is within 20% of the recipe, scaled to your servings.
5. **A cue never changes once it's published.** You're sent the cues in order, each once, and only the show's host can add to them.

It's only tested that the broker picks the handiest of your tools, that it refuses a note such as `{25} minutes`, that it checks a host's token properly, and that your lines arrive and stay the same through races, crashes and reconnects.

To run the proofs and tests, use `stet prove --thorough` and `stet test --thorough --scripts`. The proofs are about calls that return, so none says that a reply always comes. They assume that the store and Stet's other libraries work as documented.

### The exact limits

These are proved too (src/cook.stet). Each compares a cook's amount with the host's, scaled by the servings, converted by the host's density and reckoned to 1/24,000 ml, g or piece.

**They count only the tools that were chosen for the ingredient,** so a small cue can say `nothing` though another of the cook's tools could measure it. The *rounding unit* is one mark on the scale, one piece or cut, or what a guess is rounded to. With scoops, it's the smallest scoop or fill in use, if each of the others is a whole number of that. **Otherwise, as with `1/3cup 1/4cup`, it's the largest.**

- A listed guess is within 5%, or within a pinch, 0.01 g or 0.01 oz, and is never in cups or spoons. Listed pieces are within half a `cut`, or rounded up to no more than one, and a cook who makes the host's servings gets the host's count. The same goes for a `FETCH`.
- An `ADD` is within 10% of its own share of the cook's listed amount, plus one rounding unit. This rule leaves out pieces.
- After each `ADD`, what the cook has added of their listed amount and what's left of it are each within 5% of the host's share, unless no nearer cue could be measured with a rest that can be too. For more than two of the largest scoop, that only counts ways which make the bulk of it with that scoop.
- After each `ADD`, the cook is also within half of the largest scoop of the host's share (or half a rounding unit, without scoops), or was already ahead and adds nothing.
- An extra raises the total by just its own amount, and a `LEAVE` lowers it by just what's left over.
- An extra that's weighed, counted or guessed brings the total within half a rounding unit of the host's, and a tie goes up. If the total is already higher, the extra is `nothing`.
- A scooped extra is within 10% of the host's extra, plus one rounding unit. It leaves the total within 2% of the host's, or within half a rounding unit, or no further off than it was.
- However many extras there are, a total is never further from the host's than the greatest of 2%, half a rounding unit, and how far off the list or a `LEAVE` left it.

### Also proved

- **Words mean what they say** (src/meanings.stet and src/measure.stet). If a line is accepted, its command, names, numbers and tools are read as written. Each time, temperature and part of an amount, such as `2 x 1/4cup`, is written as exactly its value.
- **Only a note's figures change** (src/figure.stet and src/cue.stet). What's in braces is a figure exactly when a command would read it as a whole number, an amount with a unit, a time or a temperature, and it's scaled or kept as described above. No new cue is published unless it passes the check for a time or a temperature in braces.
- **What's saved stays saved** (src/state.stet). The recipe as it was opened never changes, a show keeps its host and its name, and a change to one show leaves the others alone. Every cue up to a show's count is there, as the host called it. That and the first promise are proved from an empty store onward, and nothing checks them of data that came from elsewhere.
- **A host's commands do their job** (src/show.stet). An `ADD` is saved with the host's earlier shares plus this one. An accepted cue is saved under its number, and a numbered one is only added if it has the next number. A live show can end exactly when every ingredient is used up or left out, and only its host can edit or delete it.
- **A host isn't refused without cause.** If its note passes the check, `ADD rest` or `LEAVE` is accepted in a live show whenever some is left. Until the show has 2,000 cues, so is a `MORE` of the right kind for one of its ingredients, so long as the listed amount and its extras are within the limit.
- **Connections keep to their roles** (src/talk.stet and src/following.stet). Only a host's connection changes anything, and only under the name that the token check gave. A cook's list is worked out before any cue, and they aren't sent `END` until the show has ended and they've had every cue.

As it runs, the store also checks that a change keeps the opened recipes, the published cues, each show's host and name, and the other shows, and saves nothing otherwise. A cook's connection is dropped if it would be sent `END` with anything left over.

### Only tested

- Tests check which lines are accepted, how they're split into words and a note, the size of each unit, and how whole lines are put together. They read those back with a reader of their own (src/reading.tests).
- They check NOTES.md's rules on choosing tools, saving scoops and cutting pieces, and the limit of 80 ml or a quarter of a scoop on a lost cue. On random kitchens, the search for scoops always ends with an answer, and naming another tool never makes a list worse (counting whole percent, beyond 5%).
- They check that a new total can always be written and names each tool or fill once, that an extra changes no `ADD` but by a cut, and that a `FETCH` gives just what the list would have.
- They check which notes are refused, that a scaled figure has no trailing zeros and changes no list or total, and that cues saved before there were figures keep their braces.
- They check tokens, a host's replies, the quotas, that a stranger's replies don't depend on the tokens, and that a connection works on the show that it named. On real sockets, they play the largest show, and get a host in when the broker is full of cooks.
