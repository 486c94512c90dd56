# Cook Along Cue Broker

A TCP server for live cook-alongs. The host says to add half the flour, and every cook is told what that means for their own servings, in the cups, spoons and scales that they own. Later cues make up for earlier rounding.

## Run it

    stet build
    HOST_TOKENS=ann:replace-with-a-random-token tmp/main --listen 127.0.0.1:7070

`HOST_TOKENS` lists who may host, as `name:token` pairs with commas between. Shows are saved in `data`, or in the folder given by `--data`. There's no TLS, so a remote host should use a tunnel.

Cooks don't sign in, and joins are limited only by the number of connections. So strangers can take every cook's place, and a flood of joins can keep other cooks waiting for their lists.

**Don't upgrade the broker during a show.** Lists and cues are worked out again on each join, so a version that rounds differently can give a cook amounts that don't fit what's already in their bowl. A version from before figures in braces can't open the data once this one has saved a cue, so keep a backup if you may go back.

Any line client will do, such as `nc 127.0.0.1 7070`. The host sends these, and gets an `OK` for each:

```host
HOST replace-with-a-random-token
NEW pancakes 4
INGREDIENT flour 250g 1cup=125g
INGREDIENT eggs 2
OPEN
ADD 1/2 of flour | sift it in
ADD 2 eggs
ADD rest of flour
HEAT 190C
TIME 90s | each side
END
```

A cook who's making six servings with cups sends the first line here, and gets the others:

```cook
JOIN pancakes 6 us 1cup 1/4cup 1tbsp
OK
LIST flour: 3 x 1cup
LIST eggs: 3
CUE 1 ADD flour: 1 x 1cup + 2 x 1/4cup | sift it in
CUE 2 ADD eggs: 3
CUE 3 ADD flour: 1 x 1cup + 2 x 1/4cup
CUE 4 HEAT 374F
CUE 5 TIME 90s | each side
END
```

And one who's making a single serving with a scale:

```cook
JOIN pancakes 1 metric scale=1g
OK
LIST flour: 63g on the scale
LIST eggs: 1
CUE 1 ADD flour: 32g on the scale | sift it in
CUE 2 ADD eggs: 1
CUE 3 ADD flour: 31g on the scale
CUE 4 HEAT 190C
CUE 5 TIME 90s | each side
END
```

## The protocol

Lines are UTF-8. A client's can have up to 1,024 bytes, and the broker's may be longer. A name is up to 40 of `a-z`, `0-9` and `-`. An amount is a number (`2`, `0.5`, `1/3`, `1-1/2`) joined to a unit (`ml l pinch tsp tbsp floz cup g kg oz lb`), or a number alone for pieces. A refused line gets `ERR code reason`, and src/refusal.stet lists the codes. `BYE reason` means that the broker is closing the connection.

| A host sends | To |
|-|-|
| `HOST token` | Sign in, as the first line |
| `NEW show servings` | Start a recipe |
| `RESUME show` | Go back to a show. The reply has its stage and its count of cues, as in `OK live 3` |
| `INGREDIENT name amount [detail]` | Add an ingredient. With `1cup=125g` it can be scooped or weighed, and with `cut=1/4` a piece can be quartered |
| `OPEN` | Fix the lists, and send them |
| `ADD 1/2 of flour`, `ADD 100g flour`, `ADD all of flour`, `ADD rest of flour` | Cue an ingredient. An amount is what the host adds to their own bowl. Adding a half, thirds or quarters of a piece lets cooks cut theirs that way too |
| `MORE 30g flour` | Put an extra amount in the bowl now, even if none is left. It takes an amount as `ADD` does, cuts included, but no share |
| `LEAVE water` | Say that the rest won't be used. It then counts as used up |
| `FETCH name amount [detail]` | Bring in a new ingredient, in the words of `INGREDIENT`. Nothing goes in the bowl until it's cued |
| `TIME 25min`, `HEAT 180C`, `SAY words` | Cue a time (`s`, `min`, `h`), whole degrees (`C`, `F`) or a remark |
| `END` | Finish, once every ingredient is used up |
| `DELETE show` | Remove a show at once, and disconnect its cooks |

`ADD`, `MORE`, `LEAVE`, `FETCH`, `TIME` and `HEAT` may end with ` | note`. A note or a `SAY` may have the direction marks U+200E and U+200F, but any other control character, such as a tab, gets `ERR bad`. A cue's reply has its number. A client should number its own cues, as in `CUE 3 ADD 1/3 of flour`, since it can then safely send one again after a lost reply.

A cook sends one line, `JOIN show servings metric|us tool…`, and then listens. A tool is a cup, spoon or jug by its size, such as `1/3cup` or `250ml`, or a scale by its smallest step, such as `scale=1g` or `scale=1/8oz`. They get `OK`, their `LIST` once the show is open, and every `CUE` so far. If the show is still on, `LIVE` comes next, and then the new cues. `END` comes last.

After a lost connection, send the same `JOIN`, and skip only the `LIST` and `CUE` lines that are identical to those you had. Any difference means that the show has changed, as when it was deleted and its name used again, so don't go by a cue's number alone.

## Which tools are used

Each ingredient is measured one way throughout, which is chosen when it's listed or fetched. Tools in the cook's preferred units come first, and each scale is tried by itself. NOTES.md has the whole rules.

Scoops are *handy* if, filled level, they can make every whole number of teaspoons up to their total, each in 12 scoops or fewer. If they aren't, the ingredient is weighed on a scale that's fine enough, or else all the cook's other scoops are brought in.

A scoop may be filled to a quarter, a half or three quarters, as in `1 x 1tsp + 1/2 x 1tsp`. That happens if a cook's tools are too coarse for an ingredient. It also happens if a scoop in use is over 80 ml and no larger than the total, and the smaller ones in use can't make it exactly in 20 level scoops or fewer.

**A small step can still be lost or doubled.** A scooped `ADD` may be off by 10% of its share, plus 80 ml or a quarter of the largest scoop in use, whichever is more. So of 4 l, a cook with only a `1l` jug gets `nothing` for 100 ml, and another cue makes up for it. Smaller scoops don't always help: at `metric 1/3cup 15ml`, 78 ml is listed as `1 x 1/3cup`, and goes in all at once. A scale, a guess or a piece can lose a cue of up to one of its steps, and "What's proved" has the limit for an extra.

## Figures in a note

Put a figure in braces, in a `SAY` or any cue's note, and it's scaled for each cook. In a show for four, the host sends:

    SAY shape into {12} rolls
    ADD all of flour | that makes {850g} of dough

With 500g of flour in the recipe, a cook who's making two servings reads:

    CUE 1 SAY | shape into 6 rolls
    CUE 2 ADD flour: 250g on the scale | that makes 425g of dough

A figure is a whole number or an amount with its unit, such as `{12}`, `{1.5l}` or `{1-1/2kg}`, with no spaces. A note may have several, as in `{6}-{8} crêpes`. Anything else, such as `{1/2}`, `{12 rolls}` or a brace with no partner, is passed on as written.

A cook who makes the host's servings gets the figure as it was written. Any other gets it in the host's unit, to the nearest whole number if it has no unit or comes to 10 or more, and otherwise to the nearest hundredth. A tie goes up, and it's never less than that one step. It changes no list or total.

**Keep times and temperatures out of braces.** `{25min}` and `{180C}` are safe, since they only lose their braces. A cue such as `SAY bake {25} minutes at {180}C` gets `ERR bad`. That's any new cue in which a figure with no unit is followed:
- after any spaces and hyphens, by `°`, `º`, `℃` or `℉`, or by one of the words `sec secs second seconds min mins minute minutes h hr hrs hour hours c f deg degree degrees celsius fahrenheit`
- or directly by the word `s`.

A word may be in any case, and has no letter of any alphabet directly after it. **Other wordings are scaled,** such as `gas {4}`, `{25} Minuten` or `{20} to 25 minutes`.

## Changing the recipe

A total, the host's or a cook's, is what was listed, plus every extra, less anything left out. `MORE` gives a cook their extra, and `LEAVE` what they have left over, each with their new total. Any of those may be `nothing`. `FETCH` gives what their list would have said, and that counts as listed.

    CUE 2 MORE flour: 15g on the scale, total 265g on the scale
    CUE 3 LEAVE water: 50g on the scale, total 150g on the scale
    CUE 4 FETCH sugar: 1 x 1cup

The `LIST` lines always give the recipe as it was opened. An `ADD` goes by what was listed, so an extra changes neither "half" nor "the rest".

**`LEAVE` makes up for no earlier rounding.** The cook keeps just what their `ADD`s and extras gave. So on top of the list's own rounding, they may end up 5% off the host's share of their listed amount, or up to half of their largest measure if their tools allow no nearer. A cook who has one egg for the host's two adds it all at "half", and has `nothing` left over.

## What's proved

The proofs are about calls that return, so none says that a reply always comes. They assume that the store and Stet's other libraries work as documented.

**What a cook is told,** for any kitchen, recipe and cues (src/cook.stet). These rules don't cover a note or a `SAY`, where `{1/3cup}` may name a cup that the cook doesn't own, and `gas {4}` is scaled.
- Once the host has used up an ingredient or left out the rest, a cook's `ADD`s and extras for it add up exactly to the latest total that they were given. They never add up to more. An extra raises the total by just its own amount, and a `LEAVE` lowers it by just what's left over.
- Every cup, spoon and scale in a list or a cue is one that the cook owns. A scoop is full, or a quarter, a half or three quarters full, and an amount by eye is never in cups or spoons.
- A `TIME` is the host's. A `HEAT` is the host's, to the nearest degree in the cook's units.
- Every ingredient is on the list or in its `FETCH`, and no listed amount is zero.

**How near a listed amount is** to the recipe, as scaled by the servings and converted by the host's density:
- One that's scooped or weighed is within 20%.
- A guess is within 5%, or within a pinch, 0.01 g or 0.01 oz.
- Pieces are within half a `cut`, or rounded up to no more than one. A cook who makes the host's servings gets exactly the host's count.

**How near a cue is** to the host's, scaled for the cook and reckoned to 1/24,000 ml, g or piece.

The broker chooses each ingredient's *measures* when it's listed: some of the cook's scoops, perhaps partly filled too, or else one step of a scale, a guess or a piece. **These limits count only the chosen measures, and it isn't proved that they're the best that the cook has.** A cue can say `nothing` though another of the cook's tools could measure it, if it's a small step.

Below, a *step* is the smallest of those measures, if each of the others is a whole number of it. **Otherwise, as with `1/3cup 1/4cup`, it's the largest.**
- An `ADD` is within 10% of its own share of the cook's listed amount, plus one step. This rule leaves out pieces.
- After each `ADD`, what the cook has added of their listed amount and what's left of it are each within 5% of the host's share, unless no nearer cue could be measured with a rest that can be too. For an amount of more than two of the largest scoop, that only counts ways which make the bulk of it with that scoop.
- After each `ADD`, the cook is also within half of the largest measure of the host's share, or was already ahead and adds nothing.
- An extra that's weighed, counted or guessed brings the total within half a step of the host's, and a tie goes up. If the total is already higher, the extra is `nothing`.
- A scooped extra is within 10% of the host's extra, plus one step. It leaves the total within 2% of the host's, or within half a step, or no further off than it was.
- However many extras there are, a total is never further from the host's than the greatest of 2%, half a step, and how far off the list or a `LEAVE` left it.

**Figures in a note** (src/figure.stet and src/cue.stet):
- A cook's note is the saved one, with each figure replaced and its braces dropped, and every other byte as it was.
- What's in braces is a figure exactly when a command would read it as a whole number, an amount with a unit, a time or a temperature. Which forms a command reads is only tested.
- A figure such as `{25min}` or `{180C}` stays as the host wrote it, and so does any figure for the host's servings. Any other is written in the host's unit, as exactly the value that the rounding above gives.
- Every new cue is marked as one whose figures are scaled, and a cue without that mark keeps its whole note. That cues saved before there were figures have no mark is only tested.

**What the words mean** (src/meanings.stet, src/measure.stet and src/cooking.stet):
- If a line is accepted, its command, names, amounts, shares, times, temperatures, servings and tools are read as its words say.
- Each time, temperature and part of a portion, such as `2 x 1/4cup`, `1/2 x 250ml` or `0.25kg on the scale`, is written as exactly its value.

**What's saved** (src/state.stet), through every change that the broker can make:
- The recipe as it was opened never changes, nor does a published cue until its show is deleted. A show keeps its host and its name.
- A change to one show leaves the other shows and their cues alone.
- Every cue up to a show's count is there, with the ingredient, extra, time or temperature that the host called.
- A cook who's taken through the saved cues of a show that has ended is told to add exactly their latest total of each ingredient, fetched or not (src/proofs/state.stet).

The last two are proved from an empty store onward, and nothing checks them of data that came from elsewhere. These are proved of today's commands:
- Editing or deleting a show succeeds only for its own host.
- An `ADD` is saved with the host's earlier shares plus this one, and `rest` makes that the whole.
- Until a live show has 2,000 cues, a `MORE` is accepted exactly when the show has its ingredient, the amount is of the same kind, and the listed amount with all its extras is within the limit. `ADD rest` and `LEAVE` are accepted whenever some is left, however many cues there are. Each also has to pass the check for a time or a temperature in braces.
- No new cue is published unless it passes that check. Which notes pass is only tested.
- A cue that's accepted is saved under its number. A numbered cue raises the show's count of cues only if it has the next number.
- A live show can end exactly when every ingredient is used up.

**On a connection:**
- Only a host's connection changes anything, and only under the name that the token check gave.
- A cook's list is worked out before they're taken through any cue, so no cue can change it.
- A cook is sent the saved cues in order, each once, and isn't sent `END` until the show has ended and they've had them all.

## What's checked as it runs

The store also tests the first two rules under "What's saved" on each change, and saves nothing if one is broken. A cook's connection is dropped if it would be sent `END` with anything left over.

## What's only tested

- Splitting a line into words, which lines are accepted, and how a host's note is taken from their line.
- That a scaled figure is a decimal with no trailing zeros, and that figures change no list or total. Drawn figures and notes are compared with plain models.
- The size of each unit, and joining parts, names and notes into whole lines. Tests read those lines back with a reader of their own (src/reading.tests).
- Which of a cook's tools are chosen, that a cook isn't left to guess a listed amount that they could measure, how fine a guess is, that a fine tool is brought in to divide a total into quarters, when scoops are partly filled, that a total takes few scoops and is within 2% where it can be, that cues save scoops, and that the search for scoops always ends with an answer.
- That a cook is only left with scoops that aren't handy if they have no others and no scale would do, that naming another tool never makes a list worse (counting whole percent, beyond 5%), and the limit of 80 ml or a quarter of a scoop on a lost step. Each is tried on drawn kitchens.
- That a scooped extra keeps to its own amount before it saves scoops, that a new total can always be written and names each tool or fill once, that an extra changes no `ADD` but by a cut, and that a `FETCH` gives just what the list would have.
- Which cues cut a piece, and how finely. Drawn counts and shares are compared with a plain model.
- That a connection works on the show that it named, and that a host's replies are right. Drawn runs of two hosts and three shows are compared with plain lists.
- Checking tokens, and that a stranger's replies don't depend on them.
- That lists and cues arrive, and are the same, through races, reconnects and crashes.
- The quotas. On real sockets, the largest show, and that a host gets in when the broker is full of cooks.
