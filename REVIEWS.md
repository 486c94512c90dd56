# Reviews

## 2027-01-08, of 7cd6b3f

One bug was found. Every show below is for 4 servings, and is opened after its ingredients.

### Bug: a cue says `nothing` though the cook owns a spoon or a scale that measures it exactly

The host sends `INGREDIENT milk 4cup`, then `ADD 6tbsp milk | for the yeast` and `ADD rest of milk`. A cook joins with `4 us 1cup 15ml 5ml`.

**The right answer** is about `6 x 15ml`, and then `3 x 1cup + 10 x 15ml`. Rule 4 in NOTES.md says that what I've added is within 5% of the host's share, "or as near as my tools allow", and these tools make both amounts exactly.

**The broker sends** no milk for the yeast:

    LIST milk: 4 x 1cup
    CUE 1 ADD milk: nothing | for the yeast
    CUE 2 ADD milk: 4 x 1cup

A cook who calls the same spoons `1tbsp 1tsp` gets the exact amounts. These go wrong too:

| Ingredient and cues | Cook | Right | Sent |
|-|-|-|-|
| `milk 1cup`, `ADD 1tbsp milk` | `4 us 1cup 1/2cup 1/3cup 1/4cup 15ml 5ml` | `1 x 15ml` | `nothing` |
| `milk 1l 1l=1kg`, `ADD 100ml milk` | `4 metric 250ml scale=1g` | `100g on the scale` | `nothing` |
| `flour 500g 1cup=125g`, `ADD 450g flour`, `ADD rest of flour` | `4 us 1cup scale=1/8oz` | a rest of `1-3/4oz on the scale` | a rest of `nothing` |

The last two cooks get the right answer if they don't mention their cup.

NOTES.md's line on when preferred tools give way allows these answers, and so do the claims, but rule 4 doesn't. If the owner does want them, it's rule 4 that has to change.

### For the owner to decide

README.md or NOTES.md allows each of these, but a cook could be hurt by it.

1. **A time or a temperature can be scaled.** At 2 servings, `SAY bake {25} minutes at {180}C` reads `bake 13 minutes at 90C`, and the host gets `OK`. This is the open question in NOTES.md.
2. **What's nearly a figure isn't scaled, and the host isn't told.** At 2 servings, `{1.5} lemons`, `{2cups}`, `{1L}`, `{1,000g}` and `{6-8}` stay as they are, beside a `{12}` that became `6`.
3. **A figure can name a tool that the cook doesn't own.** At `2 us scale=1g`, `SAY keep {1/3cup} back` reads `keep 0.17cup back`. SPEC.md says that only the cook's own tools are named, and the ticket says that the unit stays the host's.
4. **An extra keeps the list's tools, however badly they fit.** After the flour cues in the table, `MORE 60g flour` is `nothing` and then `MORE 5g flour` is `1 x 1cup`, though the cook has a scale. With `INGREDIENT sugar 1tsp`, `MORE 1cup sugar` gives `4 us 1cup` `768pinch by eye`.
5. **`LEAVE` can drop an ingredient altogether.** With `INGREDIENT water 1l`, `ADD 100ml water` and `LEAVE water`, a cook at `4 metric 250ml` adds no water at all.
6. **A step can be all or nothing.** At `4 metric 100ml 1tbsp`, half of 25 ml is all of it. With `INGREDIENT lemon 1`, `ADD 1/8 lemon` is `nothing`, even at the host's servings.
7. **Strangers can take every cook's place.** With a limit of 256 open files, 140 idle joins turned the next cook away. The host still got in.

### What was tried, with no fault

All of it was on the built broker, over sockets.

- **Sums and tools.** About 200,000 random joins and 6 million cues, with everyday and extreme amounts, densities and tools, were read back with exact fractions. Every total added up, every tool outside a note was owned, and every figure was scaled as the ticket says.
- **Odd text.** Nested, touching and unpaired braces, rounding around 10, emoji, Persian, no-break spaces, direction marks, CRLF, lines of 1,024 and 1,025 bytes, a line cut short, and a cook's lines sent back as a host's.
- **Callers.** Another host's show, a host after 40 wrong tokens, four connections racing the same 300 numbered cues, and a show deleted and its name used again while cooks caught up.
- **Saved data.** Eight kills while cueing lost no cue that had its `OK`. A second broker on the same folder and a journal cut short were refused, and a folder reached through a link opened. A show saved before there were figures read the same, and scaled its next cue.
- **Size.** A cue reached 10,000 cooks in 0.2 s, after 70 s of silence. A host's 100 largest shows read the same after a restart. The slowest replay was 10 s, for 2,000 extras and 24 uneven jugs.

## 2027-01-08, a second review, of 73505fa

Two more bugs were found. The code is as it was for the review above, so that bug stands too. Every show below is for 4 servings, and is opened after its ingredients.

### Bug: a cue is 150 teaspoons for a cook who owns cups or a scale

The host sends `INGREDIENT stock 3l` and `ADD 1/4 of stock`. A cook joins with `4 metric 1l 1cup 1/4cup 1tsp`.

**The right answer** is about `3 x 1cup + 6 x 1tsp`, which the same cook gets by saying `us`. SPEC.md asks for "a practical combination of measures for that kitchen". NOTES.md says that preferred tools give way if they'd take over 12 scoops, though it doesn't say whether that's for the total or a cue.

**The broker sends:**

    LIST stock: 3 x 1l
    CUE 1 ADD stock: 150 x 1tsp

The amount is exact, but nobody could count it out and keep up with a live show. These go wrong too:

| Ingredient and cue | Cook | Right | Sent |
|-|-|-|-|
| `stock 2l`, `ADD 1/2 of stock` | `6 metric 1l 1cup 1/2cup 1/4cup 1tbsp 1tsp` | `1 x 1l + 2 x 1cup + 1 x 1tbsp + 1 x 1tsp` | `1 x 1l + 33 x 1tbsp + 1 x 1tsp` |
| `stock 3l 1l=1kg`, `ADD 1/4 of stock` | `4 metric 1l 1tsp scale=1g` | `750g on the scale` | `150 x 1tsp` |
| `flour 375g 1cup=125g`, `ADD 1/4 of flour` | `4 us 1cup 1tsp scale=1g` | `94g on the scale` | `36 x 1tsp` |

### Bug: naming a second scale can put a listed amount 20% off, or make it a guess

The host sends `INGREDIENT yeast 7g`. A cook joins with `4 us scale=1/4oz scale=0.1oz`.

**The right answer** is `1/4oz on the scale`, which is 7.09 g. NOTES.md says that tools give way to the cook's others if they'd miss by over 5%, that otherwise the nearest total wins, and that an amount is judged by eye if every way misses by over 20%.

**The broker sends** `LIST yeast: 0.2oz on the scale`, which is 5.67 g, or 19% short. These go wrong too:

| Ingredient | Cook | Right | Sent |
|-|-|-|-|
| `yeast 5g` | `4 metric scale=5g scale=2g` | `5g on the scale` | `6g on the scale` |
| `yeast 5g` | `4 us scale=5g scale=1/8oz` | `5g on the scale` | `0.18oz by eye` |
| `yeast 3g` | `4 metric scale=2g scale=0.1oz` | `0.1oz on the scale` | `3g by eye` |

Each of these cooks gets the right answer if they don't mention their finer scale.

### For the owner to decide

1. **Strangers can hold up live cues, in every show.** 5,000 idle cooks joined one show with `200 metric` and the 24 jugs from `16000ml` down to `15977ml`. One `ADD` then took 5 s to reach a real cook, and after one `MORE`, a `TIME 30s` in another host's show came 11 s late. With ordinary tools, each took under 0.2 s. README.md only warns that strangers can take places and delay lists.
2. **Uneven scoops can lose or double a large step,** even when the cook's spoons are among the chosen tools. With `milk 450ml` in four quarters, `4 metric 250ml 1tbsp` gets `7 x 1tbsp`, `6 x 1tbsp`, `1 x 250ml` and `nothing`, though 30 tablespoons would divide well. With `milk 4cup`, `ADD 100ml milk` is `nothing` at `4 metric 237ml 15ml 5ml`. Rule 8 leaves such scoops out, and README.md says that their step is the largest.
3. **A guess can be `nothing`, though no tool limits it.** With `sugar 100g`, a cook at `4 metric` gets `nothing` for `ADD 2g sugar | for the yeast`, and again for `MORE 2g sugar`.

### What was tried, with no other fault

All of it was on the built broker, over sockets.

- **Everyday kitchens.** About 35 kitchens were searched for their longest cues and largest lost steps. In 1,500 random kitchens, 147,000 listed amounts were compared with what the cook gets without each one of their tools. Only scales ever made one a guess, or more than 5% off where it had been clearly nearer.
- **Upgrades.** Data from builds with each of the two earlier saved layouts read the same, and took repeated cues, `MORE`, `FETCH`, `LEAVE` and `END`. The old builds opened it again until there were new cues, and then refused it.
- **A failing disk.** When the journal couldn't grow, the host was told, cooks heard no unsaved cue, and the show went on once there was room. With one bit flipped, 40 copies of the data were each refused or read the same.
- **Data removed or replaced while in use.** The host's next cue got `BYE that may not have been saved`. But when the folder was renamed and a copy put in its place, one more cue got its `OK` first, and wasn't in the new folder.
- **Long use.** A show of 2,100 long cues was made and deleted 60 times, while cooks replayed it. Memory stayed near 20 MB, the folder didn't keep growing, and a cook who waited through it all got their next cue.
- **Odd clients.** A stray byte after `JOIN`, a cook who read nothing for half a minute, a host who sent a whole show and closed their sending side, and a shutdown while 100 cooks had stopped reading.
