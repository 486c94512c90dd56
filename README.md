# Cook Along Cue Broker

A TCP server for live cook-alongs. The host says to add half the flour, and every cook is told what that means for their own servings, in the cups, spoons and scales that they own. Later cues make up for earlier rounding.

## Run it

    stet build
    HOST_TOKENS=ann:replace-with-a-random-token tmp/main --listen 127.0.0.1:7070

`HOST_TOKENS` lists who may host, as `name:token` pairs with commas between. Shows are saved in `data`, or in the folder given by `--data`. Anyone who can connect may cook. There's no TLS, so a remote host should use a tunnel.

Any line client will do, such as `nc 127.0.0.1 7070`. The host sends these, and gets an `OK` for each:

```host
HOST replace-with-a-random-token
NEW pancakes 4
INGREDIENT flour 250g 1cup=125g
INGREDIENT eggs 2
OPEN
ADD 1/2 of flour | sift it in
ADD 2 eggs
ADD rest of flour
HEAT 190C
TIME 90s | each side
END
```

A cook who's making six servings with cups sends the first line here, and gets the others:

```cook
JOIN pancakes 6 us 1cup 1/4cup 1tbsp
OK
LIST flour: 3 x 1cup
LIST eggs: 3
CUE 1 ADD flour: 1 x 1cup + 2 x 1/4cup | sift it in
CUE 2 ADD eggs: 3
CUE 3 ADD flour: 1 x 1cup + 2 x 1/4cup
CUE 4 HEAT 374F
CUE 5 TIME 90s | each side
END
```

And one who's making a single serving with a scale:

```cook
JOIN pancakes 1 metric scale=1g
OK
LIST flour: 63g on the scale
LIST eggs: 1
CUE 1 ADD flour: 32g on the scale | sift it in
CUE 2 ADD eggs: 1
CUE 3 ADD flour: 31g on the scale
CUE 4 HEAT 190C
CUE 5 TIME 90s | each side
END
```

## The protocol

Lines are UTF-8, of up to 1,024 bytes. A name is up to 40 of `a-z`, `0-9` and `-`. An amount is a number (`2`, `0.5`, `1/3`, `1-1/2`) joined to a unit (`ml l pinch tsp tbsp floz cup g kg oz lb`), or a number alone for pieces. A refused line gets `ERR code reason`, and src/refusal.stet lists the codes. `BYE reason` means that the broker is closing the connection.

| A host sends | To |
|-|-|
| `HOST token` | Sign in, as the first line |
| `NEW show servings` | Start a recipe |
| `RESUME show` | Go back to a show. The reply has its stage and its count of cues, as in `OK live 3` |
| `INGREDIENT name amount [detail]` | Add an ingredient. With `1cup=125g` it can be scooped or weighed, and with `cut=1/4` a piece can be quartered |
| `OPEN` | Fix the recipe, and send the lists |
| `ADD 1/2 of flour`, `ADD 100g flour`, `ADD all of flour`, `ADD rest of flour` | Cue an ingredient. An amount is what the host adds to their own bowl |
| `TIME 25min`, `HEAT 180C`, `SAY words` | Cue a time (`s`, `min`, `h`), whole degrees (`C`, `F`) or a remark |
| `END` | Finish, once every ingredient is used up |
| `DELETE show` | Remove a show at once, and disconnect its cooks |

`ADD`, `TIME` and `HEAT` may end with ` | note`. A cue's reply has its number. A client should number its own cues, as in `CUE 3 ADD 1/3 of flour`, since it can then safely send one again after a lost reply.

A cook sends one line, `JOIN show servings metric|us tool…`, and then listens. A tool is a cup, spoon or jug by its size, such as `1/3cup` or `250ml`, or a scale by its smallest step, such as `scale=1g` or `scale=1/8oz`. They get `OK`, their `LIST` once the show is open, and every `CUE` so far. If the show is still on, `LIVE` comes next, and then the new cues. `END` comes last.

After a lost connection, send the same `JOIN`, and skip the cue numbers that you've already had.

## What's proved

These are proved of the lists and instructions that src/cook.stet works out, for any kitchen, recipe and cues:
- Once the host has used all of an ingredient, a cook's cues for it add up exactly to the total on their list. They never add up to more, and no total is zero.
- Every cup, spoon and scale in a list or a cue is one that the cook owns.
- A time is the host's. A temperature is the host's, to the nearest degree of the cook's scale.

These are proved of the functions that change a show, assuming that the store works as documented:
- Editing or deleting a show succeeds only for its own host.
- A numbered cue raises the show's count of cues only if it has the next number.
- A live show can end exactly when every ingredient is recorded as used up.

Three rules are checked as the broker runs: an open show's recipe never changes, a published cue never changes, and no cook is sent `END` with anything left over.

The rest is only tested. That includes reading and writing the lines, checking tokens, that an amount by eye names no tool, adding up the host's shares, how near a total is to the scaled recipe, how closely cues keep to the host's pace, that the search for scoops always finds an answer, and that cues arrive once and in order through races, reconnects and crashes.
