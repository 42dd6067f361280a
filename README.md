# The Marble Works

A factory game for the terminal. Rough lumps of stone arrive, and three customers want marbles of particular sizes. Lay belts, grinding drums and widening rails that send oversized marbles round again until they fit. Fill all twelve orders to win.

```
 THE MARBLE WORKS   $294  +$104/min                 1/12 orders   1:14   PAUSED
 ·   ·   ↓───←───←───←───←───●23─←   ·   ·   ·   ·   ·   A Garden shop   1 of 4
         │                       │                         17–21 mm       $2 ea
\_/→─◆22─→──◑ 2→─●17═══→═●24─→───↑   ·   ·   ·   ·   ·     Filled! Next: key 1
25/m        crse    ▼17 ▼21                              B Toymaker      1 of 4
 ·   ·   ·   ·   ·  B.  A    ·   ·   ·   ·   ·   ·   ·     13–17 mm       $6 ea
                    $24 $80                                ━─────── 4/20   +$80
 ·   ·   ·   ·   ·   ·   ·   ·   ·   ·   ·   ·   ·   ·   C Jeweler       1 of 4
                                                           9–13 mm        $8 ea
 ·   ·   ·   ·   ·   ·   ·   ·   ·   ·   ·   ·   ·   ·     ──────── 0/20  +$100
                                                         Lumps delivered     31
 ·   ·   ·   ·   ·   ·   ·   ·   ·   ·   ·   ·   ·   ·    on belts            3
                                                          in machines         3
 ·   ·   ·   ·   ·   ·   ·   ·   ·   ·   ·   ·   ·   ·    in bins             1
                                                          sold               24
 Last min  19 passed  4 again  20 dropped                 scrapped            0
  5                        ▂ █▂   █                      Rails, 21 mm         →
                           █▄██   █▄▄                    Drops under 21.1 mm
                           ████▅ ▅███ ▅ ▅ ▅  ▅           Worn 0.1  m mend $1
                           █████ ████▇█▇█▇█ ▇█           + - gap  f flip
    ──────  10        15        20────────25──────── mm  Load ━━━───── 43%
 Nothing is jammed. Press ? to learn the works.
wasd belt $2  g drum $60  r rails $15  b bin $25  j junk $5  h hopper $150
arrows move  x remove  tab charts  space pause  t speed  ? help  q quit
```

## Running it

    stet build
    tmp/main             # a new game
    tmp/main --seed 1    # the same lumps and shavings each time

It needs a UTF-8 terminal of at least 80 by 24, and looks best with 256 colors. Games aren't saved.

## Playing
You start with one loop that serves the garden shop. Its first rails drop small marbles into a junk chute, though the toymaker would buy them. So press Down, `b` and `+` to put a bin for B there.

| Keys | What they do |
|-|-|
| arrows | Move the cursor |
| `w` `a` `s` `d` | Lay a belt that way, or turn the piece that's there, and step on |
| `g` `r` `b` `j` `h` | Build a drum, rails, a bin, a junk chute or a hopper |
| `x` | Remove a piece, for a refund |
| `+` `-` | Set a hopper's feed, a drum's grit, the rails' gap or a bin's customer |
| `f` `m` | Flip the side that rails drop to, or mend them |
| `e` | Scrap what's on a square, or in a locked loop |
| `1` `2` `3` | Take a customer's next order. Until you do, they buy the last size at half price |
| `n` | Go to the next trouble, which is marked `!` |
| Tab | Show the charts of all the machines |
| Space, `t` | Pause, or change speed |
| `?`, `q` | Help, or quit |

Coarse drums are quick and overshoot, while fine ones need many laps, which can fill a loop until it locks. Every ten seconds a cart sells what fits from each bin, and scraps the rest.

The chart shows the sizes that met the piece under the cursor in the last minute, above the sizes that customers want. Orange marbles have come round again, so a lot of orange is a busy loop. Red ones slipped through worn rails or were scrapped, and gold ones were sold. Each bin shows what it earned in that minute.

## What's proved
- A marble that leaves a section of rails drops if the opening is wider than it, and otherwise rolls straight on. It can't skip a square.
- No operation on a marble makes it larger, and moving one doesn't change it.
- The number of lumps delivered always equals those on the floor, plus those sold, plus those scrapped.
- Nothing holds more than it has room for, and a marble whose next square is full stays where it is.
- The cart counts as sold just the marbles that fit the order, and empties the bin. It never pays more than their price and the bonus, which comes only with the load that fills the order.
- Building, removing, adjusting and mending never change your cash plus the resale value of your pieces. A change that you can't afford is refused.

## What's only tested
- The tick: when marbles move, who has the right of way, and how much drums shave. An independent audit follows each marble by its number, on random floors and under random commands.
- That runs of rails widen, how fast they wear, resale values, and the pay for misfits and surplus.
- The charts, the warnings, the screen and the keys. One test wins a whole game by its keys.

Overflow and indexes that the compiler couldn't prove safe are checked as the game runs.
