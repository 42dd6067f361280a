# The Marble Works

A factory game for the terminal. Rough lumps of stone arrive, and three customers want marbles of particular sizes. Lay belts, grinding drums and widening rails that send oversized marbles round again until they fit. Fill all twelve orders to win.

```
 THE MARBLE WORKS   $294  +$104/min                 1/12 orders   1:14   PAUSED
 ·   ·   ↓───←───←───←───←───●23─←   ·   ·   ·   ·   ·   A Garden shop   1 of 4
         │                       │                         17–21 mm       $2 ea
\_/→─◆22─→──◑ 2→─●17═══→═●24─→───↑   ·   ·   ·   ·   ·     Filled! Next: key 1
25/m        crse    ▼17 ▼21                              B Toymaker      1 of 4
 ·   ·   ·   ·   ·  B.  A    ·   ·   ·   ·   ·   ·   ·     13–17 mm       $6 ea
                    $24 $80                                ━─────── 4/20   +$80
 ·   ·   ·   ·   ·   ·   ·   ·   ·   ·   ·   ·   ·   ·   C Jeweler       1 of 4
                                                           9–13 mm        $8 ea
 ·   ·   ·   ·   ·   ·   ·   ·   ·   ·   ·   ·   ·   ·     ──────── 0/20  +$100
                                                         Lumps delivered     31
 ·   ·   ·   ·   ·   ·   ·   ·   ·   ·   ·   ·   ·   ·    on belts            3
                                                          in machines         3
 ·   ·   ·   ·   ·   ·   ·   ·   ·   ·   ·   ·   ·   ·    in bins             1
                                                          sold               24
 Last min  19 passed  4 again  20 dropped                 scrapped            0
  5                        ▂ █▂   █                      Rails, 21 mm         →
                           █▄██   █▄▄                    Drops under 21.1 mm
                           ████▅ ▅███ ▅ ▅ ▅  ▅           Worn 0.1  m mend $1
                           █████ ████▇█▇█▇█ ▇█           + - gap  f flip
    ──────  10        15        20────────25──────── mm  Load ━━━───── 43%
 Nothing is jammed. Press ? to learn the works.
wasd belt $2  g drum $60  r rails $15  b bin $25  j junk $5  h hopper $150
arrows move  x remove  u undo  tab charts  space pause  t speed  ? help  q quit
```

## Running it

    stet build
    tmp/main                          # start the game called main, or carry on with it
    tmp/main --game try-2             # the same for another game
    tmp/main --game try-3 --seed 1    # a new game whose lumps and shavings the seed decides
    tmp/main --list                   # a line for each saved game
    tmp/main --delete try-2

To play, it needs a UTF-8 terminal of at least 80 by 24, and looks best with 256 colors.

## Saved games
A game is saved within ten seconds of any change, when the question before quitting opens, and on Ctrl-C, SIGTERM, SIGHUP or a closed terminal. A signal saves it at once even if the terminal has stopped reading, though the program then takes up to twelve seconds to end. It reopens paused, just as you left it, with the same lumps and shavings still to come. Space carries on.

A name is 1 to 20 lowercase letters, digits or hyphens, and doesn't begin with a hyphen. An unused one starts a new game, and `--seed` is only for that. `--list` and `--delete` need no terminal, and take no other option.

If a save fails, the last good one stays and play goes on. "Not saved" is in the top line until a later try succeeds, and `q` says why.

Games are in `$XDG_STATE_HOME/marble-works`, or `~/.local/state/marble-works` if that variable is unset or empty. Each is a file, `NAME.save`. The empty `NAME.lock` beside it is how a second terminal is kept out. It's left there, even by `--delete`, and never keeps a game shut once its program has ended. A save that's a link to another folder isn't opened, and is listed as `unreadable`, so to keep your games elsewhere, link the whole folder instead.

If the folder or the lock is deleted while you play, the next try to save makes it again. A second terminal can get in before that, which is for five seconds or for as long as the first is suspended. While the second has the game open, the first leaves the save alone and shows "Not saved". If the second saves any difference, even in the cursor, that lasts for as long as its save is there. These limits remain:
- The two plays can't be merged. To keep the first terminal's, remove or rename `NAME.save` once the second has quit.
- If the lock goes while two terminals have the game open, or while one is in the middle of a save, either may be the one that's left with "Not saved".
- Saves are told apart by what they hold. So if the first terminal's last write failed, and the second saves just the game from before that write, the first takes it for its own.
- If the folder is a link, and what it leads to is deleted, you have to make that again yourself. Saving then carries on.

| Status | Why |
|-|-|
| 1 | The game is open in another terminal, there's none to delete, the folder or the terminal can't be used, or you quit with `y` and it couldn't be saved |
| 1 | The save is cut short, corrupted, from a later format or breaks the game's rules. It's left as it is, and listed as `unreadable`, until you delete it |
| 2 | A bad name, options that don't go together, or `--seed` for a game that's already saved |

## Playing
You start with one loop that serves the garden shop. Its first rails drop small marbles into a junk chute, though the toymaker would buy them. So press Down, `b` and `+` to put a bin for B there.

| Keys | What they do |
|-|-|
| arrows | Move the cursor |
| `w` `a` `s` `d` | Lay a belt that way, or turn the piece that's there, and step on |
| `g` `r` `b` `j` `h` | Build a drum, rails, a bin, a junk chute or a hopper |
| `x` | Remove a piece, for a refund |
| `+` `-` | Set a hopper's feed, a drum's grit, the rails' gap or a bin's customer |
| `f` `m` | Flip the side that rails drop to, or mend them |
| `u` | Undo your last change to the floor, as far back as ten |
| `e` | Scrap what's on a square, or in a locked loop |
| `1` `2` `3` | Take a customer's next order. Until you do, they buy the last size at half price |
| `n` | Go to the next trouble, which is marked `!` |
| Tab | Show the charts of all the machines. The cursor stays where it was, unless you move to another machine there, or change or empty one |
| Space, `t` | Pause, or change speed |
| `?`, `q` | Help, or quit. Quitting asks first, and only `y` says yes |

A change is a key that builds, lays, turns, removes, sets, flips or mends a piece. `u` puts the pieces back, settles the money and takes the cursor there, even in a reopened game. It doesn't wind back the clock, the orders or the wear on rails, and scrapped marbles stay scrapped. Worn rails fetch less, so an undo can cost more than you have. Then it's refused, with what it costs, and kept for later. Only selling marbles will pay for it: selling a piece is a change too, so `u` would buy that back first.

Coarse drums are quick and overshoot, while fine ones need many laps, which can fill a loop until it locks. Every ten seconds a cart sells what fits from each bin, and scraps the rest.

The chart shows the sizes that left the piece under the cursor in the last minute, above the sizes that customers want. Orange marbles have come round again, so a lot of orange is a busy loop. Red ones slipped through worn rails or were scrapped, and gold ones were sold. Each bin shows what it earned in that minute, bonuses aside.

## What's proved
These hold for any floor, in a new game or a reopened one. Most are proved of one step of the works, such as a tick, a sale, a change or an undo. That the clock and your keys set off the right step, and do nothing more, is only tested.

**Marbles**
- No tick, frame or command makes any marble larger, or brings back one that has left. No marble is in two places.
- The number of lumps delivered always equals those on the floor, plus those sold, plus those scrapped. The five counts that are worked out for the screen add up to it.
- Nothing holds more than it has room for. Replacing a piece loses only the marbles that the new one has no room for.

**Each tick** (a fifth of a second, whose rules are in src/rules.stet)
- A marble on rails either waits or moves one square: down if the opening is wider than it, and otherwise straight on.
- A marble whose next square is full, or won't take it, stays where it is, and so do those behind it. That holds on the cart's tick too.
- A marble moves just when it has stayed its time, its next square has room, and it has the right of way that NOTES.md describes. Worn rails keep it longer, and each marble wears them.
- The way that a bin or a junk chute faces never changes which marble is chosen to enter it.
- Only a drum changes a marble, by an amount in its grit's range. A marble leaves the floor only with the cart, down a junk chute, or by crumbling in a drum that could have left it under 6 mm.
- An empty hopper gets a lump whenever one is due, and lumps appear nowhere else.

**Money**
- The cart counts as sold just the marbles that fit the order of the bin that they're in. Each bin's load pays exactly their price, or half of it once the order is filled, less the charge for misfits. The bonus comes only with the load that fills the order. That the cart's whole round adds just those sums to your cash is only tested.
- Taking a customer's next order sells their own bins against the old one, and adds exactly the sum of those loads' pay to your cash. It touches no other square, and no other customer's order. When a next order is on offer is only tested.
- Your cash plus the resale value of your pieces only rises when marbles are sold. Building, removing, adjusting and mending leave it just as it was, and a change that you can't afford is refused.

**Undo**
- Straight after any command that changes a piece, an undo leaves every piece and your cash exactly as they were before it, and puts the cursor on the square that was selected.
- Each change to a piece joins the list of your last ten, and other commands, apart from `u`, leave that list alone. That the list lasts while the works runs, and that each `u` takes just one change off it, is only tested.
- However late it comes, an undo never raises your cash plus the resale value of your pieces. Only undoing a mend can lower that total, and it never pays back more than the mend cost.
- Putting the pieces back takes no wear off rails that stay, loses only the marbles that a piece has no room for, and leaves the clock and the orders alone. If it's refused, the works stays as it was.

**The charts**
- Going to the charts or back changes nothing that's saved, such as the cursor. Nor does a key there move the cursor, unless it's Up, Down, `n` or `u`, or it alters the floor. Where those put it is only tested.
- The load that's worked out for a piece is never over 100%. That it's the right figure is only tested.

**Saved games**
- A floor is read back from its bytes just as it was written, with every piece, marble and count. One whose counts don't add up, or that has a square overfull or a marble in two places, is never read.
- Reopening keeps all that was read from the save, and leaves the game paused on the floor with no dialog. That your cash, orders and everything else beyond the floor are read back correctly is only tested.
- Changing any one byte of a save makes it fail its checksum.
- Play starts only if no save was found or the one that's there has loaded, and nothing is saved before that. Playing never deletes a game, and `--list` changes no file.

The proofs take the tables of prices and orders, and what a piece resells for, from the code that they check. They say nothing about a call that panics.

## What's only tested
- That the cash from a tick is the sum of its loads' pay, that an order keeps its progress from tick to tick, and that the drums' shaves are uneven. An independent audit works out each marble's place and the cash after a tick or a next order, on random floors and under random commands, and so checks the proved rules a second way.
- That each command makes the change that was asked for, that runs of rails widen, which squares `e` empties, and resale values.
- Just what an undo puts back and pays once the works has run on or other changes have been undone, and when it's too dear. The audit keeps its own history, and works that out under random commands.
- That remembering changes makes no difference to a game with no `u`, and that a save from before there was a `u` still opens.
- That the screen shows the counts, the cash and the orders that were worked out.
- The charts, the warnings and what their marks cover, the keys and the question before quitting, the clock and winning. One test wins a whole game by its keys.
- That the rest of a save is read back as it was written, so that the game goes on just as one that was never left. A test reopens it after every one of a run of random commands.
- When the game is saved, that a kill, a power cut or a full disk leaves a whole save, that a save that's cut short is refused, the lock, and the options. These run the whole program on a simulated machine, whose terminal can stop reading at any moment. A script kills the built one, closes its terminal, and signals it on one that has stalled.
- That a deleted folder or lock is made again, and that no terminal writes over another's play. A test draws runs of three terminals, deletions and failed syncs, and another stops a terminal partway through a save.
- That play always keeps the further rules that a save is held to, in src/soundness.stet.

## What's checked as the game runs
Overflow, indexes and ranges that the compiler couldn't prove safe, such as that cash is never negative.

Every save is checked against src/soundness.stet as it's opened. It's also read back and checked before it's written, so one that couldn't be reopened counts as a failed save.
