# The Marble Works

The Marble Works is a factory game for the terminal. Rough lumps of stone arrive, and three customers want marbles of particular sizes. You lay belts, grinding drums and widening rails that send oversized marbles round again until they fit. Each customer has four orders, and you win by filling all twelve.

The game needs a UTF-8 terminal of at least 80 by 24, and looks best with 256 colors.

## Your first minute
Build the program, and start a game called `first`. The seed gives you the same lumps as in this example.

    stet build
    tmp/main --game first --seed 1

1. Press Space at once, to pause. You have $150 and one loop, which serves the garden shop. The cursor is on its first rails, which drop small marbles into a junk chute, though the toymaker would buy them.
2. Press Down, `b` and `+`. That puts a bin in place of the junk chute, and gives it to the toymaker. The details at the right say "Bin for B", and you have $130.
3. Press Space to run the works, and press it again when the clock says 1:14.
4. Press Up and Right, to look at the second rails.

You then see this, though the marbles and their counts will have moved on a little if you paused late in that second.

```
 THE MARBLE WORKS   $294  +$104/min                 1/12 orders   1:14   PAUSED
 ·   ·   ↓───←───←───←───←───←───←   ·   ·   ·   ·   ·   A Garden shop   1 of 4
         │                       │                         17–21 mm       $2 ea
\_/→─→───●23◑ 2→─●24═══→═══→─→───●23 ·   ·   ·   ·   ·     Filled! Next: key 1
25/m        crse    ▼17 ▼21                              B Toymaker      1 of 4
 ·   ·   ·   ·   ·  B.  A    ·   ·   ·   ·   ·   ·   ·     13–17 mm       $6 ea
                    $24 $80                                ━─────── 4/20   +$80
 ·   ·   ·   ·   ·   ·   ·   ·   ·   ·   ·   ·   ·   ·   C Jeweler       1 of 4
                                                           9–13 mm        $8 ea
 ·   ·   ·   ·   ·   ·   ·   ·   ·   ·   ·   ·   ·   ·     ──────── 0/20  +$100
                                                         Lumps delivered     30
 ·   ·   ·   ·   ·   ·   ·   ·   ·   ·   ·   ·   ·   ·    on belts            3
                                                          in machines         2
 ·   ·   ·   ·   ·   ·   ·   ·   ·   ·   ·   ·   ·   ·    in bins             1
                                                          sold               24
 Last min  19 passed  4 again  20 dropped                 scrapped            0
  5                        ▂ █▂   █                      Rails, 21 mm         →
                           █▄██   █▄▄                    Drops under 21.1 mm
                           ████▅ ▅███ ▅ ▅ ▅  ▅           Worn 0.1  m mend $1
                           █████ ████▇█▇█▇█ ▇█           + - gap  f flip
    ──────  10        15        20────────25──────── mm  Load ━━━───── 43%
 Nothing is jammed. Press ? to learn the works.
wasd belt $2  g drum $60  r rails $15  b bin $25  j junk $5  h hopper $150
arrows move  x remove  u undo  tab charts  space pause  t speed  ? help  q quit
```

The hopper at the left feeds lumps to a coarse drum. The marbles, which show their size in millimeters, then cross rails that are set at 17 and 21 mm, and drop into the bins for B and A. Any that are too large for both ride the top belt back to the drum. The garden shop's first order is filled, so `1` takes its next.

Press `q` and then `y` to quit. The game is saved, and `tmp/main --game first` carries on with it.

## How to play
A drum shaves an uneven amount off each marble. Rails drop a marble toward their triangle if their gap is wider than it, and otherwise let it roll on. Every ten seconds a cart sells what fits from each bin, and scraps the rest. Coarse drums are quick and overshoot, while fine ones need many laps, which can fill a loop until it locks.

| Keys | What they do |
|-|-|
| arrows | Move the cursor. |
| `w` `a` `s` `d` | Lay a belt that way, or turn the piece that's there, and step on. |
| `g` `r` `b` `j` `h` | Build a drum, rails, a bin, a junk chute or a hopper. |
| `x` | Remove a piece, for a refund. |
| `+` `-` | Set a hopper's feed, a drum's grit, the rails' gap or a bin's customer. `=` does what `+` does. |
| `f` `m` | Flip the side that rails drop to, or mend them. |
| `u` | Undo your last change to the floor, as far back as ten. |
| `e` | Scrap what's on a square, or in a locked loop. |
| `1` `2` `3` | Take a customer's next order, which first sells their bins against the old one. Until you do, they buy the last size at half price. |
| `n` | Go to the next trouble, which is marked `!`. |
| Tab | Show the charts of all the machines, or go back to the floor. |
| Space, `t` | Pause, or change speed. |
| `?`, `q` | Show the help, or quit. Quitting asks first, and only `y` says yes. |

### Reading the charts
The chart under the floor shows the sizes that left the piece under the cursor in the last minute, above the sizes that customers want. Orange marbles have come round again, so a lot of orange is a busy loop. Red ones slipped through worn rails or were scrapped, and gold ones were sold. Each bin shows what it earned in that minute, bonuses aside.

Tab charts every machine at once, and you can adjust them from there. The cursor stays where it was, unless you move to another machine there, or change or empty one.

### Undoing a change
A change is a key that builds, lays, turns, removes, sets, flips or mends a piece. `u` puts the pieces back, settles the money and takes the cursor there, even in a reopened game. It doesn't wind back the clock, the orders or the wear on rails, and scrapped marbles stay scrapped.

Worn rails fetch less, so an undo can cost more than you have. Then it's refused, with what it costs, and kept for later. Only selling marbles will pay for it. Selling a piece is a change too, so `u` would buy that back first.

## Saved games

    tmp/main                          # start the game called main, or carry on with it
    tmp/main --game try-2             # the same for another game
    tmp/main --game try-3 --seed 1    # a new game whose lumps and shavings the seed decides
    tmp/main --list                   # a line for each saved game
    tmp/main --delete try-2

A name is 1 to 20 lowercase letters, digits or hyphens, and doesn't begin with a hyphen. An unused one starts a new game, and `--seed` is only for that. `--list` and `--delete` need no terminal, and take no other option.

A game is saved within ten seconds of any change, when the question before quitting opens, and on Ctrl-C, SIGTERM, SIGHUP or a closed terminal. It reopens paused, just as you left it, with the same lumps and shavings still to come. Press Space to carry on.

If a save fails, the last good one stays and play goes on. "Not saved" is in the top line until a later try succeeds, and `q` says why.

Games are in `$XDG_STATE_HOME/marble-works`, or `~/.local/state/marble-works` if that variable is unset or empty. Each is a file, `NAME.save`. The empty `NAME.lock` beside it keeps a second terminal out. It's left there, even by `--delete`, and never keeps a game shut once its program has ended.

| Exit status | Why |
|-|-|
| 1 | The game is open in another terminal, there's none to delete, the folder or the terminal can't be used, or you quit with `y` and it couldn't be saved. |
| 1 | The save is cut short, is corrupted, is from a later format or breaks the game's rules. It's left as it is, and listed as `unreadable`, until you delete it. |
| 2 | A name is bad, the options don't go together, or `--seed` was given for a game that's already saved. |

## What's proved, and what's only tested
What's proved holds for any floor, in a new game or a reopened one. What's only tested has been tried on examples or on random play.

Most proofs are about one step of the works, such as a tick (a fifth of a second), a sale, a change or an undo. That the clock and your keys set off the right step, and do nothing more, is only tested. The proofs take the tables of prices and orders, and what a piece resells for, from the code that they check. They say nothing about a call that panics.

### Marbles
These are proved.
- No marble ever grows, is in two places, or comes back once it has left.
- The number of lumps delivered always equals those on the floor, plus those sold, plus those scrapped. The five counts that are worked out for the screen add up to it.
- Nothing holds more than it has room for. Replacing a piece loses only the marbles that the new one has no room for.

So are these, of every tick. Its full rules are in src/rules.stet.
- A marble moves just when it has stayed its time, its next square has room, and it has the right of way that NOTES.md describes.
- A marble whose next square is full, or won't take it, stays where it is, and so do those behind it. That holds on the cart's tick too.
- A marble on rails either waits or moves one square. It goes down if the opening is wider than it, and otherwise straight on.
- Each marble wears the rails that it crosses, and worn rails keep a marble longer.
- The way that a bin or a junk chute faces never changes which marble is chosen to enter it.
- Only a drum changes a marble, by an amount in its grit's range.
- A marble leaves the floor only with the cart, down a junk chute, or by crumbling in a drum that could have left it under 6 mm.
- An empty hopper gets a lump whenever one is due, and lumps appear nowhere else.

It's only tested that the drums' shaves are uneven, that runs of rails widen, and that `e` empties the right squares.

### Money
These are proved.
- The cart counts as sold just the marbles that fit the order of the bin that they're in.
- Each bin's load pays exactly their price, or half of it once the order is filled, less the charge for misfits. The bonus comes only with the load that fills the order.
- Taking a customer's next order sells their own bins against the old one, and adds exactly the sum of those loads' pay to your cash. It touches no other square, and no other customer's order.
- Your cash plus the resale value of your pieces only rises when marbles are sold. Building, removing, adjusting and mending leave it just as it was.
- A change that you can't afford is refused.

These are only tested.
- The cart's whole round adds just the sum of its loads' pay to your cash.
- An order keeps its progress from tick to tick, and a next order is on offer when it should be.
- Each piece resells for the right amount.

### Undo
These are proved.
- Straight after a change, an undo leaves every piece and your cash exactly as they were before it, and puts the cursor on the square that was selected.
- Each change joins the list of your last ten. No other command but `u` touches that list.
- However late it comes, an undo never raises your cash plus the resale value of your pieces. Only undoing a mend can lower that total, and it never pays back more than the mend cost.
- Putting the pieces back takes no wear off rails that stay, loses only the marbles that a piece has no room for, and leaves the clock and the orders alone. If it's refused, the works stays as it was.

These are only tested.
- The list lasts while the works runs, and each `u` takes just one change off it.
- Once the works has run on, or other changes have been undone, an undo puts back the right pieces, pays the right amount, and is refused just when it's too dear.
- Remembering changes makes no difference to a game with no `u`.

### The screen and the keys
These are proved.
- Going to the charts or back changes nothing that's saved, such as the cursor.
- A key in the charts doesn't move the cursor, unless it's Up, Down, `n` or `u`, or it alters the floor.
- The load that's worked out for a piece is never over 100%.

Everything else here is only tested.
- Each key makes the change that was asked for, and puts the cursor in the right place.
- The screen shows the counts, the cash and the orders that were worked out.
- The charts, the loads and the warnings are right, and a warning's mark hides nothing that you need.
- The clock, the question before quitting and winning work as they should. One test wins a whole game by its keys.

### Saving
These are proved.
- A floor is read back from its bytes just as it was written, with every piece, marble and count.
- A floor is never read if its counts don't add up, a square is overfull or a marble is in two places.
- Changing any one byte of a save makes it fail its checksum.
- Reopening keeps all that was read from the save, and leaves the game paused on the floor with no dialog.
- Play starts only if no save was found or the one that's there has loaded, and nothing is saved before that.
- Playing never deletes a game, and `--list` changes no file.

These are only tested.
- Your cash, your orders and all else beyond the floor are read back as they were written, so the game goes on as if you had never left. Saves from earlier versions still open.
- The game is saved when it should be, and a kill, a power cut or a full disk leaves a whole save. A save that's cut short is refused.
- The lock keeps a second terminal out, a deleted folder or lock is made again, and no terminal writes over another's play, within the limits below.
- The options do what this page says.
- Play always keeps the further rules that a save is held to, which are in src/soundness.stet.

### How the tests work
An independent audit works out each marble's place and the cash after every tick, next order and undo, on random floors and under random commands. So it also checks the proved rules a second way. Another test reopens the game after every one of a run of random commands.

The tests of saving run the whole program on a simulated machine, whose disk can fail and whose terminal can stop reading at any moment. One test draws runs of three terminals, deletions and failed syncs, and another stops a terminal partway through a save. A script kills the built program, closes its terminal, and signals it on one that has stalled.

### What's checked as the game runs
The game checks any overflow, index or range that the compiler couldn't prove safe, such as that cash is never negative.

Every save is checked against src/soundness.stet as it's opened. It's also read back and checked before it's written, so one that couldn't be reopened counts as a failed save.

## Rare trouble with saves
**The terminal has stopped reading.** A signal still saves the game at once, though the program then takes up to twelve seconds to end.

**The save is a link to another folder.** It isn't opened, and is listed as `unreadable`. To keep your games elsewhere, link the whole folder instead. If what that link leads to is deleted, you have to make it again yourself, and saving then carries on.

**The folder or the lock is deleted while you play.** The next try to save makes it again. A second terminal can get in before that, which is for five seconds or for as long as the first is suspended. While the second has the game open, the first leaves the save alone and shows "Not saved". If the second saves any difference, even in the cursor, that lasts for as long as its save is there. Three limits remain.
- The two plays can't be merged. To keep the first terminal's, remove or rename `NAME.save` once the second has quit.
- If the lock goes while two terminals have the game open, or while one is in the middle of a save, either may be the one that's left with "Not saved".
- Saves are told apart by what they hold. So if the first terminal's last write failed, and the second saves just the game from before that write, the first takes it for its own.
