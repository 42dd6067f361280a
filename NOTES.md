# Notes

## Open questions
None.

## Rules that must always hold
1. A marble drops at the first opening that's wider than it. If the way down is blocked it waits there, and never rolls past.
2. A marble never grows larger.
3. Every lump delivered is on a belt, in a machine, in a bin, sold or scrapped, even if I rebuild the works as it runs.
4. A full belt holds up whatever feeds it. Nothing holds more than it has room for.
5. I'm paid for marbles that fit the order, once each, and for no others. So taking a next order pays me exactly what that customer's bins were worth under the old one.
6. I can't spend money that I don't have, or make any by building and removing things.
7. Apart from Ctrl-C, no key ends my game except `y` in answer to the question.
8. The way that a bin or junk chute was laid or turned never changes which marble enters it.
9. A game that's saved and reopened goes on exactly as if I had never left, under all the same rules. No lump, marble or dollar is gained, lost or redrawn.
10. However the program is stopped, my save is a whole earlier one or a whole newer one. Only that game's own play, or `--delete`, ever changes it, and no terminal writes over play that another has saved since it opened the game.
11. Straight after a change, `u` leaves every piece and my cash exactly as they were before it.
12. Only looking at the charts never changes what my next key does on the floor.

## Other rules that a player would notice

### Marbles
- Stone is free. A hopper that's still holding a lump turns the next one away, and that one doesn't count as delivered.
- Belts, rails, hoppers and junk chutes hold one marble, a drum four and a bin twelve. A place that's vacated stays empty for a tick, but a hopper can take its next lump at once.
- A marble takes two ticks to cross a square. A drum keeps it for three seconds, and shaves it as it leaves. One that would be under 6 mm crumbles, and is scrapped.
- A marble exactly as wide as the gap rolls on. To match, an order for 17–21 mm takes 17.0 and not 21.0, so rails at 17 and 21 sort for it exactly.
- A marble waits if it's facing a wall, bare floor, a hopper or another piece's way out.
- When several marbles are ready to enter one square, the one from straight behind has the right of way, except at a bin or a junk chute, which takes from all four sides alike. After it comes the one that has been on its own square longest. A tie goes to the one from above, and then from the right, from below and from the left.
- A marble's time on a square counts crossing it, tumbling in a drum and being held up, and carries over when the piece is replaced. So a drum that's built over a marble that has waited three seconds can shave it at once.

### Pieces and money
- Bins and junk chutes keep a facing only to hand it to a piece that's built over them. It's that of the piece that they replaced, or on bare floor the way that the last piece was laid or turned. Turning one is a change like any other, though it doesn't show. `x` on bare floor isn't a change.
- A run of rails is a straight line of sections that face the same way. No section can be set narrower than the one before it, and widening one pushes open those after it. Wear can still leave a section wider than the next.
- Rails open by 0.1 mm for every 30 marbles, up to 1.5 mm, and take a tick longer to cross at each 0.5 mm. Mending costs $1 for each 0.2 mm or part of it, and the same is taken off their refund.
- Each bin is a load of its own. Each misfit takes $2 off its load, but a load never costs the player money.
- Replacing or removing a piece, by any key, scraps the marbles that there's no longer room for, and the reply says how many. Another kind of piece starts a new chart, and the old chart never comes back.
- `u` buys and sells pieces at what they'd fetch now, and rails that it brings back are as worn as when they were removed. Undoing a mend adds the old wear to any new, and pays back what that takes off the rails' refund, which may be nothing, and is never more than the mend cost.

### Warnings and charts
- "Overloaded" marks a drum at 90% load, and a square that a neighbor's marbles have queued for during four of the last ten seconds, unless it's held up itself. The time that marbles on rails queue at both ways out counts together, and the mark goes on the one that kept them longer. If the queue goes all the way round a loop, it marks the whole loop. Standing behind a dead end or in a locked loop isn't queuing.
- A square that has earned "Worn", "Misfits" or "Waste" shows that in place of "Overloaded", and takes that warning's turn for `n`. An overloaded bin or junk chute advises another of its kind, and any other piece advises a drum.
- A troubled square shows its `!` within that square. The mark never covers a customer's letter, a facing arrow, the rails' triangle, a setting, a drum's count, a bin's earnings or the size of a marble at rest.
- A load that works out at over 100% shows as 100%.
- A marble counts as having come round again however long its lap took.
- From a belt or bare floor, the charts open on the first machine, and keys there act on it. A key that's refused, an arrow that goes nowhere, `e` with nothing to scrap and taking a next order all count as only looking.

### The screen
- The works stands still while a dialog is open or the window is too small.
- `q` asks at any window size and over any dialog. Another `q` or a resize leaves the question open. `n` or Escape goes back to whatever it covered, which may be the help or the news of a win. A window that's too small shows the question in plain text, as far as it fits.
- The reply to a key stays for four seconds, or until the next command.
- The welcome back takes the place of the row of prices, so that it hides no warning. It stays until the first command.
- If "Not saved" has no room in the top line, the figures there close up. A window that's too small shows it above its message, if it has two rows.

### Saved games
- A save is tried every five seconds, and before Ctrl-Z suspends the game. Play doesn't wait for the disk, but the question before quitting does, so that what it says is true.
- A game that hasn't changed since a good save isn't written again, so it counts as saved even on a full disk.
- Quitting tries once more to save, and that try decides the status after `y`. If it fails after Ctrl-C or a signal, the reason is printed and the status is the usual one.
- Any whole save that a terminal didn't open or write counts as another's play, even one that was copied in by hand, unless it holds the same game. One that's damaged in play is replaced.
- A terminal that has taken the lock again keeps others out until it ends, even if it can't save.
- A game that's open in another terminal is refused for that first, with status 1, even with `--seed`. An unreadable save counts as already saved.
- A save breaks the game's rules if its counts don't add up, a square is overfull, a marble is in two places, a setting is one that no key gives, a run of rails narrows, or anything is dated after the clock. So does one with more lumps, progress or money than its clock and its sales could have brought, or with more than ten changes to undo, or one that would put back such a setting or such a run.
- A save from before there was a `u` opens with no changes to undo.
