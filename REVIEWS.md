# Reviews

## 2027-01-07, of e252af4
I found one small bug, and none in the marbles, the money or undo.

### Bug: SIGTERM doesn't save the game if the terminal has stopped reading
A terminal stops reading when it freezes or its ssh connection hangs, and that's when a player would `kill` the game.

**Input.** Start a new game on an 80 by 24 pseudo-terminal, and read its output.
1. Press Space, `q` and `n`, which saves it with $150.
2. Press `x`. The screen shows $165.
3. Stop reading the output, but leave the terminal open. Press Tab 40 times, 30 ms apart, to fill its buffer.
4. Send SIGTERM at once, within five seconds of the start, and so before the next timed save.
5. When the program has ended, run `--list`.

**Right answer.** `main  0/12 orders  $165  0:00`. README.md says that a game is saved on SIGTERM, and within ten seconds of any change.

**What it did.** It took 12 seconds to end, and saved nothing in that time. `--list` printed `main  0/12 orders  $150  0:00`. SIGHUP does the same, and a running game needs no keys to fill the buffer. What's lost is the play since the last timed save, which is up to five seconds, or 40 on the game's clock at ×8. That save stays whole. If the output is read in step 3, it ends at once with $165 saved. Closing the stalled terminal saves the game too.

### For the owner to decide
The first three are gaps that NOTES.md names. The arrow keys are written ^ < v >.
- **`u` can be refused for good.** With `--seed 1`, pause, and press `>>jvvvg>g>b>d`, which spends everything. Put rails over the first drum, leaving $45, and run to 1:40. `u` says "That costs $46, which is more than you have." Selling a spare drum doesn't help, since the next `u` buys it back. This works sells no marbles, so that change and all those before it can never be undone. README.md's "until you can pay" doesn't say that only selling marbles will do.
- **`u` doesn't bring back scrapped marbles.** `x` on a bin with two marbles, and then `u` while still paused, gives an empty bin, and both stay scrapped. One wrong key can lose twelve like that.
- **Undoing a mend can pay nothing.** Mend rails that are worn 0.1 mm, for $1, and run until they're worn 0.1 mm again. `u` says "Undone." and makes it 0.2 mm, but the cash stays as it is.
- **Deleting `main.lock` during play lets a second terminal in,** and neither says so. The second saved $195 and quit. Within six seconds the first, which was paused and untouched, had put its own $165 back over it.
- **Deleting the folder of games during play stops all saving.** "Not saved" shows, and `q` says "no such file or folder". The folder isn't made again, so `y` loses the whole game.
- **A save that's a link to another folder can't be opened.** It's listed as `unreadable`, with a message that tells the player to edit package.stet. A link to the whole folder works.

### What else I tried
All of this was with the built program, on a terminal, and went as it should.
- **Keys.** Eleven changes and eleven undos, `u` under a dialog, control and Alt keys, function keys, pasted text, bytes that aren't UTF-8, and windows from 1 by 1 to 300 by 100.
- **Random play.** Six games of over seven minutes each, with random keys. Each was quit and reopened twelve times. Every save succeeded, and the floor, charts and figures came back the same.
- **Saving.** Ctrl-C straight after other keys, Ctrl-Z, SIGTERM, SIGHUP, SIGINT, SIGQUIT, a closed terminal and a write that fails. The timed save still comes under held keys, dialogs and resizing.
- **Files.** Saves that were empty, cut short, doubled or replaced in use, a folder or a pipe named as a save, and 3,000 with a changed byte and a mended checksum, which `--list` read with no panic. Two terminals at once, odd paths for the folder, bad options, and piping the program into itself.
- **Size.** A belt over the whole floor keeps up at ×8, on a twentieth of one core.

### What's called proved
The claims about a late undo are of `Works.undo`, and those about the history cover only commands other than `u`. In a scratch copy, I had `u` also scrap the marbles on its square and forget all earlier changes, and had every tick forget them too. All 161 claims were still proved. The committed program does none of that.
