# Reviews

## 2027-01-07, second review, of 9875b03
I looked where the review below didn't: at the warnings, the charts, the clock, winning and older saves. I found one small bug, in a warning, and none in the marbles, the money, undo or saving. The code hasn't changed since that review, so its bug is still open.

Each input is a new game with `--seed 1`, paused at once. The arrow keys are written ^ < v >.

### Bug: "Overloaded" marks a square that marbles have queued for as little as two seconds in ten
It happens when marbles on rails wait at both of their ways out.

**Input.** Press `<<x>>xvx>x^x<<<<<<+++++++>r`, then `+` 26 times, and then `>^h++++vsaaj`. A hopper at 60 a minute now feeds rails at 26 mm. Both of their ways out join a belt that a second hopper feeds at 40. Run to 0:13, pause, and press `n`.

**Right answer.** No "Overloaded". NOTES.md gives it to a square that a neighbor's marbles have queued for during four of the last ten seconds. They've queued 2.2 seconds for the belt beyond the rails, and 2.2 for the one below. The screen doesn't show those times, so I read them from the gauges, in a test that pressed the same keys.

**What it did.** The belt beyond the rails has a `!`, and "Overloaded: This can't keep up. Feed less, or add another drum." A second later the mark jumps to the other belt. In the first two minutes, neither queue ever reaches four seconds, but one of the belts is marked on 151 of the 600 ticks. The rails really are held up, so the owner may prefer to change the rule in NOTES.md.

### For the owner to decide
- **"Overloaded" always suggests another drum, and hides the warning that would help.**
  - Press `<<<<<+++++++>>>>>>>sj^<<`, and run to 8:00. The first rails are so worn that they hold up the line. Their "Worn" warning has given way to "Feed less, or add another drum." I added one with `<g>`, for $58, and at 9:30 nothing had improved. Mending both sections instead, with `m>m<`, gave "Nothing is jammed."
  - Press `<<x>>xvx>x^x<<<<<<+++++++>b>a>h++++++++<`, so that two hoppers fill one bin, and run to 1:00. It gets the same advice, and no "Misfits", though it scraps all 72 marbles a minute.
- **A load can be over 100%.** Those worn rails show "Load 112%" at 8:00.
- **Looking at the charts can move the cursor.** From a belt or bare floor, Tab and Tab again leaves it on the first machine. So `vvv`, Tab, Tab and `g` builds the drum over the only hopper. Neither README.md nor NOTES.md says that it moves.

### What else I tried
All of this went as it should, and was with the built program in tmux, apart from the last.
- **A whole game,** won by its keys at 54:40. Keys do nothing behind the news of the win, `q` and `n` go back to it, and a reopened game doesn't repeat it.
- **The clock.** It keeps real time at ×1 and ×8, even under a stream of keys. A paused game uses no processor time that I could measure.
- **Older saves.** Twelve games of random play in the program from before `u` (10a8306). Each opened with the same screen and nothing to undo, and could be saved again.
- **Typing ahead.** Keys sent in one write across the opening and closing of dialogs, and 40,000 keys in a row, after which it used under 5 MB.
- **A shell's jobs.** Ctrl-Z and then `fg`, `bg`, `kill` or a resize. No game time passes, and nothing is lost.
- **Terminals and options.** 16 colors, `NO_COLOR`, `TERM=dumb`, the C locale, negative and huge seeds, and repeated options.
- **Warnings.** In a test, 150 random loops of five minutes each, with the "Overloaded" marks compared with the queues as NOTES.md words the rule. None differed.

## 2027-01-07, of e252af4
I found one small bug, and none in the marbles, the money or undo.

### Bug: SIGTERM doesn't save the game if the terminal has stopped reading
A terminal stops reading when it freezes or its ssh connection hangs, and that's when a player would `kill` the game.

**Input.** Start a new game on an 80 by 24 pseudo-terminal, and read its output.
1. Press Space, `q` and `n`, which saves it with $150.
2. Press `x`. The screen shows $165.
3. Stop reading the output, but leave the terminal open. Press Tab 40 times, 30 ms apart, to fill its buffer.
4. Send SIGTERM at once, within five seconds of the start, and so before the next timed save.
5. When the program has ended, run `--list`.

**Right answer.** `main  0/12 orders  $165  0:00`. README.md says that a game is saved on SIGTERM, and within ten seconds of any change.

**What it did.** It took 12 seconds to end, and saved nothing in that time. `--list` printed `main  0/12 orders  $150  0:00`. SIGHUP does the same, and a running game needs no keys to fill the buffer. What's lost is the play since the last timed save, which is up to five seconds, or 40 on the game's clock at ×8. That save stays whole. If the output is read in step 3, it ends at once with $165 saved. Closing the stalled terminal saves the game too.

### For the owner to decide
The first three are gaps that NOTES.md names. The arrow keys are written ^ < v >.
- **`u` can be refused for good.** With `--seed 1`, pause, and press `>>jvvvg>g>b>d`, which spends everything. Put rails over the first drum, leaving $45, and run to 1:40. `u` says "That costs $46, which is more than you have." Selling a spare drum doesn't help, since the next `u` buys it back. This works sells no marbles, so that change and all those before it can never be undone. README.md's "until you can pay" doesn't say that only selling marbles will do.
- **`u` doesn't bring back scrapped marbles.** `x` on a bin with two marbles, and then `u` while still paused, gives an empty bin, and both stay scrapped. One wrong key can lose twelve like that.
- **Undoing a mend can pay nothing.** Mend rails that are worn 0.1 mm, for $1, and run until they're worn 0.1 mm again. `u` says "Undone." and makes it 0.2 mm, but the cash stays as it is.
- **Deleting `main.lock` during play lets a second terminal in,** and neither says so. The second saved $195 and quit. Within six seconds the first, which was paused and untouched, had put its own $165 back over it.
- **Deleting the folder of games during play stops all saving.** "Not saved" shows, and `q` says "no such file or folder". The folder isn't made again, so `y` loses the whole game.
- **A save that's a link to another folder can't be opened.** It's listed as `unreadable`, with a message that tells the player to edit package.stet. A link to the whole folder works.

### What else I tried
All of this was with the built program, on a terminal, and went as it should.
- **Keys.** Eleven changes and eleven undos, `u` under a dialog, control and Alt keys, function keys, pasted text, bytes that aren't UTF-8, and windows from 1 by 1 to 300 by 100.
- **Random play.** Six games of over seven minutes each, with random keys. Each was quit and reopened twelve times. Every save succeeded, and the floor, charts and figures came back the same.
- **Saving.** Ctrl-C straight after other keys, Ctrl-Z, SIGTERM, SIGHUP, SIGINT, SIGQUIT, a closed terminal and a write that fails. The timed save still comes under held keys, dialogs and resizing.
- **Files.** Saves that were empty, cut short, doubled or replaced in use, a folder or a pipe named as a save, and 3,000 with a changed byte and a mended checksum, which `--list` read with no panic. Two terminals at once, odd paths for the folder, bad options, and piping the program into itself.
- **Size.** A belt over the whole floor keeps up at ×8, on a twentieth of one core.

### What's called proved
The claims about a late undo are of `Works.undo`, and those about the history cover only commands other than `u`. In a scratch copy, I had `u` also scrap the marbles on its square and forget all earlier changes, and had every tick forget them too. All 161 claims were still proved. The committed program does none of that.
