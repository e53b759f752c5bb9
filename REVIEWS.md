# Reviews

## 2027-01-09, at 4b20775
**No bug found.** The cases further down all follow the tickets, but could hurt a user.

### What was tried
- The 15 given cases, and the examples of `run` in NOTES.md.
- 6,000 generated bulletins, full and brief, against a separate model written from the tickets, with each hour's figure taken from `run`. They had 1 to 13 nodes, every conduct, ties, the ends of Int, and names that look like keywords. About 2,500 were cut, shuffled or corrupted, and the 2,043 that were refused all named the right line.
- 6,000 `run` commands with any number of faults, checking the exit code against the rows, and 1,000 `attack` commands, checking a row of each against `run`.
- Files reached through links and pipes, a slow pipe, odd file names, a file replaced during a run, two bulletins joined, and the program's own output as input. Output to a full disk, a size limit and a closed pipe exits with 3.
- Size: 100 stations for 120 hours from 13 nodes took 0.8 s, and ten times that 8 s. 200,000 stations, or hours, from 4 nodes took 1 s. A `run` of 1,000 nodes took 4 to 8 s.

### For the owner to decide
The worst come first. Unless it says otherwise, each file begins with `nodes a b c d` and `station Dover 300`.

1. **A liar that the file doesn't mark counts as honest, so it can hide a flood.** With seven nodes, `0 0:downplay 0:downplay 250 260 310 320 330` gives WATCH and `260 cm (260 to 320)`. Write the same two liars as plain `0`, and it gives CLEAR and `260 cm (260 to 260)`, although the other five have a median of 310. Whoever writes a real file may not know who lies. Should the range allow for as many faults as are tolerated, and not just those that are marked?
2. **A comment after a station can change its warning level.** `station Dover 300 # was 350` and `0 320 320 320 320` give `Dover 300 # was (350 cm): CLEAR`, and exit with 0. The brief says only `CLEAR: 1 station`, so nothing looks odd. Should a word that begins with `#` be refused in a station's name?
3. **A file that's cut short can read as CLEAR.** `0 250 260 310 320` gives WATCH. Cut off its last digit and newline, and it gives CLEAR and exits with 0. Hours and stations that are cut off whole go unnoticed too, even if the last station then has fewer hours than the rest. Should a file have a closing line?
4. **A warning's hour hides an earlier watch or gap, and the brief has no hour lines to show it.** `0 0:downplay 100 310 320` and `6 400 400 400 400` give `WARNING from +6h, peak 400 cm at +6h`, although the honest median is already 310 at +0h. That hour's figure is 100, since with four nodes "near the median" is the whole honest range. Should the line also say `WATCH from +0h`?
5. **When a third of the nodes are down, the brief doesn't name them.** 100 stations that each have `0 100 100 100 100` and `6 - - 400 400` give 100 UNKNOWN lines, and then `Missed deadlines: none`. So the worst outage shows nothing to repair, and doesn't fit on a screen. The open question in NOTES.md is about the second of those.
6. **Control characters can hide a warning.** Names are printed as they're written, so the station `Dover (300 cm): CLEAR` followed by ESC `[8m` sends a terminal the code to conceal its real WARNING. And a lone CR doesn't end a comment, so `# next`, CR, `6 400 400 400 400` drops that hour, and leaves a calm station CLEAR. Should control characters be refused?

## 2027-01-09, a second review, at e72f5dd
**No bug found.** The first review took its figures from `run`, so this one checked `run` itself, and the command line. The six cases above are still open.

### What was tried
- 12,000 `run --rounds` and 1,200 `attack` commands against a separate model of the nodes, the network and all seven conducts, with the seeded delays. The model was written after reading the code, so it could share a misreading of the spec. Every word and exit code matched. The runs had 1 to 16 nodes, ties, and the ends of Int as levels and seeds. About 4,000 ended in a split, a figure outside the honest range, or a node giving up.
- The command line: negative forecasts with and without a conduct, options among the forecasts, repeated or misplaced options, `--`, each command's help, a file named `--brief`, and numbers such as `1,000`, `0x10` and `1e2`, which are refused.
- Files as other tools write them: UTF-16, Latin-1, CR alone, doubled CRs, a tail of NULs or Ctrl-Z, and an empty cell between tabs. All are refused with a line number.
- A 5 MB bulletin sent to a terminal, a socket, a non-blocking pipe and a reader that stalled for 70 s, and with the program stopped and resumed. It arrived whole each time. A signal that cuts it short never gives exit code 0.
- Size: `run --rounds` with 1,000 nodes took 4 s. With 333 of 1,000 faulty, `run` took 6 to 13 s, and 2,000 honest nodes took 33 s. A real-size bulletin with four of 13 nodes late, erratic or divisive took under 1 s. A 100 MB text file given by mistake was refused at line 1, but took 1.2 GB of memory.

### For the owner to decide
These follow the tickets too, and the worst come first. Unless it says otherwise, each file begins with `nodes a b c d` and `station Dover 300`.

7. **Liars can hide the true peak, and the brief shows no sign of it.** With seven nodes, take an hour 0 in which all say 310, and `6 0:downplay 0:downplay 290 305 450 460 470`. The brief says `WARNING from +0h, peak 310 cm at +0h`, although the honest median is 450 at +6h. So the peak is 140 cm too low and six hours early. Only the full bulletin's `+6h 305 cm (305 to 460)` shows it. Should the peak also give the highest top of a guaranteed range?
8. **A slip in a station's line can turn a flood into CLEAR.** Both of these exit with 0, and the brief says only `CLEAR: 1 station`.
   - If a name ends in a number and its level is left out, that number becomes the level. `station Buoy 62305` and `0 400 400 400 400` give `Buoy (62305 cm): CLEAR`. Should an implausible level be refused?
   - If only a station's own line is commented out, its hours join the station above, as long as they still rise. `station Dover 500`, `0 100 100 100 100`, `#station Deal 300` and `6 400 400 400 400` make Deal's flood a calm hour at Dover. Should all stations have to cover the same hours?
9. **Tolerated liars can raise a WARNING that the honest median is far below.** With seven nodes, `0 0:exaggerate 0:exaggerate 100 110 120 300 310` gives `WARNING from +0h, peak 300 cm at +0h`, although the honest median is 120. In a brief, it looks the same as a warning that every node agrees with. Should a warning say when the bottom of its range is below the level?
10. **A node that lies on time never shows up for repair.** `0 0:two-faced 100 110 120` and `6 0:downplay 100 110 120` name node `a` nowhere, and end with `Missed deadlines: none`. Yet it uses up the one fault that four nodes tolerate, so one late node more leaves the hour with no figure. Should the last line also count the hours in which a node was marked as lying?
