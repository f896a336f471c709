# Reviews

## 2027-01-07, at d1c0ce6
I found one small bug, which needs a race. No run damaged a byte outside a placeholder.

### What I tried
All with the built program on real files, as root, so another user's permissions weren't tried.
- Some 25 pads, odd versions and dates, and odd spellings of FOLDER, FILE and `--skip`: links, bytes
  that aren't UTF-8, 255-byte names, 1,500 levels, and names like a killed save's.
- Default ACLs, attributes, and files that are locked, mapped, running or immutable. Full or closed
  output, a report written into FOLDER, and the program's own folder as FOLDER.
- 450 rounds of three or four runs at once, on one file, on hard links and on nested folders. 46
  runs killed by a signal, and then run again. Appending to, cutting, removing and moving a file
  during its save.
- A 4.3 GB file (53 s), 3 million stamps (20 s), 20,000 stamped files (12 s), a dry run on 60,000
  files with 6,000 skips (8 s), and 200 MB that only resembles placeholders (3 s).

### Bug: a chmod during the save is silently undone
With `stamp` as the built program:

    mkdir gen
    { printf '[@VERSION@]'; head -c 200000000 /dev/zero; } > gen/app
    chmod 644 gen/app
    stamp --version 1.4.0 --date 2027-01-07 --commit 9fceb02d0ae5 gen app &
    until [ -s gen/.app.*.saving~ ]; do sleep 0.001; done
    chmod 600 gen/app
    wait $!; echo $?; stat -c %a gen/app

- **The right answer:** the file ends with mode 600, either stamped, or untouched with exit code 2.
  NOTES.md says that a stamped file keeps its permissions, and the same chmod before or after the
  run leaves 600. A write at the same moment is noticed. README.md warns against writing and
  rearranging during a run, but not against this.
- **What it did:** it exited with 0 and no warning, and the mode was 644 again, so a file that had
  been made private was readable by all. `chmod 755` and `chmod 4755` were lost too, as a step in a
  parallel build could be. It happened in every try, with `--all` too. The chmod came about half a
  second before the run ended.

### For the owner to decide
These follow from the rules as they're written, but could hurt a user. I saw each one. All but the
last exit with 0 and no warning.
1. **`--all` breaks an archive that holds a placeholder uncompressed.** A zip made by Python's
   `zipfile` with its defaults was stamped, and then failed its checksum. A placeholder in a `.gz`
   or in UTF-16 text isn't found, and ships as it is. README.md mentions none of these.
2. **A file that's still being written passes if it has no whole placeholder yet.** With a writer
   paused after `v[@VERS`, the run succeeds, and the finished file has `[@VERSION@]` in it.
3. **Switching FOLDER during `--all` splits the stamps between two copies.** With `cur` a link to
   `r1`, `ln -sfn r2 cur` after the first save stamped `r1/a` and `r2/b`, and not `r1/b` or `r2/a`.
   The report said "2 stamps in 2 of 2 files". README.md warns against rearranging FOLDER, but gives
   only the case of a skipped file being stamped, which I saw too.
4. **A program that opens the file during the save loses what it writes after it.**
5. **`--pad nul` doesn't end a string that fills its placeholder,** as the ticket asks. With
   `[@DATE__@]`, which README.md's example uses, that's every date.
6. **A second run with another version leaves the first one,** and says "no placeholders". And on
   one FILE, the file's other hard links keep the placeholder.
7. **A killed save's hidden file stays if its own file is gone by the next run.** `--all` doesn't
   mention it, so it would ship with the folder.
8. **A pad can make a new placeholder.** Under `--pad '['`, a second run on `[@VERSION@]@DATE__@]`
   overwrote `@DATE__@]` with the date.
9. **An append-only file (`chattr +a`) passes the checks of `--all`,** and its save is then denied,
   with exit code 2, after earlier files were stamped. NOTES.md's list of such saves lacks it.
