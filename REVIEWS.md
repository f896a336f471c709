# Reviews

## 2027-01-07, at d1c0ce6
I found one small bug, which needs a race. No run damaged a byte outside a placeholder.

### What I tried
All with the built program on real files, as root, so another user's permissions weren't tried.
- Some 25 pads, odd versions and dates, and odd spellings of FOLDER, FILE and `--skip`: links, bytes
  that aren't UTF-8, 255-byte names, 1,500 levels, and names like a killed save's.
- Default ACLs, attributes, and files that are locked, mapped, running or immutable. Full or closed
  output, a report written into FOLDER, and the program's own folder as FOLDER.
- 450 rounds of three or four runs at once, on one file, on hard links and on nested folders. 46
  runs killed by a signal, and then run again. Appending to, cutting, removing and moving a file
  during its save.
- A 4.3 GB file (53 s), 3 million stamps (20 s), 20,000 stamped files (12 s), a dry run on 60,000
  files with 6,000 skips (8 s), and 200 MB that only resembles placeholders (3 s).

### Bug: a chmod during the save is silently undone
With `stamp` as the built program:

    mkdir gen
    { printf '[@VERSION@]'; head -c 200000000 /dev/zero; } > gen/app
    chmod 644 gen/app
    stamp --version 1.4.0 --date 2027-01-07 --commit 9fceb02d0ae5 gen app &
    until [ -s gen/.app.*.saving~ ]; do sleep 0.001; done
    chmod 600 gen/app
    wait $!; echo $?; stat -c %a gen/app

- **The right answer:** the file ends with mode 600, either stamped, or untouched with exit code 2.
  NOTES.md says that a stamped file keeps its permissions, and the same chmod before or after the
  run leaves 600. A write at the same moment is noticed. README.md warns against writing and
  rearranging during a run, but not against this.
- **What it did:** it exited with 0 and no warning, and the mode was 644 again, so a file that had
  been made private was readable by all. `chmod 755` and `chmod 4755` were lost too, as a step in a
  parallel build could be. It happened in every try, with `--all` too. The chmod came about half a
  second before the run ended.

### For the owner to decide
These follow from the rules as they're written, but could hurt a user. I saw each one. All but the
last exit with 0 and no warning.
1. **`--all` breaks an archive that holds a placeholder uncompressed.** A zip made by Python's
   `zipfile` with its defaults was stamped, and then failed its checksum. A placeholder in a `.gz`
   or in UTF-16 text isn't found, and ships as it is. README.md mentions none of these.
2. **A file that's still being written passes if it has no whole placeholder yet.** With a writer
   paused after `v[@VERS`, the run succeeds, and the finished file has `[@VERSION@]` in it.
3. **Switching FOLDER during `--all` splits the stamps between two copies.** With `cur` a link to
   `r1`, `ln -sfn r2 cur` after the first save stamped `r1/a` and `r2/b`, and not `r1/b` or `r2/a`.
   The report said "2 stamps in 2 of 2 files". README.md warns against rearranging FOLDER, but gives
   only the case of a skipped file being stamped, which I saw too.
4. **A program that opens the file during the save loses what it writes after it.**
5. **`--pad nul` doesn't end a string that fills its placeholder,** as the ticket asks. With
   `[@DATE__@]`, which README.md's example uses, that's every date.
6. **A second run with another version leaves the first one,** and says "no placeholders". And on
   one FILE, the file's other hard links keep the placeholder.
7. **A killed save's hidden file stays if its own file is gone by the next run.** `--all` doesn't
   mention it, so it would ship with the folder.
8. **A pad can make a new placeholder.** Under `--pad '['`, a second run on `[@VERSION@]@DATE__@]`
   overwrote `@DATE__@]` with the date.
9. **An append-only file (`chattr +a`) passes the checks of `--all`,** and its save is then denied,
   with exit code 2, after earlier files were stamped. NOTES.md's list of such saves lacks it.

## 2027-01-07, second review, at 3247ccb
The code is the same as in the review above, and its bug is still there. A `chown` during the save
is undone too. I found no new bug in the stamping, and one wrong figure in README.md.

### What I tried
Real files, with `stet build` and `stet release`. "Without root's rights" means as root with every
capability dropped (`setpriv --bounding-set=-all --inh-caps=-all`), and not as another user. I didn't
try power cuts, mount points or network disks.
- Without root's rights: 432 mixes of mode, owner, group, ACL and attribute, and 24 trees with
  files or folders that are unreadable, unwritable, sticky or a colleague's, some of them skipped.
- Values lost to an empty shell variable, as in `--commit --dry-run`, and misspelled or misplaced
  options. Some 550 odd names as files, folders and skips, and nearly 200 of them as FOLDER.
- An empty environment, odd HOME, locale and umask, closed streams, slow and non-blocking pipes,
  and low limits on open files, file size and memory. Python modules planted in FOLDER.
- The release moved to oddly named folders, run through a link, and without stamp.foreign. What the
  sandbox is granted when a value or a pad looks like a path: only FOLDER.
- Signals to Python during `--all`, two runs killed at once, and the memory of both processes.
- A compiled C program, a SQLite database and a sparse file.

### Bug, in README.md: a stamp takes about 300 bytes of memory, and not 100
    mkdir gen
    python3 -c "print('[@VERSION@]' * 1000000)" > gen/app
    stamp --version 1.4.0 --date 2027-01-07 --commit 9fceb02d0ae5 gen app > /dev/null

- **The right answer:** about 150 MB at the peak. README.md gives three times the file's 11 MB and
  100 bytes for each stamp, and a run on a tiny file takes 18 MB.
- **What it did:** the command and its Python process together peaked at 330 MB, and at 950 MB for
  3 million stamps. `/usr/bin/time` shows only the command's 115 MB, so add up both in /proc. The
  figure only matters for a file with very many stamps.

### For the owner to decide
I saw each of these. The numbers go on from the list above. The first two matter most.

10. **`--pad nul` may not mend the compiled program that the ticket describes.** With gcc -O2 and
    `static const char *v = "[@VERSION@]"`, the stamped program printed `1.4.0`, but `strlen(v)` was
    still 11 and `strcmp(v, "1.4.0")` still failed. The compiler had worked both out from the
    placeholder. And a local `char c[] = "[@COMMIT____@]"` was split among instructions, even at
    -O0, so it wasn't found, and the program printed the placeholder. The exit code was 0.
    README.md says nothing on how to declare a placeholder in compiled code.
11. **A colleague's file is stamped while its generator still has it open, and the rest of the
    output is lost,** with exit code 0. I saw it without root's rights, on a file of mode 664 with
    another owner. README.md names this gap. It would arise wherever the build and the stamping run
    as two users.
12. **`--all` can run out of memory after its first save, though a dry run passed.** With a small
    `a` and a 200 MB `img`, under `ulimit -d 500000`, it stamped `a` and then ended with `stopped:
    Memory` and exit code 102, which README.md doesn't list. It printed no report, didn't name
    `img`, and left a hidden `.saving~` file. A second run under that limit ended the same way.
13. **A file in a group that the user isn't in stops `--all` partway, or changes group.** With mode
    640 or 664, the dry run passed, the real run stamped the earlier files and exited with 2, and a
    second run failed too. A file with a second hard link, in a folder like /tmp, also stopped it
    partway. NOTES.md names both. It doesn't say that with mode 644, 755 or 600, where the group has
    the same rights as everyone, the file is stamped and silently gets the user's group, or its
    setgid folder's.
14. **A SQLite database with a placeholder in an indexed column is corrupted,** with exit code 0. It
    then failed `pragma integrity_check`. This is like the zip in 1.
15. **A sparse file is filled in.** A 1 GB image that took 4 KB of disk took 1 GB after stamping.
    A stamped file also loses its `chattr` flags, such as `d` and `A`, and without root's rights,
    attributes that only root can set.
