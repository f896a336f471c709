# stamp

`stamp` is a command for release engineers. It fills in the version, build date and commit of a
generated file, or of a whole folder. It leaves every other byte as it was, so that caches and
signatures of the rest still match. A Python module finds the placeholders, and the command checks
its answer before it writes.

## Building it
`stet release -o out/stamp` builds it, given Python 3.11 or later and a C compiler. Ship the whole
of out/, since the program needs the folder stamp.foreign beside it. The machine that runs it
needs the shared libraries that Python uses.

The Python module is python/stamp_offsets.py. Other Python can import it and call `scan(contents)`.

## Stamping a file
Give the three values, the generated output folder (FOLDER), and the file's name relative to that
folder (FILE).

    $ mkdir -p /tmp/gen
    $ echo 'app [@VERSION@] built [@DATE__@] from [@COMMIT__@]' > /tmp/gen/about.txt
    $ out/stamp --version 1.4.0 --date 2027-01-07 --commit 9fceb02d0ae5 /tmp/gen about.txt
    about.txt: version at byte 4, length 11: 1.4.0
    about.txt: date at byte 22, length 10: 2027-01-07
    about.txt: commit at byte 38, length 12: 9fceb02d0ae5
    about.txt: 3 stamps
    $ cat /tmp/gen/about.txt
    app 1.4.0       built 2027-01-07 from 9fceb02d0ae5

With `--dry-run`, it prints the same report without writing.

A placeholder is `[@VERSION@]`, `[@DATE@]` or `[@COMMIT@]`, with any number of underscores after the
name to make room. The value replaces all of it, brackets included, and is padded on the right with
spaces. A date has 10 bytes, so it needs at least `[@DATE__@]`. Offsets count bytes from 0.

| Exit code | Meaning |
|-|-|
| 0 | The file was stamped, would be in a dry run, or has no placeholders. |
| 1 | The file was refused and is untouched: a value is too long, the padding doesn't fit, or a range is bad. |
| 2 | An argument is wrong, the file isn't safe to stamp, or it couldn't be read, scanned or saved. |
| 3 | The run succeeded, but its report couldn't be printed. |
| 102 | The run ran out of memory. |

## Choosing the padding
`--pad CHAR` pads with CHAR instead of spaces, in all three kinds of stamp, on one FILE or with
`--all`. CHAR is one Unicode code point, and is written as UTF-8. The word `nul` stands for a zero
byte. The report doesn't show the padding.

| Option | With version `1.4.0`, `[@VERSION@]` becomes |
|-|-|
| `--pad .` | `1.4.0......` |
| `--pad 0` | `1.4.0000000` |
| `--pad nul` | `1.4.0` and six zero bytes |
| `--pad $'\u200b'`, in bash | `1.4.0` and two zero-width spaces, of 3 bytes each |

A value that fills its placeholder gets no padding. So if a zero byte has to end a string, make the
placeholder longer than the value.

A file never changes size, so a CHAR of several bytes has to fill what the value leaves exactly.
Otherwise the file is refused. Version `1.10.0` leaves 5 bytes of `[@VERSION@]`, so with a
zero-width space it needs `[@VERSION_@]`.

It's exit code 2 if CHAR is empty, is several characters other than `nul`, is a control character or
isn't UTF-8.

## Stamping a whole folder
`--all` takes FOLDER and no FILE. It stamps every regular file below FOLDER, hidden ones too, and
passes over links, pipes, sockets and devices.

    $ mkdir -p /tmp/release/doc
    $ echo 'v[@VERSION@]' > /tmp/release/app.txt
    $ echo 'Write [@DATE@] for the date.' > /tmp/release/doc/guide.md
    $ out/stamp --version 1.4.0 --date 2027-01-07 --commit 9fceb02d0ae5 \
        --all --skip doc /tmp/release
    app.txt: version at byte 1, length 11: 1.4.0
    app.txt: 1 stamp
    total: 1 stamp in 1 of 1 file

The report has the files with placeholders, in the byte order of their names. Its last line counts
the stamps, those files, and all that were scanned.

`--skip PATH` leaves out a file, or a folder and all below it, and may be repeated. PATH is relative
to FOLDER, matches whole names and has no wildcards. It's exit code 2 if PATH is absolute, has a
`..` part, names nothing below FOLDER, or is or goes through a link.

Every file is checked before any is written, even in a dry run. It's also a problem if a folder
can't be listed, or if you can't write a file that has placeholders, or its folder. If there are
problems, nothing is written and standard error names them all. The exit code is then 1 if they're
all refusals, and otherwise 2.

If a save fails, or its file has changed since it was checked, the run stops there with exit code 2.
It prints the lines of the files before that one, and no total. Run it again to finish the job.

## Limits
### Files that it leaves alone
A stamp would corrupt a zip archive or an SQLite database. So a file with placeholders is left
untouched if it begins with the hex bytes `50 4B 03 04`, or with `SQLite format 3` and a zero byte,
whatever its name. No other format is recognized, and compressed placeholders aren't found, so stamp
files before you pack them.

A save would drop a file's capabilities, and its setuid, setgid or sticky bit. So a file with
placeholders that has any of those is left untouched too. Set them after stamping.

In both cases the exit code is 2, even in a dry run, but a value that doesn't fit is refused first,
with 1.

### Folders that it can't scan
The scanner reads the files itself, in a sandbox. It can't be given a FOLDER that's `/`, has HOME
below it, is in /dev (even /dev/shm), /proc or /sys, or has a line feed in its name. Nor does it
have root's right to read another user's private file. Each of these is exit code 2.

### Compiled programs
A C compiler may work out a placeholder's length in advance, so that `strlen` is wrong after
stamping. It may also split the placeholder up, so that it isn't found. To avoid both, declare it as
`const char *volatile v = "[@VERSION__@]"`, and stamp the program with `--pad nul`.

### Stamping a second time
A value replaces its whole placeholder. So a second run, even with another version, finds no
placeholders, leaves the first values in place and exits with 0. Generate the file again to give it
new values.

### What a stamped file loses
A save puts a new file in the old one's place. The stamped file is no longer sparse, loses its
`chattr` flags, and may get your group in place of its own.

### Runs that stop partway
An append-only file (`chattr +a`) passes the checks, but can't be saved. So it stops `--all`
partway, after the files before it have been stamped.

A run that's killed while it saves may leave a hidden `.NAME.….saving~` file beside the file.
Running the command again removes it. But if its own file is gone by then, the hidden one stays, and
`--all` doesn't mention it.

### Changes during a run
Stamp a file only after its generator has finished. A file that a program has open for writing gives
exit code 2, even in a dry run or if it has no placeholders yet. So with `--all`, a log that's kept
open in FOLDER needs `--skip`, and so does a file there that this command's output is sent to.

Only Linux can tell that a file is open, on a local disk, to root or the file's owner. Elsewhere the
file passes. A write to a file with placeholders is noticed up to the save's last check. If a writer
gets past these checks, whatever it then writes through that open file is lost.

Don't rearrange FOLDER during a run either. If a file's folder becomes a link during that file's
save, an identical file that it leads to in FOLDER can be stamped in its place, even a skipped one.

If FOLDER itself comes to lead elsewhere, because a link is switched or it's renamed and replaced,
the run stops before its next save with exit code 2, and says that FOLDER changed. A switch during a
save can still reach that one file's twin: a file with the same name and bytes in the new folder may
be stamped instead. The run then fails, and names the file. A switch isn't noticed if it's both made
and reversed while `--all` lists the files, and nor is a subfolder that's replaced by its twin.

A save copies a file's permissions when it begins, so a chmod or a chown during it is lost. The run
then stops with exit code 2, and says that the file's permissions changed. That file is stamped, so
set them again yourself: a second run won't. A save doesn't notice a change to just an ACL or
another attribute, or a file with the same bytes that's moved into its place.

### Memory
One file at a time is held in memory, which takes about three times its size. Each stamp takes
about 300 bytes more, counting Python's process. With `--all`, each name in the folder takes about
200.

Running out of memory is exit code 102, with no report. It may come after `--all` has saved some
files, even if a dry run passed.

## What's proved
These hold whatever Python answers. A range is where Python says that a placeholder is.
- A file is saved only if every range is wholly inside it and no two overlap. That rule is checked
  on every answer, and the proof is that no save can skip the check.
- A file is saved only with the ranges that Python gave for it, and never if it gave none. Python is
  told the FOLDER on the command line, the file's name, and the size and SHA-256 of what the command
  read.
- What's saved has the size of what was read, and the same bytes outside the ranges.
- Each saved range holds the whole value from the command line, and then only whole copies of CHAR,
  zero bytes for `nul`, or spaces if there's no `--pad`. So a file isn't saved if a value doesn't
  fit: if it's too long for a range, or leaves a gap that CHAR can't fill exactly.
- A file isn't saved if what was read from it begins as a zip archive or an SQLite database does.
- A file passes its checks only if the system was asked whether it's open for writing, and didn't
  say that it is. That holds whether or not it has placeholders.
- No run that exits with 1 has tried to save.
- A dry run saves nothing, and saving is the command's only way to change a file.

These also hold for a run on one FILE.
- Python is asked at most once, about that file, and no other is saved.
- If the ranges pass their check, the exit code is 1 when a value doesn't fit, and only then.
- If its options were accepted, a real run that exits with 0 or 3 has saved the file, unless Python
  gave no ranges.
- Given the same name, values and ranges, a dry run and a real run that both exit with 0 print the
  same report, whatever the padding.

With `--all`, these cover the files that the run found. That it finds them all is only tested.
- Nothing is saved until every file has been through the checks of a run on one FILE, and none has
  failed. It's only tested that those checks use your values and CHAR, and so that a value that
  doesn't fit stops the run before its first save.
- Nothing is saved if the search for files reported a problem, or if the system said that a file or
  its folder can't be written.
- Every name that's scanned or saved is inside FOLDER, and is neither skipped nor in a skipped
  folder. It's only tested that `--skip ./doc/` is read as `doc`, and that no link is followed.
- If its options were accepted, a real run that exits with 0 or 3 has saved every file for which
  Python gave ranges.

The proofs don't look inside Python, or inside Stet's libraries, which read the options and find,
read and save the files. Nor do they say that a run succeeds, or that it never crashes.

## What's only tested
Tests check the following, and no proof covers them.
- Python opens the file that it's asked about, and gives up if the size or the SHA-256 differs.
- Python finds the placeholders, and good ranges pass the check. A wrong range that's inside the
  file and overlaps no other would be stamped.
- A run on a good file succeeds, and wrong options exit with 2. The other exit codes from 0 to 3,
  and what the report says, are as described above.
- A FILE that's absolute or leads out of FOLDER is refused. So is a value that's empty, has a
  control character or isn't UTF-8, and a CHAR that's neither `nul` nor one UTF-8 character, or is a
  control character. These are checked on every run.
- A stamped file keeps its permissions, and one with capabilities or with a setuid, setgid or sticky
  bit is left alone.
- A chmod or a chown during a run is either kept or reported, and a run whose FOLDER is switched
  either stamps only the first folder or fails. The proofs compare paths, and not where they lead.
- The system notices a file that's open for writing, and is asked at the right times.
- A kill, a power cut or a failing disk leaves the old file or the stamped one. Two runs on one FILE
  act as if one came after the other, unless one fails because the file changed.
- With `--all`, the files come in order, a folder that can't be listed is a problem, and so is a
  wrong `--skip`. The system is asked whether each file to be stamped and its folder can be written.
- With `--all`, a dry run prints a real run's report, a run stops at a file that fails or has
  changed, and running it again finishes the job. Two runs at once may each stamp some of the files,
  but each file is stamped and reported by only one.
- Python can't change a file, or read the files beside the folder. Its sandbox enforces that as it
  runs.
