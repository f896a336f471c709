# Notes

## Rules that must always hold
1. A stamped file has the same size as before, and every byte outside the reported ranges is
   unchanged.
2. A file with a range that overlaps another, or isn't wholly inside the file, is refused and left
   untouched.
3. A value is never truncated, and nor is a padding character. Each range gets its whole value,
   padded to the range's length with the `--pad` character, or with spaces if there's no `--pad`.
   Or else the file is refused and left untouched.
4. A dry run writes nothing, and shows the same report as a real run.
5. A file is never left half stamped, whatever fails.
6. The scanner can't change any file.
7. The ranges come from the same file, with the same contents, as the one that's saved.
8. With `--all`, nothing is written unless every file has passed its checks, and a file that's found
   to be still being written doesn't pass.
9. With `--all`, each file ends up untouched, or exactly as a run on it alone would leave it.
10. Nothing that's skipped or outside FOLDER ever changes, and a run that succeeds has saved only in
    the folder that FOLDER led to when it began. There's one exception, to this rule and to rule 7.
    If FOLDER is rearranged or switched during a save, that save may reach its file's twin, in a
    skipped folder or in the new FOLDER. After a switch, that run fails.
11. A file that begins as a zip archive or an SQLite database does is never changed.
12. A run never succeeds having undone a change of a file's mode, owner or group.

## Other rules
- If a value or its padding makes a new placeholder, alone or with the bytes beside it, the next run
  stamps that.
- All three values are required, even if the file doesn't use them. The date is never taken from the
  clock, so that a build can be repeated.
- A version or a commit is written as it is, with no escaping for the file's own syntax.
- For `--pad`, the control characters are U+0000 to U+001F and U+007F to U+009F. So CHAR may be a
  direction mark or a line separator, which a version or a commit can't have.
- A file that's open for writing gives exit code 2, even if a value doesn't fit, since what's in it
  isn't final.
- A refusal names the first placeholder that's too short for its value. Only if there's none does it
  name the first that CHAR can't fill exactly.
- Placeholders are found only as ASCII bytes, so those in UTF-16 text aren't.
- An empty range is bad, and so are ranges that aren't in the file's order. A bad range means a bug
  in the scanner, so a call stack is printed before the refusal.
- A link in FILE that stays inside FOLDER is followed, and remains a link.
- The message for a mistake in FILE has FILE as it was typed. FOLDER is named alone only if it's the
  one at fault.
- "In place" means the same name, so a stamped file's other hard links keep the old bytes.
- The user needs to be able to write a file that's to be stamped, and its folder. A dry run checks
  that only with `--all`.
- Another user's file becomes yours when you stamp it, unless you're root. For rule 12, a chown that
  comes before that file's check counts as one before the run.
- A chmod just after a save may also be reported as a change of permissions, though it's kept.
- A stamped file loses its `security.ima` attribute, which was a hash of the old contents. Unless
  you're root, it also loses the attributes that only root can set.
- If the file changes between the command's read and the scanner's, the exit code is 2, even in a
  dry run, and nothing is saved.
- If FOLDER changes before the checks of `--all` end, that's the only problem named, even in a dry
  run. On one FILE, it's named in place of a scan that fails. A change after the last save needn't
  stop a run from succeeding.
- A file with no placeholders keeps its modification time.
- If the disk fails during a save, the exit code is 2, even if the file was stamped. Running the
  command again finishes the job.

With `--all`:
- A link, pipe, socket or device isn't counted among the files. A killed save's `.NAME.….saving~`
  file is passed over in the same way. Each name of a file with hard links is stamped, unless it's
  skipped.
- A `--skip` has to be spelled as the folder lists it, even on a disk that ignores case. Its `.`
  parts and extra slashes are ignored, so a file's name may end with `/` too.
- If a `--skip` is wrong, the run names each wrong one, and reads no file.
- A file with a problem gets the one reason that a run on it alone would give. If it has
  placeholders and isn't open for writing, it gets another line if it can't be written, and another
  if its folder can't.
- No save is tried beforehand. The system is only asked whether each file and its folder can be
  written. So a save can still be denied partway if the user can't keep its file's group, or if the
  file is in a sticky folder and is another user's or has a second hard link.
- A folder that can't be listed is put in order by its own name, so `a` precedes `a.txt`.
- Just before its save, a file has to be a regular file that no link leads to, have the bytes that
  were checked, and still pass the checks of its mode, its capabilities and its writers. Files with
  no placeholders aren't looked at again.
- The report is printed when the saving ends, so a run that's killed prints none. If a save fails
  and the report is lost too, the exit code is 2.
