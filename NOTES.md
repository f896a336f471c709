# Notes

## Open questions
- **What does a placeholder look like?** SPEC.md doesn't say. It's `[@VERSION@]`, `[@DATE@]` or
  `[@COMMIT@]`, with any number of underscores after the name to make room.
- **Should a stamped file be stampable again?** A value replaces its whole placeholder, so it isn't.
  A second run finds no placeholders, and the first run's values stay.
- **Is a file with no placeholders an error?** It isn't, since most generated files have none. The
  report says so, and the exit code is 0.
- **Does "in place" mean the same inode?** It's taken to mean the same name. The file is replaced in
  one step, so that a crash can't leave it half stamped. Another hard link keeps the old bytes.
- **Should a file with capabilities, or with a setuid, setgid or sticky bit, be stamped?** The
  replacement wouldn't have them, so the file is left untouched and the exit code is 2, even in a
  dry run. Set them after stamping.
- **Should the scanner read the file itself?** SPEC.md advises it, so it does. But its sandbox can't
  be given a FOLDER that's `/`, has HOME below it, is in /dev (even /dev/shm), or has a line feed in
  its name. Nor does it have root's right to read another user's private file. Each of these is exit
  code 2. Handing Python the bytes, with no access to the folder, would lift them all.

## Rules that must always hold
1. A stamped file has the same size as before, and every byte outside the reported ranges is
   unchanged.
2. A file with a range that overlaps another, or isn't wholly inside the file, is refused and left
   untouched.
3. A value is never truncated. Each range gets its whole value, padded to the range's length, or
   else the file is refused and left untouched.
4. A dry run writes nothing, and shows the same report as a real run.
5. A file is never left half stamped, whatever fails.
6. The scanner can't change any file.
7. The ranges come from the same file, with the same contents, as the one that's saved.

## Other rules
- All three values are required, even if the file doesn't use them. The date is never taken from the
  clock, so that a build can be repeated.
- A version or a commit can't be empty or have control characters, and has to be UTF-8. It's written
  as it is, with no escaping for the file's own syntax.
- Placeholders are found only as ASCII bytes, so those in UTF-16 text aren't.
- An empty range is bad, and so are ranges that aren't in the file's order.
- A bad range means a bug in the scanner, so a call stack is printed before the refusal.
- FILE can't be absolute or lead out of FOLDER. A link that stays inside is followed, and remains a
  link.
- A stamped file keeps its permissions, and the user needs to be able to write it and its folder. A
  dry run doesn't check that.
- Another user's file becomes yours when you stamp it, unless you're root.
- A stamped file loses its `security.ima` attribute, which was a hash of the old contents.
- If the file changes between the command's read and the scanner's, the exit code is 2, even in a
  dry run, and nothing is saved.
- If a file with placeholders is open for writing, the exit code is 2, even in a dry run.
- A file with no placeholders isn't rewritten, so it keeps its modification time.
- If the disk fails during the save, the exit code is 2 and the file may be the old one or the
  stamped one. Running the command again finishes the job.
- A run that's killed while it saves may leave a hidden `.NAME.….saving~` file beside the file.
  Running the command again removes it.
