# Notes

## Open questions
- **Whose is a file?** The spec doesn't say, so a file is somebody else's when its user id differs
  from that of the misread entry. In a tree that one account owns throughout, such as an upload
  service's, hits on other students' files are still listed, but rank as `own`.
- **Whose fault is a piece?** A piece of a folder's name can do more harm on a path below it, as when
  that path has another owner. If that path has a misread name of its own, the harm is listed there,
  though it's the folder that needs renaming. That seemed safer than leaving it out.
- **Unique where?** A replacement is unique in its folder, which is what a rename needs. Two
  students' `My Essay.doc` both become `My_Essay.doc`.
- **Should "can't tell" rank below a known hit?** `bob;` under `eval` and `[^b]ob` under dash both hit
  the folder bob, but rank as `code` and `unchecked`, so `--at-least other` leaves them out. The
  alternative is to rank those two above `other`, along with every `Q&A.doc`.
- **Are more mishandlings wanted?** These aren't modeled: a script that runs in a folder between the
  top and the name, a disk that ignores case, a locale's own order in a range, and bash 5.2's `read`
  in a UTF-8 locale, which joins a Latin-1 `café` to the next line. So that name isn't a finding, and
  nor is one whose only fault is a control character.
- **Must it cope with a student who fights it?** One who renames a folder during the survey can keep it
  from being seen, with exit code 0, so survey a snapshot if that matters. One can also slow it down,
  as README.md says. A limit on work would stop that, but would turn known hits into `unchecked`.

## Rules that must always hold
1. The survey changes nothing, and never hands a name to a shell or any other program.
2. No name reaches my terminal with a raw control character in it.
3. When it says that another file would be hit, that file really exists, and isn't the one meant.
4. A suggested name never collides with a name in its folder, or with another suggestion there.
5. A suggested name passes through every modeled mishandling unchanged.
6. The worst findings come first, and a hit on somebody else's file or on a whole folder is never
   ranked as anything less.
7. What it couldn't look at is never passed off as harmless.

## Other rules
- The report describes the tree as it was read. An entry that's removed later may still be named.
  One that's made or renamed during the survey may be missed, with all that's in it. A folder that's
  given up halfway is named on standard error, but not the folders in it that were given up with it.
- The script is taken to run as root, on a disk where case matters. FOLDER's own name isn't surveyed.
- Nothing outside FOLDER is read. The folders above it are known to exist, so `..` can hit one, and
  an absolute path can lead back in.
- A piece that names a link hits both the link and what it leads to, since commands differ.
- A piece with a leading dash counts as an option and is also looked up, since it may follow `--`.
  A lone `-` is an option only when it's the whole name.
- Wildcards match what they would in old shells: `.*` matches `.` and `..`, and `?` matches a byte
  or a whole character. A range goes by the characters' numbers, as in the C locale.
- A set that shells read differently ranks at least `unchecked`: one that begins with `^`, has `[:`,
  `[=` or `[.` in it, has a range from ASCII to beyond it, or is closed only to some of them. The
  hits that are listed for it take `^` to negate, and classes such as `[[:alpha:]]` to be ASCII.
- A pattern of more than 4,095 bytes isn't expanded, and ranks as `unchecked`.
- A final backslash joins a name to the next in a listing. Which that is depends on the script, so
  the name ranks at least `unchecked`.
- To `eval`, a name is code if it has a line break, one of ``$`;&|<>``, a `~` after a blank, `=`, `:`
  or nothing, or a `}` that may close a list, even in quotes. So is a word that has both a wildcard and
  a quoted sign, as `'*'?` does. The survey doesn't work out what code would do.
- Harm that a folder's name does to the paths below it is listed under that folder. A misread name
  below is given it too, if it may be worse there or can't be checked.
- A name that spoils paths ranks at least `unchecked` if some of those paths couldn't be listed. An
  entry that couldn't be examined is taken for a folder that couldn't be listed.
- A reading from the top is listed only if it does some harm that the finding doesn't have yet.
  For a path below the name, only that harm and the reading's worst are listed.
- A name that no mishandling changes isn't a finding, even if it has a control character in it.
- A replacement keeps ASCII letters and digits, `._-+` and visible characters beyond ASCII. Words are
  joined with `_`, a clash gets `-2` before the extension, and a name with nothing left is `unnamed`.
  Names that differ only in ASCII case count as a clash.
- In a folder that could be listed only in part, a replacement avoids only the names that were seen,
  and the report warns that it may be taken.
- The summary counts all findings, including those that `--at-least` leaves out.
