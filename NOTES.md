# Notes
README.md explains the terms.

## Rules that must always hold
1. A survey or a dry run changes nothing. No name is ever handed to a shell or any other program.
2. No name reaches my terminal with a raw control character in it.
3. When it says that another file would be hit, that file really exists, and isn't the one meant.
4. A suggested name never collides with a name in its folder, or with another suggestion there. It passes
   through every modeled mishandling unchanged, even if it was shortened.
5. The worst findings come first, and no harm is played down. Whichever name a harm is put down to, the full
   report lists it at no lower a rank, unless that name is skipped. So a hit that it has found on somebody
   else's file or on a whole folder is never ranked as anything less, and a folder ranks at least as high as
   the harm of any piece that's cut off in its name.
6. What it couldn't look at is never passed off as harmless. Nor, unless it's skipped, is a name that a
   modeled mishandling runs as code, or turns into another entry's name.
7. Renaming and undoing never replace or lose an entry, and change nothing outside FOLDER but LOG. That holds
   whatever LOG says, and even if a student makes files, or swaps a folder for a link, meanwhile.
8. LOG is safely on disk before anything is renamed, and only its owner can read it. If nothing else has
   touched the tree, undoing brings back every name exactly, even if either run was killed partway.
9. A link that the survey saw working leads to the same entry after renaming.
10. A skipped name is never renamed, and never gets a finding.

Renaming doesn't refuse a disk such as NFS, where rules 7 and 8 have the gaps that README.md gives.

## Other rules
### Reading the tree
- The report describes the tree as it was read. An entry that's removed later may still be named, and one
  that's made or renamed meanwhile may be missed, with all that's in it. A folder that's given up halfway is
  named on standard error, but not the folders in it that were given up with it.
- Nothing outside FOLDER is read but LOG. The folders above it are known to exist, so `..` can hit one, and an
  absolute path can lead back in. FOLDER's own name isn't surveyed.

### What pieces do
- The script is taken to run as root.
- A piece that names a link hits both the link and what it leads to, since commands differ.
- A piece with a leading dash counts as an option and is also looked up, since it may follow `--`. A lone `-`
  is an option only when it's the whole name.
- Wildcards match what they would in old shells: `.*` matches `.` and `..`, and `?` matches a byte or a whole
  character. A range goes by the characters' numbers. A pattern of more than 4,095 bytes isn't expanded, and
  ranks as `unchecked`.
- Shells are taken to differ on a set that begins with `^`, has `[:`, `[=` or `[.` in it, has a range from
  ASCII to beyond it, or is closed only to some of them. The hits that are listed for it take `^` to negate,
  and classes such as `[[:alpha:]]` to be ASCII.
- A name ends partway through a character if its last bytes are one from C2 to FD, and fewer continuation
  bytes than that calls for. For such a name, and for one that bash may garble, the finding lists the hits
  that other shells would make. Neither fault in a folder's name spoils the paths below it.
- Shells' `read` differ on a name that ends in quoted characters: dash makes `a b` of `a b \x`. The pieces are
  bash's. The other word is tried only for a name of one line, and only in its folder, never on a path from
  the top.
- To `eval`, a name is code if it has a line break, one of ``$`;&|<>``, a `~` after a blank, `=`, `:` or
  nothing, or a `}` that may close a list, even in quotes. So is a word that has both a wildcard and a quoted
  sign, as `'*'?` does, and a name that begins with `(` and then `)`, with any blanks before or between them.
  The survey doesn't work out what code would do.

### Which name is blamed
- Besides the folders that cut it off, a piece of a path counts against the last name that spoils the path,
  unless it ends before that name begins. A piece that a name's own first blank cuts off, as `./ann/` is in
  `./ann/ a`, ends in that name.
- Code that spoils a whole path isn't cut off anywhere, and counts against the first name whose path has it.
  Being joined to the next name counts only against the path's last name.
- An entry that couldn't be examined is taken for a folder that couldn't be listed. If a folder spoils the
  paths in an unread part and a later name does too, the folder is `unchecked` only if it cuts off a piece
  that may go on into them, or that isn't a plain word which hits nothing.

### What's listed
- A path from the top, or the other word of a shell's `read`, is listed only if it does some harm that the
  finding doesn't have yet. For a path below the name, only that harm and the path's worst are listed. A hit
  that's listed as `other` may not be listed again for a path to which it's `own`.
- The summary counts all findings, including those that `--at-least` leaves out.
- A folder answers for the skipped paths below it too.

### Replacements
- A replacement keeps ASCII letters and digits, `._-+` and visible characters beyond ASCII. Words are joined
  with `_`, and a name with nothing left is `unnamed`.
- A clash gets `-2` before the extension. The number goes before `.tar`, in lower case, if just one more
  extension follows it and the name doesn't begin with it. Names that differ only in ASCII case clash. In a
  folder that was listed only in part, only the names that were seen can clash.
- A clash is numbered as if the skipped names were to be replaced too, and a replacement may be a NAME that's
  skipped.

### Links
- A link needs each name that's looked up on the way to its target, those of other links included. A broken
  link needs none, and may begin to work if it names a replacement.
- A link that leads out of the tree, or into an unread part, is taken to work, and needs the names that it
  passes until then. From each later part of its target that's FOLDER's last name, real or as typed, it also
  needs those that it would pass from there.
- Of several links that need a name, the first in the tree is named. A link is the reason that's given even
  if the name's folder wasn't listed in full.

### Renaming and undoing
- A dry run refuses a LOG that exists or is inside FOLDER, and foresees a folder that it may not change. It
  doesn't foresee that LOG can't be written, or that a sticky folder will refuse a rename.
- LOG has the renames that then failed too, and is written even if there are no renames. A path for it is
  refused if it leaves FOLDER by a link.
- A run that's killed may have renamed more than it printed. Totals have commas, as in `186,000 renamed`.
- If a folder has both its names, undoing looks for each name in it under the new one, and then under the
  old. It follows no link, so what was below a folder that's now a link is under neither name.
- With `--rename` or `--undo`, an option that's given twice is refused, except `--skip`.
