# Reviews

## 2027-01-09, at "Describe skipping, and what's proved of it"
One bug was found, in the survey's ranks. Renaming, undoing and skipping lost nothing.

### Bug: a name that `eval` runs as code is ranked `harmless`

    mkdir -p t/ann t/bob
    touch 't/ann/()(sh x)' t/ann/notes t/bob/thesis
    echo 'rm -r ../bob' > t/ann/x
    misread t
    (cd t/ann; bash -c 'for f in *; do eval "rm $f"; done')

**The right answer** is `[code] "ann/()(sh x)"`, since README.md gives that rank when "a piece may be run
as shell code". The last line is README.md's own `eval` mishandling, and it removes the whole folder bob,
in both bash 5.2 and dash. `rm ()(sh x)` is a valid command that defines `rm` as a function, so the
script's next `rm` runs Ann's file. NOTES.md's list of what's code to `eval` leaves this case out too.

**The program** prints:

    [harmless] "ann/()(sh x)"
      rename to "sh_x"
      split, unquoted, xargs: in its folder, "()(sh x)" becomes "()(sh" "x)"
        no other entry is hit
      eval: in its folder, "()(sh x)" becomes (a broken command)
        no other entry is hit

So `--at-least own` lists nothing and exits with 0, and `--rename LOG --at-least code` leaves the name.
The name `() sh x` removes bob in dash too, and its `eval` is also called a broken command.

### For the owner to decide
Each of these was seen. None is counted as a bug, but each could hurt.
1. **A replacement can make a file live.** `shell.php;` became `shell.php`, `.htaccess ` became `.htaccess`,
   and `.ssh/authorized keys` became `.ssh/authorized_keys`. That could get a name past an upload filter.
   Should README.md warn of it, or should such names be kept?
2. **`--skip .config` doesn't protect a `.config` that's a link,** as dotfile managers make it. With
   `.config -> dotfiles/config`, Chrome's `Login Data` was renamed, with `1 skipped.` and exit code 0.
   NOTES.md has this rule, but README.md doesn't. Should what a skipped link leads to be skipped too?
3. **A link that comes back through a link outside can break, even if it spells out FOLDER's last name.**
   With FOLDER as `export/home`, and `home/ann -> ../export/home/u1/ann` outside it, a link in the tree to
   `…/home/ann/My Notes` broke, with exit code 0. You've settled that renaming doesn't look outside, but
   README.md said that such a link was safe. It now says otherwise. Does that change your answer?
4. **A forgotten NAME swallows the next option, unless that's `--dry-run`.** Both
   `--rename LOG --skip --at-least=folder t` and `--rename LOG --skip --help t` renamed every finding.
   Should the tool's other options be refused there too?
5. The gaps that README.md already gives are real:
   - A folder that was renamed during a survey hid a `folder` finding, with exit code 0.
   - Renaming broke a link in a folder that couldn't be listed (exit code 3), and git saw a renamed file
     as deleted, even with `--skip .git` (exit code 0).
   - `--at-least other` exits with 0 for `bob;` beside the folder bob.
   - `ann/sub/my thesis` is `harmless`, though a script that runs in `ann` would hit the folder `ann/thesis`.
   - A thousand names that are made to be slow took 16 s.

### What else was tried
- 3,000 random real trees, with links, 255-byte names, bytes that aren't UTF-8, and skips. The dry run
  matched the real one, no working link or skipped name changed, and undoing brought every name back.
- test/real_shells.py on 120 trees in place of 8.
- Odd command lines. A LOG or FOLDER that's reached through a link, isn't UTF-8 or begins with a dash. A
  log that's cut short, empty, piped in or for another folder, and logs for one folder inside another.
- Renaming 40,800 names with SIGINT, SIGTERM or SIGKILL partway, and two runs at once, and then undoing.
- Folders that can't be listed, searched or changed, a full or closed output, and 600 nested folders with
  20 file descriptors. A dry run doesn't foresee that a sticky folder will refuse a rename.
- Wildcards in ordinary names. 20,000 names like `Lecture 1 [id].mp4` in one folder took 3 s, or 8 s in
  Cyrillic. One folder `My Site [old]` with 100,000 files, among 20,000 homes, took 9 s even though the
  files were skipped.

NFS, power cuts, and a folder that's moved out at the moment of a rename weren't tried.

## 2027-01-09, at "Say plainly what the proofs take on trust, and which links renaming can break"
This looked where the review above didn't, and found three more bugs. That review's bug is still open.
The commands are for bash.

### Bug 1: a name that bash's `read` turns into another's is ranked `harmless`

    mkdir -p 't/ann lee'
    touch 't/ann lee/thesis' t/$'ann lee\x01 '
    misread t
    (cd t; find . -type f -name 'ann*' | while read f; do rm -r "$f"; done)

**The right answer** for the second name is `folder`, or `unchecked` since shells differ. The last line is
README.md's own `read` mishandling, in the bash 5.2 that it names. It's given only that file, and it
removes the whole folder `ann lee`, in both the C and the UTF-8 locale. Bash drops the `\x01` with the blank.

**The program** prints this, and `--at-least own` lists nothing and exits with 0:

    [harmless] "ann lee\x01 "
      …
      read: in its folder, "ann lee\x01 " becomes "ann lee\x01"
        no other entry is hit

In a UTF-8 locale, bash also misreads what follows the first byte of an unfinished character in the
middle of a name. README.md leaves that out only before a line break.

| Name | What bash does | What the program says |
|-|-|-|
| `$'J\\os\xc3\x01\xa9'` | `read f` gives `José`, and that folder was removed | `harmless` |
| `$'a\xe9\\\\'` | `read f` joins it to the next name, which should rank `unchecked` | `harmless` |
| `$'\x7f\xe9\x01'` | Even `IFS= read -r f` gives `$'\x7f\xe9'`, and that folder was removed | no finding |

Nobody types these by accident, but a student can make them on purpose.

### Bug 2: one folder with a `*` in its name makes a survey take minutes

    mkdir -p c/s{0..19999} 'c/s0/MNIST 28 * 28/data'
    (cd c/s0/MNIST*/data; seq -f %g.jpg 100000 | xargs touch)
    time misread c

**The right answer** is the same report in a few seconds. There are 120,002 names, and just one has a
wildcard. README.md gives 3 s for half a million, and warns of wildcards only by the thousand. With the
folder called `MNIST 28 x 28`, it takes 0.6 s.

**The program** takes 150 to 180 s, and prints nothing meanwhile. Its one finding lists no path below the
folder. With the name `*** OLD ***` it takes 82 s. `--rename LOG --dry-run --skip data` takes 160 s, though
all the files are skipped. The time grows with the files in the folder: 5,000 take 6 s. The review above
saw a mild case of this, with `[old]`.

### Bug 3: renaming breaks a link that names FOLDER and goes on from there

    mkdir -p export/hw/hw/hw
    ln -s export mnt
    touch 'export/hw/hw/My Notes'
    ln -s "$PWD/mnt/hw/hw/My Notes" export/hw/hw/link
    misread --rename log export/hw/hw

**The right answer** is `kept "My Notes": the link "link" needs it`. README.md says that a link which comes
back through a link outside is safe if "its target names FOLDER itself, by its last name, and goes on from
there", as this one does. NOTES.md says so too. It's also the answer without the empty, innermost `hw`.

**The program** prints `renamed "My Notes" to "My_Notes"` and exits with 0, and the link is broken. This
is rare, since the same name has to be above FOLDER and in it.

### For the owner to decide
Each of these was seen. None is counted as a bug, but each could hurt.
1. **A clash can pair a file with the wrong partner.** Beside an older `A_B.dbf`, `A B.shp` became `A_B.shp`
   and `A B.dbf` became `A_B-2.dbf`. So a program that pairs files by name now opens the wrong table.
   Likewise `My Photo.jpg` became `My_Photo-2.jpg`, but its `._My Photo.jpg` became `._My_Photo.jpg`.
   Should README.md warn of it?
2. **Undoing doesn't look at links.** A link that was made to a new name broke, with exit code 0. And a log
   that's undone again takes back a name that the student has since chosen, if it's the same as the
   replacement. Should README.md warn of either?
3. **Shell options aren't modeled, and README.md doesn't list that.** Under bash's `extglob`, the name `!(a)`
   expands to the rest of its folder, and `+(bob)` to the folder bob. Both rank `harmless`.
4. **A student can stop a name from being renamed,** even another student's, by making a link to it. It's
   reported as `kept`, but only removing the link or renaming by hand gets past that.

### What else was tried
- 3,100 names that the survey calls safe or suggests, with every byte, through seven mishandlings in dash
  and in bash under both locales. 4,500 more, with control bytes, broken UTF-8, quotes and blanks, each
  beside a folder with the name that a real shell made of it. Only bug 1 came of those.
- `eval` on paths from the top, with quotes, braces and wildcards across several names, in 60 random trees.
  No path hit anything worse than its rank allows.
- Pipes, sockets, hard links, a link to itself, a 4,095-byte target, the largest user id and file size,
  and times at both ends of 64 bits. Names, FOLDER, LOG and NAME with the characters that Stet uses to
  escape bytes. Renaming and then undoing brought back every name.
- Replacements in Hindi, Thai and Persian, and with emoji or combining accents.
- A forgotten or empty LOG or FOLDER, `-` for either, and a NAME with a comma, `=` or `@`.

Mount points, NFS, other shells and other versions of bash weren't tried.
