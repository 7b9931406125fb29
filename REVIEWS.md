# Reviews

## 2027-01-09, at "Describe skipping, and what's proved of it"
One bug was found, in the survey's ranks. Renaming, undoing and skipping lost nothing.

### Bug: a name that `eval` runs as code is ranked `harmless`

    mkdir -p t/ann t/bob
    touch 't/ann/()(sh x)' t/ann/notes t/bob/thesis
    echo 'rm -r ../bob' > t/ann/x
    misread t
    (cd t/ann; bash -c 'for f in *; do eval "rm $f"; done')

**The right answer** is `[code] "ann/()(sh x)"`, since README.md gives that rank when "a piece may be run
as shell code". The last line is README.md's own `eval` mishandling, and it removes the whole folder bob,
in both bash 5.2 and dash. `rm ()(sh x)` is a valid command that defines `rm` as a function, so the
script's next `rm` runs Ann's file. NOTES.md's list of what's code to `eval` leaves this case out too.

**The program** prints:

    [harmless] "ann/()(sh x)"
      rename to "sh_x"
      split, unquoted, xargs: in its folder, "()(sh x)" becomes "()(sh" "x)"
        no other entry is hit
      eval: in its folder, "()(sh x)" becomes (a broken command)
        no other entry is hit

So `--at-least own` lists nothing and exits with 0, and `--rename LOG --at-least code` leaves the name.
The name `() sh x` removes bob in dash too, and its `eval` is also called a broken command.

### For the owner to decide
Each of these was seen. None is counted as a bug, but each could hurt.
1. **A replacement can make a file live.** `shell.php;` became `shell.php`, `.htaccess ` became `.htaccess`,
   and `.ssh/authorized keys` became `.ssh/authorized_keys`. That could get a name past an upload filter.
   Should README.md warn of it, or should such names be kept?
2. **`--skip .config` doesn't protect a `.config` that's a link,** as dotfile managers make it. With
   `.config -> dotfiles/config`, Chrome's `Login Data` was renamed, with `1 skipped.` and exit code 0.
   NOTES.md has this rule, but README.md doesn't. Should what a skipped link leads to be skipped too?
3. **A link that comes back through a link outside can break, even if it spells out FOLDER's last name.**
   With FOLDER as `export/home`, and `home/ann -> ../export/home/u1/ann` outside it, a link in the tree to
   `…/home/ann/My Notes` broke, with exit code 0. You've settled that renaming doesn't look outside, but
   README.md said that such a link was safe. It now says otherwise. Does that change your answer?
4. **A forgotten NAME swallows the next option, unless that's `--dry-run`.** Both
   `--rename LOG --skip --at-least=folder t` and `--rename LOG --skip --help t` renamed every finding.
   Should the tool's other options be refused there too?
5. The gaps that README.md already gives are real:
   - A folder that was renamed during a survey hid a `folder` finding, with exit code 0.
   - Renaming broke a link in a folder that couldn't be listed (exit code 3), and git saw a renamed file
     as deleted, even with `--skip .git` (exit code 0).
   - `--at-least other` exits with 0 for `bob;` beside the folder bob.
   - `ann/sub/my thesis` is `harmless`, though a script that runs in `ann` would hit the folder `ann/thesis`.
   - A thousand names that are made to be slow took 16 s.

### What else was tried
- 3,000 random real trees, with links, 255-byte names, bytes that aren't UTF-8, and skips. The dry run
  matched the real one, no working link or skipped name changed, and undoing brought every name back.
- test/real_shells.py on 120 trees in place of 8.
- Odd command lines. A LOG or FOLDER that's reached through a link, isn't UTF-8 or begins with a dash. A
  log that's cut short, empty, piped in or for another folder, and logs for one folder inside another.
- Renaming 40,800 names with SIGINT, SIGTERM or SIGKILL partway, and two runs at once, and then undoing.
- Folders that can't be listed, searched or changed, a full or closed output, and 600 nested folders with
  20 file descriptors. A dry run doesn't foresee that a sticky folder will refuse a rename.
- Wildcards in ordinary names. 20,000 names like `Lecture 1 [id].mp4` in one folder took 3 s, or 8 s in
  Cyrillic. One folder `My Site [old]` with 100,000 files, among 20,000 homes, took 9 s even though the
  files were skipped.

NFS, power cuts, and a folder that's moved out at the moment of a rename weren't tried.
