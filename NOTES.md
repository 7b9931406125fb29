# Notes

## Open questions
- **Whose is a file?** The spec doesn't say, so a file is somebody else's when its user id differs
  from that of the misread entry. In a tree that one account owns throughout, such as an upload
  service's, hits on other students' files are still listed, but rank as `own`.
- **Unique where?** A replacement is unique in its folder, which is what a rename needs. Two
  students' `My Essay.doc` both become `My_Essay.doc`.

## Rules that must always hold
1. The survey changes nothing, and never hands a name to a shell or any other program.
2. No name reaches my terminal with a raw control character in it.
3. When it says that another file would be hit, that file really exists, and isn't the one meant.
4. A suggested name never collides with a name in its folder, or with another suggestion there.
5. A suggested name passes through every modeled mishandling unchanged.
6. The worst findings come first, and a hit on somebody else's file or on a whole folder is never
   ranked as anything less.
7. What it couldn't look at is never passed off as harmless.
