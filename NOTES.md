# Notes

## Open questions
- Does a path in an interpreter's argument make a link needed, as in `#!/usr/bin/nice /lab/pins/py`?
  I took it that it does, since it's a path on a #! line, and no report would show the tool break.

## Rules that must always hold
1. No program that's found is ever run, and nothing on the disk is changed.
2. The winner is the first copy on the search list that can be executed. A broken link or a file
   without execute permission never wins.
3. Two paths to one file are no conflict: neither hides the other, benches don't differ by them, and
   either one satisfies a want.
4. A list that `order` proposes has just the bench's folders, and selects every wanted copy.
5. I'm only told that my wants contradict each other if no order satisfies them, or for `pin` no
   folder of links, and each want that's named is needed for the contradiction.
6. What couldn't be seen is never passed off as not being there.
7. Once `pin`'s script has run and its lists are in use, every wanted copy wins, and each command
   runs just what `pin` showed, or what it ran before if it wasn't shown.
8. No name or path, however odd, makes the script do anything but make the folder and its links. It
   never deletes or overwrites anything but a symbolic link in that folder.
9. Each link that `pin --needed` plans has the text that it would have without `--needed`.
10. With an absolute folder, each list that `pin` proposes begins with an absolute path to it.
11. If the script exits with 0 having made or changed anything, the folder holds just the planned
    links, and each leads to an executable file.
12. Wherever the script is cut short, it does all of its work or none of it.

## Other rules that a user would notice
- Two paths are one file if they have the same device and inode. Identical contents aren't enough.
- A want is for a file, by any path to it, and applies to every bench. `order` reports a wanted copy
  that's in none of a bench's folders, and doesn't add a folder for it.
- All benches are taken to see the same files. The survey is of the machine that the program runs
  on, with the rights of the user who runs it.
- Only a regular file wins, as for env. A named pipe with execute permission is skipped, though bash
  would stop at it.
- A script wins even if its interpreter is missing, as in bash, and is reported as unable to start.
  A tool that's started by `execvp` may get the next copy instead.
- An empty entry in a search list is the working folder. That and any other relative folder gets a
  warning. Relative folders, interpreters and wanted paths start from where the program is run.
- A folder that's repeated in a search list counts once, and a proposed order has it once.
- A folder that's missing or can't be entered gets a warning, holds nothing, and stays in a proposed
  order. Warnings go to standard error, and don't change the exit code.
- A link, an interpreter or a wanted path that leads into a folder that can't be entered gets a
  warning too, and never wins.
- A folder that can be entered but not listed gets a warning, and is searched for every command
  that's known from another folder, a want, a script or the command line.
- `diff`, `order` and `pin` warn of each winner whose interpreters aren't all known, because a file
  can't be read or env isn't followed. It may differ in a way that they don't show. There's no
  warning for a #! line that goes through another program, as `env -S nice python` does.
- Any other failure to examine a file, such as a disk's error, ends the run with no report.
- A command's name has to match a folder's listing exactly, even on a disk that ignores case.
- `#!/usr/bin/env NAME` is searched for on the bench's own list, as env does it: a copy whose
  interpreter or loader is missing is passed over, and a loop of links ends the search, even if it's
  the folder that loops.
- `env -S` is followed unless an option, a quote, a variable or `PATH=` comes before or in the
  command. Then a note says that the rest is unknown, as it does if env is a script other than the
  one that a single-program coreutils installs.
- A winner is said to fail if it's an ELF program whose loader can't be executed, or a binary file
  that's no ELF program at all, even where wine would start it. A loader only gets a `via` row when
  it's at fault.
- A winner also fails if the file ends, or has a NUL, before its #! line names anything, and env
  passes over it. If a newline or the file's 255th byte comes first, a shell reads it instead.
- `diff` shows benches that agree together, with the paths that the first of them uses.
- A proposed order keeps other commands' copies where the wants allow. Commands that ask the same of
  the order are kept together, the largest such group first. So no further group could be kept as
  well, though another choice might change fewer commands. After those, it keeps the interpreters
  that env finds.
- Where `order` has to move a folder forward, for a want or to keep another command's copy, it takes
  an absolute entry for that folder over a relative one. The relative one stays behind all that came
  before it. A list that works as it stands is kept, even if it works through a relative entry.
- Each want appears in at most one contradiction, and the wants that appear in none can all be met.
  Dropping one want from each contradiction may reveal another.
- Names are quoted for bash, with `\xNN` for control characters and bytes that aren't UTF-8.

### Pinning
- Without `--needed`, the folder is to hold one link for each wanted command, whichever benches are
  chosen. A link's text is the path in the command's first want, with the working folder's real path
  before a relative one.
- With `--needed`, a command gets a link if some bench would get another file, or none, without it.
  That's judged on the proposed lists and the disk as it will be, with the other planned links. So a
  copy that only wins through a link that's to go doesn't count. If any want for the command has an
  absolute path, its copy also has to win with all of the bench's relative entries left out.
- If commands' copies lead through each other's links in a circle, there may be no such plan. Then a
  command may get a link for another's sake, but none that could be left out with every want met.
- A wanted command's link is also needed if a path on a #! line leads through it, on the way to
  starting any bench's winner, whether or not the link is there today. That includes a script that
  env tries and would pass over. If the link would hide the very script that needs it, it's planned,
  and so are any others that the script needed.
- A link that's only used in some other way, as by env's search, another link or a program's loader,
  isn't needed. What its removal breaks is shown like any other change.
- A bench's proposed list is the folder and then its own. If an entry will lead to the folder once
  that's made, the first such entry moves to the front instead. A relative entry only counts if the
  folder's path is relative too.
- `was` is about today's disk and list. `wins` and `also changes` are about the proposed list, on
  the disk as it will be. The warnings cover both, and also name a loader that will be another file.
- A want can't be pinned if its file can't be executed today, even if a planned link would mend its
  path. Nor can it if no link can have its name, as with `..`.
- Of the other wants, each contradicts the earliest one that names a different file for its command
  and isn't in a contradiction yet.
- If there are no such problems, a want is still reported if its planned link wouldn't reach the
  file, as when it would be one link more than Linux follows. `--needed` skips a command that needs
  no link, even if its link wouldn't work.
- The folder is refused if its path is empty, has a colon or has no parent, if it can't be listed
  and entered, or if it holds anything but symbolic links. So is a wanted path, or the folder's own,
  that leads through a link in the folder.
- If `--script` exits with 1 and still prints a script, standard error has a line for each bench and
  command that the report would show failing once the links are made.
- The script goes by the folder's real path, and stops if that has come to lead elsewhere. It takes
  `ln` and the like from the system's own folders, and not from PATH.
- Before it changes anything, the script stops at a wanted path that no longer leads to an
  executable file, or has come to lead through a link in the folder or too many links. It can't tell
  if the file has been replaced by another that may be executed.
- Everyone may enter and list a folder that the script makes, and who may write it follows the
  umask. A folder that's already there keeps its mode.
- The script only touches the names in the report, apart from those marked `skip`, and stops at one
  that's no longer a link. If anything else has appeared in the folder, it leaves that alone, and
  fails once the links are made.
