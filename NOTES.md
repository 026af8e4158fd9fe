# Notes

## Rules that must always hold
1. No program that's found is ever run, and nothing on the disk is changed.
2. The winner is the first regular file on the search list that may be executed. A broken link, a
   file without execute permission or a named pipe never wins, though bash would stop at the pipe.
3. Two paths to one file are no conflict: neither hides the other, benches don't differ by them, and
   either one satisfies a want. One file means one device and inode, and not just equal contents.
4. A list that `order` proposes has just the bench's folders, and selects every wanted copy. A
   wanted copy that's in none of those folders is reported.
5. Wants are only said to contradict each other if no order satisfies them, or for `pin` no folder
   of links. Each want that's named is needed for its contradiction, and is in no other.
6. What couldn't be seen is never passed off as not being there.
7. Once `pin`'s script has run and its lists are in use, every wanted copy wins. Each command has
   the winner and the interpreters that `pin` showed, or those that it had before if it wasn't
   shown. This only covers the interpreters that the program follows, so not one behind `nice`.
8. No name or path, however odd, makes the script do anything but make the folder and its links. It
   never deletes or overwrites anything but a symbolic link in that folder.
9. Each link that `pin --needed` plans has the text that it would have without `--needed`.
10. With an absolute folder, each list that `pin` proposes begins with an absolute path to it.
11. If the script exits with 0 having made or changed anything, the folder holds just the planned
    links, and each leads to an executable file.
12. Wherever the script's text is cut short, it does all of its work or none of it.

## Other rules that a user would notice

### The survey
- All benches are taken to see the same files. The survey is of the machine that the program runs
  on, with the rights of the user who runs it.
- A folder that's repeated in a search list counts once, and a proposed order has it once.
- A command's name has to match a folder's listing exactly, even on a disk that ignores case.
- A folder that's missing or can't be entered holds nothing. A link, an interpreter or a wanted path
  that leads into one that can't be entered can't be executed.
- A folder that can be entered but not listed is searched for every command that's known from
  another folder, a want, a script or the command line.
- Any other failure to examine a file, such as a disk's error, ends the run with no report.

### Starting a winner
- A script wins even if its interpreter is missing, as in bash, and is reported as unable to start.
  A tool that's started by `execvp` may get the next copy instead.
- A winner also fails if it's an ELF program whose loader can't be executed, or a binary file that's
  no ELF program at all, even where wine would start it. A loader only gets a `via` row when it's at
  fault.
- So does a file that ends, or has a NUL, before its #! line names anything. If a newline or the
  file's 255th byte comes first, a shell reads it instead.
- `#!/usr/bin/env NAME` is searched for on the bench's own list, as env does it. A copy is passed
  over if its interpreter or loader is missing, or if it fails by naming none. A loop of links ends
  the search, even if it's the folder that loops.
- `env -S` is followed unless an option, a quote, a variable or `PATH=` comes before or in the
  command. Then a note says that the rest is unknown, as it does if env is a script other than the
  one that a single-program coreutils installs.

### Reports and warnings
- Names are quoted for bash, with `\xNN` for control characters and bytes that aren't UTF-8.
- `diff` shows a group of benches with the paths that the first of them uses.
- Warnings go to standard error, and don't change the exit code. There's one for each folder that's
  relative or missing, or can't be entered or listed, and for each link, interpreter or wanted path
  that leads into a folder that can't be entered.
- `diff`, `order` and `pin` warn of each of today's winners whose interpreters aren't all known,
  because a file can't be read or env isn't followed. For a new winner of that kind, `order` gives a
  `note` row, but no warning. A #! line that goes through another program, as `env -S nice python`
  does, gets neither.
- `pin`'s warnings cover both today's disk and lists, and the proposed lists on the disk as it will
  be. They also name a loader that will be another file.

### Ordering
- A proposed order keeps other commands' copies where the wants allow. Commands that ask the same of
  the order are kept together, the largest such group first. So no further group could be kept as
  well, though another choice might change fewer commands. After those, it keeps the interpreters
  that env finds.
- An absolute entry moves forward in place of a relative one whether that's for a want or to keep
  another command's copy. The relative one stays behind all that came before it.
- Dropping one want from each contradiction may reveal another.

### Pinning
- Without `--needed`, the folder is to hold one link for each wanted command, whichever benches are
  chosen. A link's text is the path in the command's first want, with the working folder's real path
  before a relative one.
- If some entries of a bench's list will lead to the folder once that's made, it's the first of them
  that moves to the front. For an absolute folder, only absolute entries count.
- The folder is refused if its path is empty, has a colon, has no parent or leads through a link in
  the folder itself, or if it can't be listed and entered.
- A want can't be pinned if its file can't be executed today, even if a planned link would mend its
  path. Nor can it if no link can have its name, as with `..`. Of the other wants, each contradicts
  the earliest one that names a different file for its command and isn't in a contradiction yet.
- If there are no such problems, a want is still reported if its planned link wouldn't reach the
  file, as when it would be one link more than Linux follows. `--needed` skips a command that needs
  no link, even if its link wouldn't work.

### Pinning with `--needed`
- Whether a copy wins without its link is judged on the proposed lists and the disk as it will be,
  with the other planned links. So a copy that only wins through a link that's to go doesn't count.
- If commands' copies lead through each other's links in a circle, a command may get a link for
  another's sake, but none that could be left out with every want met.
- A path on a #! line makes a link needed whether or not the link is there today. That includes a
  path in the interpreter's argument, as in `#!/usr/bin/nice /lab/pins/py`, and one in a script that
  env tries and would pass over. If the link would hide the very script that needs it, it's planned,
  and so are any others that the script needed.
- A link that's only used in some other way, as by env's search, another link or a program's loader,
  isn't needed. What its removal breaks is shown like any other change.

### The script
- If `--script` exits with 1 and still prints a script, standard error has a line for each bench and
  command that the report would show failing once the links are made.
- The script goes by the folder's real path, and stops if that has come to lead elsewhere. It takes
  `ln` and the like from the system's own folders, and not from PATH.
- It also stops, before any change, at a wanted path that has come to lead through a link in the
  folder or too many links. It can't tell if the file has been replaced by another executable one.
- Who may write a folder that it makes follows the umask.
- It only touches the names in the report, apart from those marked `skip`, and stops at one that's
  no longer a link. If anything else has appeared in the folder, it leaves that alone, and fails
  once the links are made.
