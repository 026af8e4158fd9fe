# Notes

## Open questions
- **Does a script win if its interpreter is missing?** The spec only rules out broken links and files
  without execute permission. Here it wins and is reported as unable to start, which is what bash
  does. The C library's `execvp` moves on to the next copy, so a tool that's started that way may
  get a copy that's shown as hidden.
- **May a proposal add folders to a bench?** The spec says "a folder order", so it only reorders the
  bench's own. A wanted copy that's in none of them is reported.
- **Are the benches separate machines?** They're taken to see the same files. The survey is of the
  machine that the program runs on, with the rights of the user who runs it.
- **Do the benches run programs for other systems, through qemu or wine?** `binfmt_misc` rules
  aren't read. So a Windows program is said to fail even where wine would start it, and an ELF
  program for another processor is shown as starting, if its loader is there or it needs none, even
  where nothing can run it. The alternative is to read those rules and check the processor.
- **Should `diff` warn of a #! line that goes through another program,** as `env -S nice python`
  does? It stops at `nice` without a word, and so can miss a different python. The alternative is a
  list of such programs to follow or to warn of.
- **Does a named pipe with execute permission win?** Here only a regular file does, as for env. bash
  stops at the pipe, and never reaches the copy that's shown as winning.

## Rules that must always hold
1. No program that's found is ever run, and nothing on the disk is changed.
2. The winner is the first copy on the search list that can be executed. A broken link or a file
   without execute permission never wins.
3. Two paths to one file are no conflict: neither hides the other, benches don't differ by them, and
   either one satisfies a want.
4. A proposed order has just the bench's folders, and selects every wanted copy.
5. I'm only told that my wants contradict each other if no order satisfies them, and each want
   that's named is needed for the contradiction.
6. What couldn't be seen is never passed off as not being there.

## Other rules that a user would notice
- Two paths are one file if they have the same device and inode. Identical contents aren't enough.
- A want is for a file, by any path to it, and applies to every bench.
- An empty entry in a search list is the working folder. That and any other relative folder gets a
  warning. Relative folders, interpreters and wanted paths start from where the program is run.
- A folder that's repeated in a search list counts once, and a proposed order has it once.
- A folder that's missing or can't be entered gets a warning, holds nothing, and stays in a proposed
  order. Warnings go to standard error, and don't change the exit code.
- A link, an interpreter or a wanted path that leads into a folder that can't be entered gets a
  warning too, and never wins.
- A folder that can be entered but not listed gets a warning, and is searched for every command
  that's known from another folder, a want, a script or the command line.
- `diff` and `order` warn of each winner whose interpreters aren't all known, because a file can't
  be read or env isn't followed. It may differ in a way that they don't show.
- Any other failure to examine a file, such as a disk's error, ends the run with no report.
- A command's name has to match a folder's listing exactly, even on a disk that ignores case.
- `#!/usr/bin/env NAME` is searched for on the bench's own list, as env does it: a copy whose
  interpreter or loader is missing is passed over, and a loop of links ends the search, even if it's
  the folder that loops.
- `env -S` is followed unless an option, a quote, a variable or `PATH=` comes before or in the
  command. Then a note says that the rest is unknown, as it does if env is a script other than the
  one that a single-program coreutils installs.
- A winner is said to fail if it's an ELF program whose loader can't be executed, or a binary file
  that's no ELF program at all. A loader only gets a `via` row when it's at fault.
- `diff` shows benches that agree together, with the paths that the first of them uses.
- A proposed order keeps other commands' copies where the wants allow. Commands that ask the same of
  the order are kept together, the largest such group first. So no further group could be kept as
  well, though another choice might change fewer commands. After those, it keeps the interpreters
  that env finds.
- Each want appears in at most one contradiction, and the wants that appear in none can all be met.
  Dropping one want from each contradiction may reveal another.
- Names are quoted for bash, with `\xNN` for control characters and bytes that aren't UTF-8.
