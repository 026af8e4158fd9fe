# Notes

## Open questions
- **Does a script win if its interpreter is missing?** The spec only rules out broken links and files
  without execute permission. Here it wins and is reported as unable to start, which is what bash
  does. The C library's `execvp` moves on to the next copy, so a tool that's started that way may
  get a copy that's shown as hidden.
- **May a proposal add folders to a bench?** The spec says "a folder order", so it only reorders the
  bench's own. A wanted copy that's in none of them is reported.
- **Are the benches separate machines?** They're taken to see the same files. The survey is of the
  machine that the program runs on, with the rights of the user who runs it.

## Rules that must always hold
1. No program that's found is ever run, and nothing on the disk is changed.
2. The winner is the first copy on the search list that can be executed. A broken link or a file
   without execute permission never wins.
3. Two paths to one file are no conflict: neither hides the other, benches don't differ by them, and
   either one satisfies a want.
4. A proposed order has just the bench's folders, and selects every wanted copy.
5. I'm only told that my wants contradict each other if no order satisfies them, and each want
   that's named is needed for the contradiction.
6. What couldn't be seen is never passed off as not being there.
