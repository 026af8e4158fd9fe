# Reviews

## 2027-01-07, of dcae126
I found no wrong answer that the documents rule out, no lost data and no panic. One job is too slow.

### What I tried
- 4,000 random labs of one to three benches, pinned with and without `--needed`. Their links, #!
  lines and search lists led through the folder of links, in chains and circles too. After running
  each script, I compared the report with what bash really ran, took each link away in turn, and
  pinned again. All agreed.
- 46 odd names, each as a command, a folder, a bench and the folder of links: quotes, globs, dashes,
  control characters, bytes that aren't UTF-8, and 255 bytes. Each script was run four times.
- Paths and #! lines that end in `/` or `/.`, or lead into /dev and /proc. A chain of 40 links.
  Folders that can't be entered or listed. A real system's own commands.
- Lab files with CR LF, a byte-order mark or a `#` inside a word, and ones read through a link or a
  pipe. A report piped back in, a full disk for the output, and `--needed` where it isn't allowed.
- Tools being replaced and deleted during 300 surveys. Four stopped with exit 2 and named the file.
- Labs of 10,000 commands, with 300 to 10,000 wants.

### Bugs
**1. `order` takes minutes on a large lab that lists every tool as a want.**
- Input: six folders, gen1 to gen6, each with its own copy of the programs t0 to t9999. There are 20
  benches, each with all six folders in some order. t0 to t4999 are wanted from gen4, and the rest
  from gen5. Run `whichtool order LAB`.
- Right answer: the contradictions, in seconds. README.md says that with 10,000 commands "`order`
  takes about a second for each bench", and doesn't say that the number of wants matters. The lab
  lists every tool that it cares about as a want (TICKET.md), and `pin` takes 4.5 s on the same
  file.
- What it did: it printed them after 517 s. One such bench takes 1 s with 1,000 wants, 3 s with
  3,000 and 29 s with 10,000, so a lab with a few hundred wants won't notice.
- On README.md's own example, of 10,000 commands scattered among 60 folders, one bench takes 43 s if
  each command is wanted from one of its folders at random. It takes 17 s if one order meets them
  all.

### For the owner to decide
The documents allow each of these, but each could hurt a user. I saw them all.
1. **`pin --needed --script` can break a wanted tool, and print no reason.** Say `flash` begins with
   `#!/lab/pins/python`, both are wanted, and the wanted python wins everywhere without its link.
   The script removes that link, and `flash` no longer starts. The report shows this. But with
   `--script` there's only exit code 1, with a whole script and nothing on standard error, and a
   pipe into bash exits with 0. Should such a link count as needed, or should `--script` say what
   will break?
2. **A change behind `nice` gets no row and no warning.** A script that begins with
   `#!/usr/bin/nice python` ran gen5's python on one bench and gen6's on another. `diff` didn't list
   it. Nor did `pin`, when it moved the first bench to gen6's python. `env -S nice python` is the
   same. This is an exception to rule 7 of NOTES.md, and README.md's limits only mention `diff`.
3. **A program for another processor is shown as starting, or as passed over.** A firmware lab may
   well have some. Put an ELF `python` that's marked for ARM, and whose loader is missing, ahead of
   a good one. A script with `#!/usr/bin/env python` is shown as using the good one, with exit 0.
   Really env stops at the first, and the script fails. A program that's cut short after its headers
   is shown as starting too, and crashes.
4. **`--needed` skips a command whose rival it can't see.** If gen1 can't be entered by whoever runs
   it, and hides the wanted copy from the benches' users, the row is `skip`, with exit 0. There's a
   warning about the folder. Plain `pin` plans the link.
5. **Any folder that holds only links is taken for a folder of pins.** If it's given by mistake, the
   script deletes the links that were made by hand. The report has a `remove` row for each, but not
   its text, so it may not be enough to put them back.
6. **One small circle makes `--needed` slow for the whole lab.** Let the only copies of three wanted
   commands lead to each other's pins in a circle, and all three want one file. Add 2,000 wanted
   commands that each have a link to their own pin in another folder. That took 181 s, where 3,000
   of the second kind alone took 1.3 s. README.md only warns of long chains and circles.

## 2027-01-07, of fa19eae
This second review looked where the first didn't. The code is the same, so the findings above still
stand. I found one wrong answer, on input that few labs will have, and no lost data or panic.

### What I tried
- `order` on 5,000 random benches of five or six folders, with hard, symbolic and broken links,
  against every possible order. The proposals, `also changes`, the contradictions and their `needs`
  lines all agreed.
- 6,000 random #! lines, with blanks, NULs, quotes and env's options, many near the 256-byte limit,
  against the kernel and env. Apart from README.md's limits, they only differed in how a line that
  names no program fails.
- 28 odd names as the working folder, the lab file and an argument, in two locales. A working folder
  that's deleted or can't be entered, and parent folders that can't be listed or entered.
- Static, 32-bit, shared, object and debug-only ELF files. File times far in the past and future.
  Sparse files, of which only one of 2^63 - 1 bytes stopped the survey, with its name given.
- Very long paths and chains of links. A script that's cut short, stale, or run with a strict umask.
- README.md's times for `order` with up to 300 wants, and for six generations in 200 folders. They
  hold, to within two seconds a bench.

### Bugs
**1. `pin` refuses a want that a link would reach, if the way to it is very long.**
- Input: a folder D with a name of 200 letters holds the program l0 and the links l1 to l21. Each
  link's text is `../D/` and the name before it. The lab has any bench, and `want cc /lab/D/l21`.
  Run `whichtool pin LAB /lab/pins`.
- Right answer: `link cc -> /lab/D/l21`, with exit 0. NOTES.md only has such a want reported if its
  link wouldn't reach the file. I made the link by hand: bash ran it, and `which` and `order` said
  that it wins. It's 22 links, and Linux follows 40.
- What it did: "this want can't be met ... a link in this folder wouldn't reach that file", with
  exit 1 and no plan. A want for l18 is pinned. It also refuses a want with a short path that leads
  to a folder whose real path is over 4,095 bytes, though a link to that runs too.

### For the owner to decide
The documents allow each of these, or nearly, but each could hurt a user.
1. **`pin` can propose a list that doesn't have FOLDER on it.** Let a bench's list end in a colon,
   as `/lab/gen5:/lab/gen6:`, and run `pin LAB /lab/pins` from inside /lab/pins. It says
   `use PATH=.:/lab/gen5:/lab/gen6`, with exit 0. From any other folder gen5's cc still runs, and
   whatever is in the working folder now comes first. The only sign is the usual warning that `.` is
   relative. Run from inside gen6, `order` also moves `.` to the front in place of gen6, and
   `--needed` skips a command that only wins through `.`. Should a relative entry ever count?
2. **Two Python virtual environments count as one copy.** Each has a `python` that's a link to the
   same file, so `diff` doesn't list it. With gen6's wanted and gen5's first, `order` says `keep`,
   with exit 0, and Python runs with gen5's environment. Links to one wrapper that uses
   `dirname "$0"` are alike, and get `skip` from `--needed`. This is SPEC.md's rule for two paths to
   one file, but README.md only warns of such tools under pinning.
3. **`order` can break a command that another order would leave working.** The list is `a:c:b`. cc
   is in a and c, and c's is wanted. All three have ld, and c's is a script whose interpreter is
   gone. It proposes `c:a:b`, and shows that ld fails, with exit 1. On `b:c:a` both work.
4. **The folder of links takes the umask of whoever runs the script.** With 077 it's made with mode
   700, and the script exits with 0. Other users can't enter that, so they'd get the old copies.
5. **The script exits with 0 when it's stale or cut short.** If the wanted file has gone since it
   was written, it makes a broken link, and the old copy wins. Cut in the middle of `cc-12`, it
   linked to the `cc` beside it.
6. **Three of README.md's limits give no sign when they're met.** `pin -b a --script` changed the
   python of bench b, which the report didn't name. `order` left out a script whose python changed,
   since its #! line named a copy of env. And `order` proposed a compiler whose shared library is
   missing. Each had exit 0 and no warning.
7. **`order` doesn't warn of a new winner whose interpreters are unknown,** as with `env -S -i`. The
   report has its `note` row, but standard error is empty, where `pin` warns. NOTES.md says that
   both warn of each such winner.
