# Reviews

## 2027-01-07, of dcae126
I found no wrong answer that the documents rule out, no lost data and no panic. One job is too slow.

### What I tried
- 4,000 random labs of one to three benches, pinned with and without `--needed`. Their links, #!
  lines and search lists led through the folder of links, in chains and circles too. After running
  each script, I compared the report with what bash really ran, took each link away in turn, and
  pinned again. All agreed.
- 46 odd names, each as a command, a folder, a bench and the folder of links: quotes, globs, dashes,
  control characters, bytes that aren't UTF-8, and 255 bytes. Each script was run four times.
- Paths and #! lines that end in `/` or `/.`, or lead into /dev and /proc. A chain of 40 links.
  Folders that can't be entered or listed. A real system's own commands.
- Lab files with CR LF, a byte-order mark or a `#` inside a word, and ones read through a link or a
  pipe. A report piped back in, a full disk for the output, and `--needed` where it isn't allowed.
- Tools being replaced and deleted during 300 surveys. Four stopped with exit 2 and named the file.
- Labs of 10,000 commands, with 300 to 10,000 wants.

### Bugs
**1. `order` takes minutes on a large lab that lists every tool as a want.**
- Input: six folders, gen1 to gen6, each with its own copy of the programs t0 to t9999. There are 20
  benches, each with all six folders in some order. t0 to t4999 are wanted from gen4, and the rest
  from gen5. Run `whichtool order LAB`.
- Right answer: the contradictions, in seconds. README.md says that with 10,000 commands "`order`
  takes about a second for each bench", and doesn't say that the number of wants matters. The lab
  lists every tool that it cares about as a want (TICKET.md), and `pin` takes 4.5 s on the same
  file.
- What it did: it printed them after 517 s. One such bench takes 1 s with 1,000 wants, 3 s with
  3,000 and 29 s with 10,000, so a lab with a few hundred wants won't notice.
- On README.md's own example, of 10,000 commands scattered among 60 folders, one bench takes 43 s if
  each command is wanted from one of its folders at random. It takes 17 s if one order meets them
  all.

### For the owner to decide
The documents allow each of these, but each could hurt a user. I saw them all.
1. **`pin --needed --script` can break a wanted tool, and print no reason.** Say `flash` begins with
   `#!/lab/pins/python`, both are wanted, and the wanted python wins everywhere without its link.
   The script removes that link, and `flash` no longer starts. The report shows this. But with
   `--script` there's only exit code 1, with a whole script and nothing on standard error, and a
   pipe into bash exits with 0. Should such a link count as needed, or should `--script` say what
   will break?
2. **A change behind `nice` gets no row and no warning.** A script that begins with
   `#!/usr/bin/nice python` ran gen5's python on one bench and gen6's on another. `diff` didn't list
   it. Nor did `pin`, when it moved the first bench to gen6's python. `env -S nice python` is the
   same. This is an exception to rule 7 of NOTES.md, and README.md's limits only mention `diff`.
3. **A program for another processor is shown as starting, or as passed over.** A firmware lab may
   well have some. Put an ELF `python` that's marked for ARM, and whose loader is missing, ahead of
   a good one. A script with `#!/usr/bin/env python` is shown as using the good one, with exit 0.
   Really env stops at the first, and the script fails. A program that's cut short after its headers
   is shown as starting too, and crashes.
4. **`--needed` skips a command whose rival it can't see.** If gen1 can't be entered by whoever runs
   it, and hides the wanted copy from the benches' users, the row is `skip`, with exit 0. There's a
   warning about the folder. Plain `pin` plans the link.
5. **Any folder that holds only links is taken for a folder of pins.** If it's given by mistake, the
   script deletes the links that were made by hand. The report has a `remove` row for each, but not
   its text, so it may not be enough to put them back.
6. **One small circle makes `--needed` slow for the whole lab.** Let the only copies of three wanted
   commands lead to each other's pins in a circle, and all three want one file. Add 2,000 wanted
   commands that each have a link to their own pin in another folder. That took 181 s, where 3,000
   of the second kind alone took 1.3 s. README.md only warns of long chains and circles.
