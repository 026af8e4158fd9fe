# Which Tool Really Runs

A lab may have several generations of its build tools installed, and each test bench may search
their folders in a different order. So typing `cc` can start one compiler here and another there.

`whichtool` is a Linux program that shows which copy of each tool wins on each bench, following
links and `#!` lines. Tell it which copies you want, and it proposes an order of folders that gives
them. If no order does, it shows the wants that contradict each other, and can plan a folder of
links that pins those copies instead. It only reads the disk, and never runs what it finds.

## From a lab file to working benches
Build the program with `stet release -o out/whichtool`. Then run the steps below in order, from the
project's top folder.

### 1. Describe the lab
A lab file has a line `bench NAME FOLDER:FOLDER...` that gives each bench's PATH, and a line
`want COMMAND FILE` for each copy that all the benches should run. These commands make a small lab
and its file. `sign` is a script for whichever `python` comes first.

```sh
mkdir -p /tmp/lab/gen4 /tmp/lab/gen5 /tmp/lab/gen6
for tool in gen4/cc gen5/cc gen5/python gen6/cc-12 gen6/python; do cp /bin/true /tmp/lab/$tool; done
ln -sf cc-12 /tmp/lab/gen6/cc
chmod -x /tmp/lab/gen4/cc
echo '#!/usr/bin/env python' > /tmp/lab/gen4/sign
chmod +x /tmp/lab/gen4/sign
cat > /tmp/lab/benches <<END
bench north /tmp/lab/gen4:/tmp/lab/gen5:/tmp/lab/gen6
bench south /tmp/lab/gen6:/tmp/lab/gen5:/tmp/lab/gen4
want cc /tmp/lab/gen6/cc
END
```

### 2. See what runs today
`which` shows each copy of a command in the order that the bench meets them. A `via` row is an
interpreter that the winner starts through.

```console
$ out/whichtool which /tmp/lab/benches -b north cc sign
bench north
  cc
    skipped  /tmp/lab/gen4/cc (no execute permission)
    wins     /tmp/lab/gen5/cc
    hidden   /tmp/lab/gen6/cc -> /tmp/lab/gen6/cc-12
  sign
    wins     /tmp/lab/gen4/sign
      via    /usr/bin/env
      via    /tmp/lab/gen5/python
```

### 3. Ask for an order
The bench north gets gen5's `cc`, but the lab wants gen6's. `order` proposes a PATH that gives it,
and shows all that would change. `was` is what runs today, and `wins` is what would run.

```console
$ out/whichtool order /tmp/lab/benches -b north
bench north
  use PATH=/tmp/lab/gen4:/tmp/lab/gen6:/tmp/lab/gen5
  wanted cc
    was      /tmp/lab/gen5/cc
    wins     /tmp/lab/gen6/cc -> /tmp/lab/gen6/cc-12
  also changes python
    was      /tmp/lab/gen5/python
    wins     /tmp/lab/gen6/python
  also changes sign
    was      /tmp/lab/gen4/sign
      via    /usr/bin/env
      via    /tmp/lab/gen5/python
    wins     /tmp/lab/gen4/sign
      via    /usr/bin/env
      via    /tmp/lab/gen6/python
```

If you're happy with those changes, give each bench the PATH on its `use` line, and you're done. But
say that the lab also wants to keep gen5's `python`. No order gives both, and `order` says why.

```console
$ echo 'want python /tmp/lab/gen5/python' >> /tmp/lab/benches
$ out/whichtool order /tmp/lab/benches -b north
bench north
  these wants contradict each other
    line 3: want cc /tmp/lab/gen6/cc
      needs /tmp/lab/gen6 before /tmp/lab/gen5
    line 4: want python /tmp/lab/gen5/python
      needs /tmp/lab/gen5 before /tmp/lab/gen6
```

### 4. If no order works, pin the copies
A folder of links at the front of each PATH meets both wants. `pin` shows what that folder would
hold, and what would change once it's made and the new lists are in use.

```console
$ out/whichtool pin /tmp/lab/benches /tmp/lab/pins
folder /tmp/lab/pins
  link cc -> /tmp/lab/gen6/cc
  link python -> /tmp/lab/gen5/python
bench north
  use PATH=/tmp/lab/pins:/tmp/lab/gen4:/tmp/lab/gen5:/tmp/lab/gen6
  wanted cc
    was      /tmp/lab/gen5/cc
    wins     /tmp/lab/pins/cc -> /tmp/lab/gen6/cc -> /tmp/lab/gen6/cc-12
  wanted python
    wins     /tmp/lab/pins/python -> /tmp/lab/gen5/python
bench south
  use PATH=/tmp/lab/pins:/tmp/lab/gen6:/tmp/lab/gen5:/tmp/lab/gen4
  wanted cc
    wins     /tmp/lab/pins/cc -> /tmp/lab/gen6/cc -> /tmp/lab/gen6/cc-12
  wanted python
    was      /tmp/lab/gen6/python
    wins     /tmp/lab/pins/python -> /tmp/lab/gen5/python
  also changes sign
    was      /tmp/lab/gen4/sign
      via    /usr/bin/env
      via    /tmp/lab/gen6/python
    wins     /tmp/lab/gen4/sign
      via    /usr/bin/env
      via    /tmp/lab/pins/python -> /tmp/lab/gen5/python
```

With `--script`, `pin` prints a bash script that makes the folder. Save it, and run it.

```console
$ out/whichtool pin /tmp/lab/benches /tmp/lab/pins --script > /tmp/lab/pin.sh
$ bash /tmp/lab/pin.sh
```

### 5. Put the new lists to use
Set each bench's PATH to the list on its `use` line, and put the same lists in the lab file. Then
run `pin` again. It says `keep` for each link and each list that's already right.

```console
$ sed -i 's|^bench [a-z]* |&/tmp/lab/pins:|' /tmp/lab/benches
$ out/whichtool pin /tmp/lab/benches /tmp/lab/pins -b south
folder /tmp/lab/pins
  keep cc -> /tmp/lab/gen6/cc
  keep python -> /tmp/lab/gen5/python
bench south
  keep PATH=/tmp/lab/pins:/tmp/lab/gen6:/tmp/lab/gen5:/tmp/lab/gen4
  wanted cc
    wins     /tmp/lab/pins/cc -> /tmp/lab/gen6/cc -> /tmp/lab/gen6/cc-12
  wanted python
    wins     /tmp/lab/pins/python -> /tmp/lab/gen5/python
```

When the wants change, repeat steps 4 and 5. Try each tool once it's pinned, since a few
[behave differently through a link](#more-about-pinning).

## Commands
| Command | What it shows |
|-|-|
| `whichtool which LAB [COMMAND...]` | every copy of these commands, or of all, and the winner's interpreters |
| `whichtool hidden LAB` | the commands whose winner hides a different file |
| `whichtool diff LAB` | the commands whose winner or interpreters differ between benches |
| `whichtool order LAB` | an order for each bench that gives the wanted copies, and all that it changes |
| `whichtool pin LAB FOLDER` | a folder of links to the wanted copies, and all that it changes |
| `whichtool pin LAB FOLDER --script` | a bash script that makes that folder |
| `whichtool pin LAB FOLDER --needed` | only the links that are needed, with or without `--script` |

`-b NAME` chooses a bench, and may be repeated. LAB is the lab file, or `-` for standard input. In
it, quotes and `#` comments work as in a shell, but `~` and variables aren't expanded.

The program exits with 0 if nothing needs your attention. It exits with 1 if a named command isn't
found, a winner can't start, a copy is hidden, benches differ, or wants can't be met. It exits with
2 if the input is bad or the disk couldn't be examined, and with 3 if its output was lost.

## What's proved, and what's only tested
The compiler checks that the program can't start another program or change a file.

It first makes a *survey*, which is its record of the disk, and works out its answers from that.
The proofs hold for any survey. They don't cover making the survey, or printing the answers.

These are **proved**:
- **Winners.** The winner is the first regular file on the search list that may be executed. So a
  broken link or a file without execute permission never wins. A winner may still fail to start.
- **Hidden copies.** Every other executable file is called hidden, once, at the first path to it.
  Only a second path to one file is called `same`. A command hides a copy exactly when two folders
  have different executable files for it.
- **Differences.** `diff` shows a command exactly when two benches differ in its winning file, its
  interpreters, or whether and why it fails to start. It groups just the benches that agree. `order`
  and `pin` use the same test for `also changes`. Working out the interpreters is only tested.
- **Two paths to one file.** On one disk, two lists agree on a command if the same file wins on
  both, and env meets the same files in the same order for each name that a script asks it for. A
  loop of links counts as a file here, since it stops env.
- **Orders.** A list that `order` proposes has exactly the bench's folders, and every wanted file
  wins on it.
- **Contradictions.** `order` only refuses the wants if no list of the bench's folders meets them
  all. It then names at least one group of wants that can't be met together, but could be without
  any one of them. Some order meets all the wants that it doesn't name.
- **Wants for `pin`.** Two wants are only said to contradict each other if they name different
  executable files for one command. The wants that `pin` doesn't report can all be executed, and
  agree on one file for each command.
- **The plan for `pin`.** Each name that's wanted or is in the folder gets a row. Its word, such as
  `keep` or `remove`, fits the link that's there and the link that's planned. A bench's list is its
  own, with the folder added at the front or one entry moved there. If FOLDER is absolute, so is the
  list's first entry. Each link that `--needed` plans has the text that it would have without
  `--needed`.
- **Lookups and loops.** No lookup in the survey can fail, and nor can any index or sum in the
  program's own code. Following a script's interpreters always ends, and so does writing a report.

This is **checked on every run** of `pin`: every wanted file wins on each chosen bench's new list,
with a link or without. The check uses a survey of the disk as it will be, and is proved to miss no
want and no chosen bench. That it never turns down a good plan is only tested.

These are **only tested**:
- That the survey matches the disk, and that #! lines, env and loaders are followed as Linux follows
  them. test/against_linux.py builds random labs, and compares `which`, `hidden`, `diff` and `order`
  with what bash, env and the kernel really do.
- That `pin` foresees the disk rightly, finds the folder by any path, and refuses what it should.
  test/pin_against_linux.py pins random labs, and runs each command before and after the script.
  Another test checks that `pin` pairs contradicting wants as `order` does, and names none twice.
- That `--needed` plans each link that a #! line needs and none that could be left out, and that its
  search for them ends. Generated labs are compared with a plain model, and
  test/pin_against_linux.py adds and takes away each link in turn.
- That what's proposed holds from another working folder. test/working_folder.py pins random labs
  from inside their own folders, and another test draws lists with two entries for each folder.
- That the script makes the folder and its links, and does nothing else. test/pin_script.py runs it
  with hostile names, with a pinned `ln` and `rm`, under each umask for other users, cut at each
  byte, and after wanted files have changed or other things have appeared.
- That what couldn't be seen isn't passed off as not being there. test/denied.py tries folders and
  files that really can't be entered, listed or read, and a simulation makes the disk fail during a
  survey.
- That an order which already works is kept, and that other commands keep their copies and
  interpreters where they can. These are compared with trying every order of a few folders.
- That the lab file's benches and wants are the ones that reach the proved code, that the reports
  print its answers, and the exit codes.

## More about pinning
**Keep the folder for pins alone.** On a later run, `relink` marks a link that gets other text, and
`remove` one that isn't planned. The folder is refused if it holds anything but symbolic links, or
if a wanted path leads through one of them.

**The script** may be run twice, from any working folder, and stops at its first failure. It only
ever replaces or deletes links in the folder. It fails with nothing changed if a wanted path no
longer leads to an executable file, or if the script has been cut short. A folder that it makes can
be entered and listed by everyone, and one that's already there keeps its mode. If `--script` exits
with 1, standard error says which wants can't be met, or which commands won't start.

**A tool may behave differently through a link** if it looks beside the path that started it, for
its libraries, its helpers or its settings. A script that uses `dirname "$0"` looks in the folder of
links, and a Python from a virtual environment loses that environment. `pin` can't see this, but
`--needed` leaves out the links that gain nothing. In the example's lab, `sign` needs none.

```console
$ echo 'want sign /tmp/lab/gen4/sign' >> /tmp/lab/benches
$ out/whichtool pin /tmp/lab/benches /tmp/lab/pins --needed | head -4
folder /tmp/lab/pins
  keep cc -> /tmp/lab/gen6/cc
  keep python -> /tmp/lab/gen5/python
  skip sign
```

`skip` marks a command whose wanted copy wins on every bench without a link. If the folder has a
link for it, the row is `remove`. A link is still planned if some winner starts through it by a path
on a #! line, such as `#!/tmp/lab/pins/python`. The folder is still made, and still goes first on
each list. It serves the whole lab, so `--needed` can't be used with `-b`. Nothing holds a skipped
command in place, so run `pin` again when a list changes or a tool is installed.

## The working folder
An empty entry in a list, as after a final colon, is the working folder, and is shown as `.`. It and
any other relative path start from where `whichtool` is run, but a bench's users may work anywhere.
So an absolute FOLDER always goes first by an absolute path. Where `order` has to move one of two
entries for a folder forward, it takes the absolute one. And if any want for a command has an
absolute path, `--needed` only skips that command if it also wins without the bench's relative
entries.

Some things still depend on the working folder.
- Every report is about the folder that it was made from. Elsewhere, a relative entry may hold other
  copies, which can hide any command that has no link, even a skipped one.
- `order` keeps a list that works as it stands, even if that's through a relative entry. It also
  moves a relative entry forward if the list has no absolute one for that folder.
- With a relative FOLDER, a list may begin with a relative path, and then the pins only apply where
  that leads to the folder.
- A relative wanted path names a file from here. Its link works anywhere, but `--needed` may skip
  it because of a relative entry.
- A relative path on a #! line is followed from here, and so is a path through `/proc/self/cwd`,
  which counts as absolute.

## Limits

### What the program can't see
- It doesn't know a shell's aliases, functions, builtins or remembered paths, or what a wrapper
  script runs after its first line.
- It doesn't follow a program such as `nice` or a second env that starts another, so `diff`, `order`
  and `pin` all miss a change behind one.
- Two Python virtual environments that link to one file count as one copy, in `diff` and `order`
  too.
- An interpreter's own arguments aren't checked, and nor is what follows the command after `env -S`.
  A mistake there may stop a script that's shown as starting.
- An ELF program is taken to start if its headers are whole and its loader may be executed. Its
  processor and libraries aren't checked, and nor are `binfmt_misc` rules.
- An interpreter for another processor may be shown as passed over, though env really stops at it.
- A file whose first line is only `#!` is taken to be read by a shell, though bash may refuse it if
  its second line has a NUL.
- env is known by its name on the #! line, or at the end of that path's links. A copy or a hard link
  of another name isn't followed.

### The lab file
- A line can't be continued with a backslash.
- A byte that isn't UTF-8 has to be written as it is, and not as the `$'\xNN'` that reports show.

### Ordering and pinning
- `order` may propose a list on which a command can't start, though it would start on another list.
  The report shows that it fails.
- Even a new list from `order` may meet a want only through a relative entry, if today's list does.
- `pin` only shows the chosen benches, though a changed link affects all that use it. It doesn't see
  a library that's found through the folder, or check that the folder may be written.
- Any folder that holds only links is taken for a folder of pins, and a `remove` row doesn't give
  the link's text, so the report isn't enough to put that link back.
- `pin` may refuse a want whose way through links is thousands of bytes long.
- `--needed` may skip or remove a link if the rival copy is in a folder that can't be entered.
- The script looks at each name just before it replaces or removes it. It can't guard against a file
  that another program puts there in that instant. It checks the wanted files with the rights of
  whoever runs it, and doesn't open up the folders above FOLDER to other users.
- A script that's cut off within its first line is empty, so it does nothing and exits with 0.

### Speed
- With 60 folders, 10,000 commands scattered among them and a few hundred wants, `order` takes about
  a second for each bench, and the others far less. With 200 folders and 50,000 commands scattered
  in that way, it takes minutes, but only seconds if they're six generations of the same packages.
- `order` slows down with thousands of wants, and takes about half a minute a bench for 10,000.
- `--needed` slows down where wanted commands' copies lead through links in the folder, in a long
  chain or a circle. With a few hundred such commands, it can take seconds, and with thousands,
  minutes or more. One small circle is enough to slow it for the whole lab. It also surveys the lab
  again if a #! line needs a further link.
