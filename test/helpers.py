"""What the scripts in this folder share. With no #! line, it isn't run as a script itself."""
import os
import re
import shlex
import shutil
import subprocess
import tempfile

BASH, ENV, SH, TRUE = map(shutil.which, ["bash", "env", "sh", "true"])
TOP = os.getcwd()  # Each script starts in an empty folder.


def inspect(lab, *arguments, cwd=None):
    """Runs the program with the lab on standard input. What it prints is bytes if the lab is."""
    return subprocess.run(
        [os.environ["PROGRAM"], *arguments], input=lab, cwd=cwd, text=isinstance(lab, str),
        capture_output=True)


def sections(report, indent):
    """Splits a report at each line that has just this indent, and returns the lines below each."""
    _, *parts = re.split(rf"^{indent}(\S.*)\n", report, flags=re.MULTILINE)
    return dict(zip(parts[::2], parts[1::2]))


def inode(path):
    """Returns None if the path doesn't lead to an executable file."""
    return os.stat(path).st_ino if shutil.which(path) else None


def start_lab(folders=(), programs=()):
    """Moves to a new folder that has these folders and programs in it, and returns its path."""
    os.chdir(tempfile.mkdtemp(dir=TOP))
    for folder in folders:
        os.makedirs(folder)
    for path in programs:
        shutil.copy(TRUE, path)
    return os.getcwd()


def write_file(path, contents, mode=0o755):
    with open(path, "wb") as file:
        file.write(os.fsencode(contents))
    os.chmod(path, mode)


def write_tool(path, first_line, mode=0o755, prints='"$@"'):
    """Writes a script that prints its own path, and then its arguments, or else these words."""
    write_file(path, f"{first_line}\nprintf '%s\\n' {shlex.quote(path)} {prints}\n", mode)
