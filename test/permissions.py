#!/usr/bin/env python3
"""Sends the notebook and the stereonet to every pair of kinds of permission, and wants both written
or neither touched. It runs the program with no more than an ordinary user's rights, on a real disk,
since the simulated one has no sticky folders. Only root can set up a colleague's file."""
import os
import subprocess
import sys
from itertools import product
from pathlib import Path
from tempfile import TemporaryDirectory

DROP_RIGHTS = "setpriv --bounding-set=-all --inh-caps=-all"
if os.geteuid() != 0 or os.system(f"{DROP_RIGHTS} true") != 0:
    Path(os.environ["SKIP_FILE"]).write_text("this needs root, and setpriv to drop its rights")
    sys.exit()

COMMAND = [*DROP_RIGHTS.split(), os.environ["PROGRAM"], "--seed=2"]
NOTEBOOK = subprocess.check_output(COMMAND)
STEREONET = Path("stereonet.svg").read_bytes()
ME, COLLEAGUE = 0, 1234

# Each has the owner and the mode of a folder, and of the file in it, if there's one.
ALLOWED = {
    "new file": ((ME, 0o755), None),
    "old file": ((ME, 0o755), (ME, 0o644)),
    "write-only file": ((ME, 0o755), (ME, 0o200)),
    "file in a write-only folder": ((ME, 0o300), (ME, 0o644)),
    "colleague's file": ((COLLEAGUE, 0o2775), (COLLEAGUE, 0o664)),
    "new file in a sticky folder": ((COLLEAGUE, 0o3775), None),
    "my file in a sticky folder": ((COLLEAGUE, 0o3775), (ME, 0o664)),
    "colleague's file in my sticky folder": ((ME, 0o3775), (COLLEAGUE, 0o664)),
}
DENIED = {
    "colleague's file in a sticky folder": ((COLLEAGUE, 0o3775), (COLLEAGUE, 0o664)),
    "colleague's file in a public folder": ((COLLEAGUE, 0o1777), (COLLEAGUE, 0o666)),
    "read-only file": ((ME, 0o755), (ME, 0o444)),
    "read-only pipe": ((ME, 0o755), (ME, 0o444)),
    "new file in a read-only folder": ((ME, 0o555), None),
    "old file in a read-only folder": ((ME, 0o555), (ME, 0o644)),
    "file in a closed folder": ((COLLEAGUE, 0o700), (ME, 0o644)),
}


def make(kind, name):
    """Sets up a place in a folder of its own, with a link to it, and returns its path."""
    path = Path(name, "file")
    path.parent.mkdir()
    Path(f"link to {name}").symlink_to(path)
    folder, file = (ALLOWED | DENIED)[kind]
    if file:
        os.mkfifo(path) if "pipe" in kind else path.write_text("last week's")
    for each, rights in (path, file), (path.parent, folder):
        if rights:
            os.chown(each, rights[0], os.getegid())
            each.chmod(rights[1])
    return path


def all_files():
    """This includes hidden files, and tells a file from a copy of it."""
    return {
        path: (path.read_bytes(), info.st_ino, info.st_uid, info.st_mode, info.st_mtime_ns)
        for path in Path().glob("*/*")
        if path.is_file() and (info := path.stat())
    }


def works(notebook_kind, stereonet_kind, way):
    notebook, stereonet = make(notebook_kind, "a"), make(stereonet_kind, "b")
    names = ["link to a", "link to b"] if way == "links" else [notebook, stereonet]
    with open("output", "wb") as output:
        if way == "notebook by descriptor":
            names[0], notebook = f"/dev/fd/{output.fileno()}", Path("output")
        if way == "stereonet by descriptor":
            names[1], stereonet = f"/dev/fd/{output.fileno()}", Path("output")
        before = all_files()
        command = [*COMMAND, "--notebook", names[0], "--stereonet", names[1]]
        result = subprocess.run(command, pass_fds=[output.fileno()], capture_output=True, timeout=60)
    if notebook_kind in DENIED or stereonet_kind in DENIED:
        is_refused = result.returncode == 3 and result.stderr.endswith(b": access is denied\n")
        return is_refused and all_files() == before and Path("output").read_bytes() == b""
    written = notebook.read_bytes(), stereonet.read_bytes()
    has_no_stray = set(all_files()) <= {*before, notebook, stereonet}
    return result.returncode == 0 and written == (NOTEBOOK, STEREONET) and has_no_stray


kinds = [*ALLOWED, *DENIED]
cases = list(product(kinds, kinds, ["paths", "links"]))
cases += [("new file", kind, "notebook by descriptor") for kind in kinds]
cases += [(kind, "new file", "stereonet by descriptor") for kind in kinds]

top, failed = os.getcwd(), []
for case in cases:
    with TemporaryDirectory(dir=top) as folder:
        os.chdir(folder)
        if not works(*case):
            failed.append(str(case))
assert not failed, f"{len(failed)} of {len(cases)} cases failed:\n" + "\n".join(failed)
