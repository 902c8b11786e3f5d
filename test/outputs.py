#!/usr/bin/env python3
"""Sends the notebook and the stereonet to every pair of kinds of place. Different places each get
their own output, one place is refused under any two of its names, and a refusal changes no file."""
import os
import subprocess
from contextlib import ExitStack
from itertools import product
from pathlib import Path
from tempfile import TemporaryDirectory

COMMAND = [os.environ["PROGRAM"], "--stations", "3"]
NOTEBOOK = subprocess.check_output(COMMAND)
STEREONET = Path("stereonet.svg").read_bytes()

# The kinds of place, and the ways to name each.
WRITABLE = {
    "new file": ["path", "dotted path", "link"],
    "old file": ["path", "dotted path", "link", "hard link"],
    "open file": ["path", "descriptor"],
    "named pipe": ["path", "link"],
    "pipe": ["descriptor"],
}
UNWRITABLE = {"folder": ["path"], "missing folder": ["path"]}


class Place:
    def __init__(self, kind, name, cleanup):
        self.kind, self.path, self.reader, self.writer = kind, Path(name), None, None
        if kind == "old file":
            self.path.write_text("last week's")
        elif kind == "open file":
            self.writer = os.open(name, os.O_WRONLY | os.O_CREAT)
        elif kind == "named pipe":
            os.mkfifo(name)
            self.reader = os.open(name, os.O_RDONLY | os.O_NONBLOCK)
        elif kind == "pipe":
            self.reader, self.writer = os.pipe()
            os.set_blocking(self.reader, False)
        elif kind == "folder":
            self.path = Path(".")  # It holds the other place.
        elif kind == "missing folder":
            self.path /= "file"
        for descriptor in filter(None, [self.reader, self.writer]):
            cleanup.callback(os.close, descriptor)

    def name(self, way):
        if way == "descriptor":
            return f"/dev/fd/{self.writer}"
        if way.endswith("link"):
            link = f"{way} to {self.path}"
            if not os.path.lexists(link):
                (os.symlink if way == "link" else os.link)(self.path, link)
            return link
        return f"./{self.path}" if way == "dotted path" else str(self.path)

    def contents(self, way="path"):
        """Three stations' outputs fit in a pipe, so it needn't be read while the program runs."""
        path = Path(self.name(way)) if way == "hard link" else self.path  # A save breaks that link.
        try:
            return os.read(self.reader, 1 << 16) if self.reader else path.read_bytes()
        except (BlockingIOError, FileNotFoundError):
            return b""


def all_files():
    """This includes hidden files."""
    return {path.name: path.read_bytes() for path in Path().iterdir() if path.is_file()}


def run(notebook, notebook_way, stereonet, stereonet_way):
    names = ["--notebook", notebook.name(notebook_way)]
    names += ["--stereonet", stereonet.name(stereonet_way)]
    writers = [place.writer for place in (notebook, stereonet) if place.writer]
    return subprocess.run(COMMAND + names, pass_fds=writers, capture_output=True, timeout=60)


def works_apart(notebook_kind, notebook_way, stereonet_kind, stereonet_way, cleanup):
    notebook, stereonet = Place(notebook_kind, "a", cleanup), Place(stereonet_kind, "b", cleanup)
    notebook.name(notebook_way), stereonet.name(stereonet_way)  # This makes any links.
    before = all_files()
    result = run(notebook, notebook_way, stereonet, stereonet_way)
    for place in stereonet, notebook:
        if place.kind in UNWRITABLE:
            # A stereonet that's sent to a descriptor goes first, and can't be taken back.
            if (stereonet.kind, stereonet_way) == ("open file", "descriptor"):
                before["b"] = STEREONET
            is_named = f'write "{place.path}"' in result.stderr.decode()
            return result.returncode == 3 and is_named and all_files() == before
    written = notebook.contents(notebook_way), stereonet.contents(stereonet_way)
    return result.returncode == 0 and written == (NOTEBOOK, STEREONET)


def is_refused(kind, notebook_way, stereonet_way, cleanup):
    place = Place(kind, "a", cleanup)
    place.name(notebook_way), place.name(stereonet_way)  # This makes any links.
    before = place.contents(), all_files()
    result = run(place, notebook_way, place, stereonet_way)
    after = place.contents(), all_files()
    return result.returncode == 2 and b"separate" in result.stderr and after == before


places = [(kind, way) for kind, ways in {**WRITABLE, **UNWRITABLE}.items() for way in ways]
cases = [(works_apart, *first, *second) for first, second in product(places, places)]
cases.remove((works_apart, "folder", "path", "folder", "path"))  # That's one place, and not two.
for kind, ways in WRITABLE.items():
    cases += [(is_refused, kind, *pair) for pair in product(ways, ways)]

top, failed = os.getcwd(), []
for check, *case in cases:
    with ExitStack() as cleanup:
        os.chdir(cleanup.enter_context(TemporaryDirectory(dir=top)))
        if not check(*case, cleanup):
            failed.append(f"{check.__name__}{tuple(case)}")
assert not failed, f"{len(failed)} of {len(cases)} cases failed:\n" + "\n".join(failed)
