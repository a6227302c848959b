"""What the data_before_ scripts share.

Each script has a zip of the same name, with a store that an earlier version saved and some replies
that it gave. The zip was made by running the script with --save on that version. Today's version
can't make it again.
"""
import json
import sys
from pathlib import Path
from zipfile import ZIP_DEFLATED, ZipFile


def save_or_check(script, save, check):
    """`save` fills the store and returns the replies to keep, and `check` is given them back."""
    path = Path(script).with_suffix(".zip")
    if sys.argv[1:] == ["--save"]:
        replies = save()
        with ZipFile(path, "w", ZIP_DEFLATED) as saved:
            saved.writestr("replies.json", json.dumps(replies))
            saved.write("data/state.0")
            saved.write("data/state.1")
    else:
        with ZipFile(path) as saved:
            saved.extractall()
        check(json.loads(Path("replies.json").read_text()))
