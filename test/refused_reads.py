#!/usr/bin/env python3
"""A browser that refuses to read its records, and still writes them, must lose no score.

A page test can't make a read fail, so this drives Chromium itself, through its debugging pipe.
"""
from tabs import open_tab

READS = "IDBObjectStore", ["get", "getAll", "getAllKeys", "openCursor", "openKeyCursor"]
OPENS = "IDBFactory", ["open"]

# Which calls are refused, counting from 1. The trials may be read and the walks not, or the reverse.
TIMES = ["true", "call == 1", "call == 2", "call == 3", "call > 1", "call > 2"]


def refusing(kind, methods, when):
    return f"""{{
      let call = 0
      for (const name of {methods}) {{
        const real = {kind}.prototype[name]
        {kind}.prototype[name] = function (...args) {{
          call += 1
          if ({when}) throw new DOMException('Refused', 'UnknownError')
          return real.apply(this, args)
        }}
      }}
    }}"""


def an_old_backup_replaces_nothing(tab, fault):
    tab.visit("?view=trial")
    tab.open_backup([7, 5, 6])

    # The page has the trial, or says why not. It never looks as if the trial had gone.
    tab.visit("?view=trial", fault)
    heading = tab.text("h1")
    assert heading in ["North", "This browser wouldn't open the score book"], f"{heading}: {fault}"
    if tab.run("!!document.querySelector('input[type=file]')"):
        tab.open_backup([7])

    tab.visit("?walk=w")
    progress = tab.text("#progress")
    assert progress == "3 scored, 0 skipped, 1 not reached", f"{progress}, after {fault}"


def main():
    with open_tab() as tab:
        for kind, methods in [READS, OPENS]:
            for when in TIMES:
                an_old_backup_replaces_nothing(tab, refusing(kind, methods, when))


main()
