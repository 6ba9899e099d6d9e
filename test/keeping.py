#!/usr/bin/env python3
"""However a browser answers the request to keep its data, the scores are saved.

The page tests fake that request, so this makes the real one, in Chromium.
"""
from tabs import open_tab

AGREED = "document.querySelector('#keeping').textContent.includes('has agreed')"
COUNT_REQUESTS = """{
  const real = StorageManager.prototype.persist
  window.requests = 0
  StorageManager.prototype.persist = function () { requests += 1; return real.call(this) }
}"""


def both(method):
    return f"StorageManager.prototype.persist = StorageManager.prototype.persisted = {method}"


FAULTS = [
    "delete Navigator.prototype.storage",
    "delete StorageManager.prototype.persist; delete StorageManager.prototype.persisted",
    both("async () => false"),
    both("async () => { throw new TypeError('Refused') }"),
    both("() => { throw new DOMException('Refused', 'SecurityError') }"),
    both("() => new Promise(() => {})"),
]


def a_fault_holds_nothing_up(tab, fault):
    tab.visit("?view=trial", fault)
    tab.open_backup([7, 5, 6])
    page = tab.run("new Promise(done => setTimeout(() => done(document.body.innerText), 200))")
    assert "may clear them" in page and "went wrong" not in page, f"{page}, with {fault}"
    tab.visit("?walk=w")
    assert tab.text("#progress").startswith("3 scored"), fault


def it_asks_until_the_browser_agrees(tab):
    tab.visit("?view=trial", COUNT_REQUESTS)
    assert tab.run("requests") == 0 and not tab.run(AGREED)
    tab.open_backup([7])
    tab.wait_for("requests == 1")

    tab.call("Browser.grantPermissions", permissions=["durableStorage"])
    tab.visit("?view=trial", COUNT_REQUESTS)
    tab.wait_for(AGREED)
    tab.open_backup([7])
    assert tab.run("navigator.storage.persisted().then(() => requests)") == 0


def main():
    for fault in FAULTS:
        with open_tab() as tab:
            a_fault_holds_nothing_up(tab, fault)
    with open_tab() as tab:
        it_asks_until_the_browser_agrees(tab)


main()
