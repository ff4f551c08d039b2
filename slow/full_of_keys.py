#!/usr/bin/env python3
"""Someone can opt out even after idempotency keys have filled memory. Run `stet build` first."""
import itertools
import pathlib
import sys

sys.path.append(str(pathlib.Path(__file__).resolve().parents[1] / "test"))
from harness import APP_TOKEN, TOKEN, call, own_setting, running_server
from keys import expect_opt_out_to_run_once, record_things, release_to_ann_and_bo


def keys_until_refused():
    """Goes on until the server takes no more keys for other writes, whatever the reason is."""
    for n in range(80):  # These fill over a third of memory, so that it takes fewer keys.
        call("POST", "/graphs", {"name": f"g{n}", "made_up": {"accounts": 2_000}}, 201, quiet=True)

    for first in itertools.count(0, 5_000):
        things = record_things(range(first, first + 5_000))
        if things[204, ""] < 2_500:
            break

    # A full store is kinder to a write that removes rows, and cy's removes none.
    print(f"after {first} keys: {things}")
    expect_opt_out_to_run_once(APP_TOKEN, "cy", [])
    expect_opt_out_to_run_once(APP_TOKEN, "bo", ["polls"])
    expect_opt_out_to_run_once(TOKEN, "ann", ["polls"])


if __name__ == "__main__":
    with own_setting(), running_server(STET_MEMORY="64M"):
        release_to_ann_and_bo()
        keys_until_refused()
