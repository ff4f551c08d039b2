#!/usr/bin/env python3
"""Times releases to many dense graphs, drawn as in test/dense.py. Run `stet build` first."""
import pathlib
import sys

sys.path.append(str(pathlib.Path(__file__).resolve().parents[1] / "test"))
from dense import widen_drawn_graph
from harness import own_setting, running_server

if __name__ == "__main__":
    for seed in range(2, 18):
        with own_setting(), running_server():
            widen_drawn_graph(seed)
