#!/usr/bin/env python3
"""Runs test/many_editions.py with 3,000 people, as many editions as it's given, and 140 drawn ones.

It takes several minutes, so the gate leaves it out. After `stet build`, run it in an empty folder:

    PORT=8123 URL=http://127.0.0.1:8123 PROGRAM=PROJECT/tmp/main python3 PROJECT/slow/many_people_and_editions.py 250
"""
import sys
from pathlib import Path

sys.dont_write_bytecode = True
sys.path.append(str(Path(__file__).parent.parent / "test"))
import many_editions
from helpers import run_on_server

run_on_server(lambda: many_editions.check(people=3000, editions=int(sys.argv[1]), drawn=140))
