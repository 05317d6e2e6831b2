#!/usr/bin/env python3
"""Checks from test/, at full size. Run it in an empty folder, with PROGRAM and PORT."""
import pathlib
import sys

sys.dont_write_bytecode = True
sys.path.insert(0, str(pathlib.Path(__file__).resolve().parents[1] / "test"))
from memory_listings import test_no_file_costs_a_connection, test_searches_go_on_beside_a_large_file
from memory_one_connection import test_no_burst_costs_the_connection
from reloads import test_a_busy_feed_is_followed
from support.markets import ESCAPED, LONG

test_a_busy_feed_is_followed(6, period=2.5, seconds=60)
test_a_busy_feed_is_followed(200_000, period=0.1, seconds=20)
test_a_busy_feed_is_followed(1_000_000, period=0.5, seconds=60)
test_searches_go_on_beside_a_large_file(400_000, seconds=20)
test_searches_go_on_beside_a_large_file(265_000, seconds=20)
test_no_file_costs_a_connection(128)
test_no_file_costs_a_connection(256)
test_no_burst_costs_the_connection("area", "previews", ESCAPED)
test_no_burst_costs_the_connection("features", "previews", LONG)
