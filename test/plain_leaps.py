#!/usr/bin/env python3
"""Runs plain_check.py's comparison on the outdoor level that has moats, with characters that leap."""
import sys

sys.dont_write_bytecode = True
import plain_check

if __name__ == "__main__":
    plain_check.check_level(has_leaps=True)
