#!/usr/bin/env python3
"""Runs test/quota.py with thirty reports of a million rows. Run it as you would heaviest.py."""
import os, sys

sys.path.insert(0, os.path.join(os.path.dirname(__file__), "..", "test"))
import quota

quota.main(30)
