# The search needs nothing beyond Python's standard library.
# files: src/scooping.py
