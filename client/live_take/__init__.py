"""The parts of studio.py."""
