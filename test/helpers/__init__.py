"""What the scripts in test/ and slow/ share. Importing it also lets them import the client."""
import pathlib
import sys

CLIENT = pathlib.Path(__file__).resolve().parents[2] / "client"
sys.path.append(str(CLIENT))
