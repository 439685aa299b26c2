"""Reads and writes a script's database directly."""
import os
import subprocess


def psql(statements):
    """Sends these in one transaction, and returns what they select."""
    command = ["psql", os.environ["DATABASE_URL"], "-qAt1", "-v", "ON_ERROR_STOP=1", "-c", statements]
    return subprocess.check_output(command, text=True)


def count(rows):
    return int(psql(f"select count(*) from {rows}"))
