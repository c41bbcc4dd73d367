#!/usr/bin/env python3
"""Answers the tests' Sqlite port from a real database in memory, which is new for each test."""

import json
import sqlite3
import sys


def shown(value):
    if value is None:
        return "NULL"
    if isinstance(value, bytes):
        return f"x'{value.hex()}'"
    return f"'{value}'" if isinstance(value, str) else repr(value)


class SortedSum:
    """The aggregate sorted_sum(x): SQLite's own sum of the values, taken from the smallest up."""

    adder = sqlite3.connect(":memory:")

    def __init__(self):
        self.values = []

    def step(self, value):
        if value is not None:
            self.values.append(value)

    def finalize(self):
        rows = "(NULL)" + ", (?)" * len(self.values)
        total = self.adder.execute(f"SELECT sum(column1) FROM (VALUES {rows})", sorted(self.values))
        return total.fetchone()[0]


def execute(database, statement):
    try:
        return {"rows": [[" ".join(map(shown, row)) for row in database.execute(statement)]]}
    except sqlite3.Error as error:
        return {"refused": [str(error)]}


def count_steps(database, statement):
    steps = []
    database.set_progress_handler(lambda: steps.append(1), 1)
    database.execute(statement)
    database.set_progress_handler(None, 1)
    return len(steps)


def overwrite(database, column, row_id, text):
    try:
        with database.blobopen("orders", column, row_id) as blob:
            blob.write(text.encode())
        return {"rows": [[]]}
    except sqlite3.Error as error:
        return {"refused": [str(error)]}


def archive(database):
    contents = database.serialize()
    sqlite3.connect(":memory:").backup(database)
    database.execute("ATTACH ':memory:' AS archive")
    database.deserialize(contents, name="archive")


OPERATIONS = {
    "Sqlite.execute": execute,
    "Sqlite.count_steps": count_steps,
    "Sqlite.overwrite": overwrite,
    "Sqlite.archive": archive,
}

for line in sys.stdin:
    request = json.loads(line)
    if "reset" in request:
        database = sqlite3.connect(":memory:", isolation_level=None)
        database.create_aggregate("sorted_sum", 1, SortedSum)
        answer = None
    else:
        answer = OPERATIONS[request["op"]](database, *request["args"])
    print(json.dumps({"ok": answer}), flush=True)
