"""Writes saved plans for the scripts to open."""
import json, os

MAX_FILE_BYTES = 10_000_000

# About as many dodges and burns as a file has room for.
MOST_AREAS = 399_000


def write_plan(name, contents, folder="plans"):
    os.makedirs(folder, exist_ok=True)
    with open(f"{folder}/{name}.json", "w") as file:
        file.write(contents)


def write_largest_plan(name, base_ms, dodges, folder="plans", **other_fields):
    """Fills a file to the limit with MOST_AREAS areas. Those that aren't dodges are burns."""
    area = {"name": "", "twelfths": 1}
    plan = {
        "base": {"start_ms": base_ms},
        "dodges": [area] * dodges,
        "burns": [area] * (MOST_AREAS - dodges),
        **other_fields,
    }
    write_plan(name, json.dumps(plan, separators=",:").ljust(MAX_FILE_BYTES), folder)
