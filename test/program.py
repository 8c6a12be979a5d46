"""Runs the built program, $PROGRAM, for the scripts that compare it with the model."""
import os
import subprocess


def run(*arguments):
    command = [os.environ["PROGRAM"], *map(str, arguments)]
    return subprocess.run(command, check=True, stdout=subprocess.PIPE, encoding="utf-8").stdout


def write(name, text):
    with open(name, "w", encoding="utf-8") as file:
        file.write(text)


def invented(seed, admissions):
    return run("invent", "--seed", seed, "--admissions", admissions, "--from", 1945, "--to", 2025)
