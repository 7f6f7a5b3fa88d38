#!/usr/bin/env python3
"""Follows README.md as a newcomer would: saves each program, runs each command, and compares what
the last command printed with the text that's shown."""
import os
import re
import shlex
import subprocess
import sys
import tempfile

package = os.getcwd()
with open("README.md") as page:
    blocks = re.findall(r"^```(\w+)\n(.*?)^```$", page.read(), re.M | re.S)

languages = [language for language, _ in blocks]
if not 0 < languages.count("stet") == languages.count("text"):
    sys.exit("each example has to show what it prints")

with tempfile.TemporaryDirectory() as folder:
    for language, text in blocks:
        if language == "stet":
            with open(os.path.join(folder, "src/main.stet"), "w") as program:
                program.write(text)
        elif language == "sh":
            for line in text.splitlines():
                words = shlex.split(line.replace("PATH/TO/THIS/FOLDER", shlex.quote(package)))
                if words[0] == "cd":
                    folder = os.path.join(folder, words[1])
                    continue
                ran = subprocess.run(words, cwd=folder, capture_output=True, text=True)
                if ran.returncode != 0:
                    sys.exit(f"`{line}` failed:\n{ran.stdout}{ran.stderr}")
        elif ran.stdout != text:
            sys.exit(f"README.md shows:\n{text}but it printed:\n{ran.stdout}")
