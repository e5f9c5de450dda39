#!/usr/bin/env python3
# Runs the built program on a policy of about half a million words in each of two languages.
import json
import os
import pathlib
import subprocess

example = pathlib.Path(__file__).resolve().parent.parent / "example"
sample = json.loads((example / "policy.json").read_text("utf-8"))["versions"]
versions = {
    language: {f"{part}/{n}": text for part in range(3000) for n, text in sample[language].items()}
    for language in ["de", "fr"]
}
versions["fr"]["1500/3.2"] = versions["fr"]["1500/3.2"].replace("000,00", "000,01")
pathlib.Path("policy.json").write_text(json.dumps({"source": "de", "versions": versions}))

command = [os.environ["PROGRAM"], example / "guide.json", "policy.json", "--json"]
run = subprocess.run(command, capture_output=True, timeout=60)
assert run.returncode == 1, run.stderr
[french] = json.loads(run.stdout)
assert french["grade"] == {"verdict": "returned", "points": 30, "responsible_clauses": ["1500/3.2"]}

# Each copy of the last clause gets a false alarm, and all of those are dismissed.
for part in range(3000):
    versions["fr"][f"{part}/6"] = sample["fr"]["6"].replace("douze mois", "d'année en année")
pathlib.Path("policy.json").write_text(json.dumps({"source": "de", "versions": versions}))
[french] = json.loads(subprocess.run(command, capture_output=True, timeout=60).stdout)
dismissals = [
    {"reviewer": "Ana", "language": "fr", "clause": defect["clause"], "id": finding["id"], "reason": "fair"}
    for defect in french["defects"]
    for finding in defect["findings"]
    if "id" in finding
]
pathlib.Path("dismissals.json").write_text(json.dumps(dismissals))
run = subprocess.run(command + ["--dismissals", "dismissals.json"], capture_output=True, timeout=60)
[french] = json.loads(run.stdout)
assert french["grade"] == {"verdict": "returned", "points": 30, "responsible_clauses": ["1500/3.2"]}
assert len(french["dismissed"]) == 3000 and french["lapsed"] == []

# The same, with the French and the dismissals each in a style of their own.
versions["fr"] = {number.replace("/", " / ") + ".": text for number, text in versions["fr"].items()}
pathlib.Path("policy.json").write_text(json.dumps({"source": "de", "versions": versions}))
restyled = [{**dismissal, "clause": dismissal["clause"] + ")"} for dismissal in dismissals]
pathlib.Path("dismissals.json").write_text(json.dumps(restyled))
run = subprocess.run(command + ["--dismissals", "dismissals.json"], capture_output=True, timeout=60)
[styled] = json.loads(run.stdout)
assert styled["grade"] == french["grade"] and styled["defects"] == french["defects"]
assert len(styled["dismissed"]) == 3000 and styled["lapsed"] == []
