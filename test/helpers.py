"""What the scripts here and in slow/ share. PROGRAM names the built program."""
import json
import os
import pathlib
import subprocess

EXAMPLES = pathlib.Path(__file__).parent.parent / "examples"

# What-ifs that lower sales by 2%, 4% and so on, down to 40%.
TWENTY_CUTS = [{"name": f"Cut {cut}", "chance_percent": 2, "change_percent": {"sales": -cut}}
               for cut in range(2, 41, 2)]


def example(name):
    return json.loads((EXAMPLES / f"{name}.json").read_text())


def tiers_from(pairs):
    return [{"threshold": threshold, "rate_percent": rate} for threshold, rate in pairs]


def with_tiers(scenario, pairs):
    return {**scenario, "plan": {**scenario["plan"], "tiers": tiers_from(pairs)}}


def run_raw(scenario, arguments, **settings):
    """Gives the program the scenario as standard input. The settings are subprocess.run's."""
    return subprocess.run([os.environ["PROGRAM"], *arguments],
                          input=json.dumps(scenario).encode(), **settings)


def run(scenario, command, *options):
    """The JSON that a command prints. It has to succeed."""
    result = run_raw(scenario, [command, "-", "--json", *options], stdout=subprocess.PIPE,
                     check=True)
    return json.loads(result.stdout)
