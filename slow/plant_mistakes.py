#!/usr/bin/env python3
"""Plants one display mistake at a time in a copy of the project, and checks that a page test fails.

It takes about half an hour. Give it a word to try only the mistakes that have that in their names.
"""
import functools
import shutil
import subprocess
import sys
import tempfile
from pathlib import Path

# Under each file of tests are the mistakes that it must catch: a name, a file, and then right
# and wrong text for each place that it changes.
MISTAKES = {
    "app.tests": [
        ("the swatch stays as the last order's", "views/bolt_table.stet",
         "restart on inspection.terms, ", "restart on "),
        ("every order has the first swatch", "views/bolt_table.stet",
         "inspection.terms.shade", "min(inspection.terms.shade, 200)"),
        ("every order lists the first one's terms", "views/order_card.stet",
         "terms={order.terms()}", "terms={Order.milk.terms()}"),
        ("every order's report is by the first one's terms", "views/report.stet",
         "match terms", "match Order.milk.terms()"),
        ("every order's seals are by the first one's terms", "workshop.stet",
         "current.terms()", "Order.milk.terms()"),
        ("every order's best is by the first one's terms", "workshop.stet",
         "@order.terms()", "Order.milk.terms()"),
    ],
    "day_work.tests": [
        ("a day's picture has fresh vats", "scene.stet",
         "house, workshop.liquors,", "house, house.fresh_liquors(),"),
        ("a day's bolt is judged again for whoever is picked", "inspection.stet",
         "is some(dyed) { dyed.customer }",
         "is some(dyed) and day_work.customer is none { dyed.customer }"),
        ("a day's last bolt is traced through fresh vats", "rules/day.stet",
         ", vats: copy @found)", ")"),
    ],
    "phone.tests": [
        ("a sideways phone has no margin to swipe from", "views/dye_house.css",
         "100vw - 2 * 64px", "100vw"),
        ("a sideways phone's picture is taller than its screen", "views/dye_house.css",
         "var(--seen-whole), ", ""),
        ("rollers' numbers are 7 pixels on a phone", "paint/pen.stet",
         "numeral_pixels = 9.1", "numeral_pixels = 7.0"),
        ("a vat's strength is 8 pixels on a phone", "paint/pen.stet",
         "reading_pixels = 11.0", "reading_pixels = 8.0"),
    ],
    "scene.tests": [
        ("every trace lights the first streak's drip", "paint/retraced.stet",
         "bolt.drips[stain.drip]", "bolt.drips[min(stain.drip, 1)]"),
        ("every vat is drawn as the first", "paint/tubs.stet",
         "liquors[index].strength()", "liquors[min(index, 0)].strength()"),
        ("a vat's caption never changes", "paint/tubs.stet",
         "words.strength(liquors[index])", "words.strength(vat.fresh_liquor())"),
        ("every trace shows the head's vats", "scene.stet",
         "liquors_met(bolt.mill, patch)", "liquors_met(bolt.mill, 0)"),
        ("every trace shows the head's colors", "paint/retraced.stet",
         "looks_along_course(bolt, patch)", "looks_along_course(bolt, 0)"),
        ("running cloth shows no stains", "paint/running.stet",
         "mill.patches[index].all_dye()", "mill.patches[index].ground"),
        ("the feed reel never empties", "paint/running.stet",
         "max(patch_count - mill.steps, 0)", "patch_count"),
        ("snags aren't marked", "scene.stet",
         "workshop.path, workshop.snags)", "workshop.path, [])"),
        ("only one span of a crossing is marked", "paint/marks.stet",
         "[crossing.first, crossing.second]", "[crossing.first]"),
        ("drops never fall", "paint/drops.stet",
         "fallen * fallen", "min(fallen, 0.0)"),
        ("a crossing isn't red until it's pressed", "paint/marks.stet",
         "color = warning", "color = ink"),
        ("plumb lines ignore the speed", "workshop.stet",
         "@course, @speed)", "@course, 26)"),
    ],
    "views/bolt_table.tests": [
        ("the table keeps the last bolt that was painted", "views/bolt_table.stet",
         "inspection.bolt, inspection.unrolled", "inspection.unrolled"),
        ("the glass is at the wrong end of the bolt", "paint/bolt.stet",
         "x_of(patch) - 9.0", "x_of(patch_count - patch) - 9.0"),
        ("a single streak has no tick", "paint/bolt.stet",
         "patch.stains.any(is_streak)", "patch.stains.count(is_streak) > 1"),
    ],
    "views/controls.tests": [
        ("the clock runs twice as fast", "views/controls.stet",
         "mill.elapsed() / 1000", "mill.elapsed() / 500"),
        ("the clock runs 2% slow", "views/controls.stet",
         "mill.elapsed() / 1000", "mill.elapsed() / 1024"),
        ("a running mill's vats stay fresh", "scene.stet",
         "workshop.house, run.mill.liquors,",
         "workshop.house, workshop.house.vats.map(vat => vat.fresh_liquor()),"),
        ("a vat turns from dun to green", "paint/tubs.stet",
         "spent_liquor.mix(strong_liquor,", "strong_liquor.mix(spent_liquor,"),
        ("early is marked as late", "views/controls.stet",
         "seconds > workshop.order.seconds", "seconds < workshop.order.seconds"),
    ],
    "views/daybook.tests": [
        ("the latest bolt is marked as the best", "workshop.stet",
         "@attempts[place]", "@attempts[min(place, 0)]"),
    ],
    "views/journey.tests": [
        ("every vat is called A", "words.stet",
         "vat_letter(index)", "vat_letter(min(index, 0))"),
    ],
    "views/keep_still.tests": [
        ("a message pushes the feed buttons up", "views/keep_still.css",
         ":global(.keep-still-no-anchor) { overflow-anchor: none }", ""),
        ("the page's end pulls the feed buttons down", "views/keep_still.stet",
         "max(foot - top, 0.0)", "min(foot - top, 0.0)"),
        ("the focus scrolls the feed buttons away", "views/keep_still.stet",
         "prevent_scroll: true", "prevent_scroll: false"),
        ("a wrapped clock moves the feed buttons", "views/controls.stet",
         '"readout keep-still-line"', '"readout"'),
    ],
    "views/report.tests": [
        ("the daybook shows no streaks", "views/daybook.stet",
         '"{found.streaks}"', '"0"'),
        ("one seal too many is shown", "views/seals.stet",
         "place < count", "place <= count"),
        ("two seals are called faultless", "views/report.stet",
         "seals == 3", "seals >= 2"),
    ],
    "views/stores.tests": [
        ("every measure is said to come back from vat A", "words.stet",
         "from vat {vat_letter(vat)}", "from vat {vat_letter(min(vat, 0))}"),
        ("a measure seems able to come back during a run", "day_work.stet",
         "can_take_back = not winding.is_running and ", "can_take_back = "),
        ("a trace hides that a measure has come back", "day_work.stet",
         "pub fn take_back() {\n  workshop.between_runs(",
         "fn at_once(work: fn()) { work() }\n\npub fn take_back() {\n  at_once("),
    ],
    "views/test_strip.tests": [
        ("a day's strip is dipped in fresh vats", "strip.stet",
         "workshop.next_mill()", "Mill(workshop.house, workshop.path, workshop.speed)",
         "import ./rules/tracing", "import ./rules/mill { Mill }\nimport ./rules/tracing"),
        ("a day's strip outlasts a feed", "strip.stet",
         "workshop.speed, workshop.liquors, ", "workshop.speed, "),
    ],
    "views/trace_notes.tests": [
        ("two streaks on one patch count as one", "rules/verdict.stet",
         "patches.sum(patch => patch.stains.count(is_streak))",
         "patches.count(patch => patch.stains.any(is_streak))"),
        ("the order's streak count stops at 1", "views/term_list.stet",
         '"{findings.streaks}"', '"{min(findings.streaks, 1)}"'),
        ("a trace lights a drip that hit nothing", "paint/retraced.stet",
         "bolt.drips[stain.drip]", "bolt.drips[min(stain.drip, 0)]"),
        ("a drop is said to add twice what it did", "views/trace_notes.stet",
         "show(added[place])", "show(added[place] * 2)"),
        ("a traced shade includes its stains", "views/trace_notes.stet",
         "to_tenths(bolt.patches[index].ground.blue)", "to_tenths(bolt.patches[index].shade())"),
        ("a trace is timed at the slider's speed", "views/journey.stet",
         "speed={bolt.mill.speed}", "speed={workshop.speed}"),
    ],
}


def run_tests(project, tests):
    run = subprocess.run(
        ["stet", "test", f"site/src/{tests}"], cwd=project, capture_output=True, text=True
    )
    if run.returncode == 0:
        return "passed"

    # A mistake that doesn't compile shows nothing about the tests.
    if ": failed: " not in run.stdout + run.stderr:
        sys.exit(run.stdout + run.stderr)
    return "failed"


@functools.cache
def check_unplanted(project, tests):
    if run_tests(project, tests) == "failed":
        sys.exit(f"{tests} fails with no mistake planted.")


def is_caught(project, tests, file, *edits):
    check_unplanted(project, tests)
    path = project / "site/src" / file
    source = planted = path.read_text()
    for right, wrong in zip(edits[::2], edits[1::2]):
        if source.count(right) != 1:
            sys.exit(f"{file} no longer has just one `{right}`.")
        planted = planted.replace(right, wrong)

    path.write_text(planted)
    outcome = run_tests(project, tests)
    path.write_text(source)
    return outcome == "failed"


def main(word=""):
    missed = 0
    with tempfile.TemporaryDirectory() as folder:
        project = Path(folder) / "mill"
        unneeded = shutil.ignore_patterns(".git", "tmp", "out", "dist", "node_modules")
        shutil.copytree(Path(__file__).resolve().parents[1], project, symlinks=True, ignore=unneeded)
        for tests, mistakes in MISTAKES.items():
            for name, *edit in mistakes:
                if word in name:
                    caught = is_caught(project, tests, *edit)
                    print("caught" if caught else "MISSED", name, flush=True)
                    missed += not caught

    return 1 if missed else 0


if __name__ == "__main__":
    sys.exit(main(*sys.argv[1:]))
