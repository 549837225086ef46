#!/usr/bin/env python3
"""Runs museums far larger than the example through the built program, $PROGRAM.

Each test runs even if another fails. To run just one, pass `-k` and a word from its name.
"""
import itertools
import json
import os
import random
import re
import subprocess
import unittest


def run_unchecked(museum, script, *options):
    with open("museum.json", "w") as file:
        json.dump(museum, file)
    return subprocess.run(
        [os.environ["PROGRAM"], "museum.json", "-", *options],
        input=script,
        capture_output=True,
        text=True,
    )


def run(museum, script, *options):
    done = run_unchecked(museum, script, *options)
    assert done.returncode == (1 if "REQUIRED" in done.stdout else 0), done.stderr
    assert "haven't settled" not in done.stdout
    check_printed_tour(museum, done.stdout)
    return done.stdout


def run_within(seconds, museum, script, *options):
    """Like `run`, with a limit on the program's processor time."""
    started = os.times().children_user
    output = run(museum, script, *options)
    taken = os.times().children_user - started
    assert taken < seconds, f"it took {taken:.0f} s"
    return output


def check_printed_tour(museum, output):
    """Walks each route as printed, and checks the rules against the museum file."""
    chapters = {chapter["name"]: chapter for chapter in museum["chapters"]}
    allowed = {kiosk["name"]: kiosk["seconds"] for kiosk in museum["kiosks"]}
    tours = output.split("Tour at")[1].split("\n\n")[0].split("  Route ")[1:]
    assert len(tours) == len(museum["routes"])
    listed = {(name, route) for name, routes in omissions(output) for route in routes}
    for route, tour in zip(museum["routes"], tours):
        met = []
        for row in tour.splitlines()[1:]:
            kiosk, _, *titles = re.sub(r" \(from .*?\)|,", "", row).split()
            titles = [title for title in titles if title != "nothing"]
            assert sum(chapters[title]["seconds"] for title in titles) <= allowed[kiosk]
            for title in titles:
                assert all(prerequisite in met for prerequisite in chapters[title].get("after", []))
                if title not in met:
                    met.append(title)

        story = [name for name in chapters if set(chapters[name]["at"]) & set(route["stops"])]
        assert [name for name in met if name in story] == [name for name in story if name in met]
        for name in set(story) - set(met):
            assert (name, route["name"]) in listed, name


def harbor():
    with open(os.path.join(os.path.dirname(__file__), "../examples/harbor.json")) as file:
        return json.load(file)


def branching_museum():
    """40 kiosks and 120 chapters: eight halls, each followed by a choice of two wings."""
    rng = random.Random(1)
    kiosks, chapters, routes, trunk = [], [], [[] for _ in range(6)], []

    def add_kiosk(name, earlier):
        lengths = [rng.randint(20, 60) for _ in range(3)]
        kiosks.append({"name": name, "seconds": sum(lengths) + rng.randint(0, 30)})
        for number, seconds in enumerate(lengths):
            is_optional = rng.random() < 0.35
            chapters.append({
                "name": f"{name}-{number}",
                "seconds": seconds,
                "importance": rng.randint(1, 9),
                "optional": is_optional,
                "after": rng.sample(earlier[-4:], min(len(earlier), rng.randint(0, 2))),
                "at": [name],
            })
            if not is_optional:
                earlier.append(f"{name}-{number}")

    for hall in range(8):
        add_kiosk(f"hall{hall}", trunk)
        wings = [[f"{side}{hall}a", f"{side}{hall}b"] for side in ["east", "west"]]
        for wing in wings:
            earlier = list(trunk)
            for name in wing:
                add_kiosk(name, earlier)
        for number, stops in enumerate(routes):
            stops += [f"hall{hall}"] + wings[number if number < 2 else rng.randrange(2)]

    routes = [{"name": f"r{number}", "stops": stops} for number, stops in enumerate(routes)]
    return {"kiosks": kiosks, "routes": routes, "chapters": chapters}


def corridor():
    """50 kiosks in a line, each chapter needing the last. Only the last kiosk has spare time."""
    return {
        "kiosks": [{"name": f"k{n}", "seconds": 60 if n == 49 else 30} for n in range(50)],
        "routes": [{"name": "line", "stops": [f"k{n}" for n in range(50)]}],
        "chapters": [
            {"name": f"c{n}", "seconds": 30, "after": [f"c{n - 1}"] if n else [], "at": [f"k{n}"]}
            for n in range(50)
        ],
    }


def tight_line(kiosk_count, seed):
    """Kiosks in a line, with three chapters each and little time to spare, and two to crash."""
    rng = random.Random(seed)
    kiosks, chapters = [], []
    for n in range(kiosk_count):
        lengths = [rng.randint(20, 60) for _ in range(3)]
        kiosks.append({"name": f"k{n}", "seconds": sum(lengths) + rng.randint(0, 30)})
        for number, seconds in enumerate(lengths):
            chapters.append({
                "name": f"c{n}-{number}",
                "seconds": seconds,
                "importance": rng.randint(1, 9),
                "optional": rng.random() < 0.35,
                "at": [f"k{n}"],
            })

    stops = [kiosk["name"] for kiosk in kiosks]
    museum = {"kiosks": kiosks, "routes": [{"name": "line", "stops": stops}], "chapters": chapters}
    return museum, rng.sample(stops, 2)


def require_all_but(museum, optional):
    for chapter in museum["chapters"]:
        chapter["optional"] = chapter["name"] in optional


def rightly_omitted(line, down):
    """The exact answer for a tight_line, where filling each kiosk in turn packs the most in."""
    chapters = line["chapters"]

    def fit(kept):
        waiting = [chapters[n]["seconds"] for n in sorted(kept)]
        for kiosk in line["kiosks"]:
            room = kiosk["seconds"]
            while kiosk["name"] not in down and waiting and waiting[0] <= room:
                room -= waiting.pop(0)
        return not waiting

    def rank(n):
        return chapters[n]["optional"], -chapters[n]["importance"], n

    kept = []
    for n in sorted(range(len(chapters)), key=rank):
        if fit(kept + [n]):
            kept.append(n)
    return [chapter["name"] for n, chapter in enumerate(chapters) if n not in kept]


def crashes(kiosks):
    return "".join(f"5 crash {kiosk}\n" for kiosk in kiosks)


def door_crashes(count):
    return crashes(f"door{n}" for n in range(count))


def planned_layouts(output):
    return set(re.findall("planned a layout .*", output))


def omissions(output):
    """Each entry's chapter, and the routes that lost it."""
    entries = re.findall(r"^  (\S+) \((?:optional|REQUIRED),.* from (.*)", output, re.M)
    return [(name, routes.split(", ")) for name, routes in entries]


def omitted(output):
    return [name for name, _ in omissions(output)]


def pigeonholes(door_count=13, shared_count=12):
    """The entrances lead to kiosks that hold one chapter each. Twelve are too hard to rule out."""
    shared = [f"shared{n}" for n in range(shared_count)]
    doors = [f"door{n}" for n in range(door_count)]
    return {
        "kiosks": [{"name": name, "seconds": 30} for name in doors + shared],
        "routes": [{"name": f"from-{door}", "stops": [door] + shared} for door in doors],
        "chapters": [{"name": f"{door}-intro", "seconds": 30, "at": [door]} for door in doors],
    }


def fan(pairs):
    """A hall leads to the exit by many branches. The long ones begin with a nook that's no use."""
    kiosks, routes = [{"name": "hall", "seconds": 30}, {"name": "exit", "seconds": 30}], []
    chapters = [{"name": "welcome", "seconds": 30, "at": ["hall"]}]
    for n in range(pairs):
        for name, seconds in [("nook", 10), ("east", 60), ("west", 30)]:
            kiosks.append({"name": f"{name}{n}", "seconds": seconds})
        routes.append({"name": f"long{n}", "stops": ["hall", f"nook{n}", f"east{n}", "exit"]})
        routes.append({"name": f"short{n}", "stops": ["hall", f"west{n}", "exit"]})
        chapters.append({"name": f"fleet{n}", "seconds": 30, "at": [f"east{n}"]})
    return {"kiosks": kiosks, "routes": routes, "chapters": chapters}


def halls_and_wings(hall_count, hall_length, wing_length):
    """Each hall is followed by a choice of two wings, and there's a route for every way through."""
    kiosks, chapters, legs, last = [], [], [], []

    def add_rooms(count, after):
        names = [f"k{len(kiosks) + n}" for n in range(count)]
        for name in names:
            kiosks.append({"name": name, "seconds": 150})
            for part, seconds in [("a", 60), ("b", 40), ("c", 30)]:
                chapters.append({
                    "name": name + part,
                    "seconds": seconds,
                    "at": [name],
                    "after": after,
                    "optional": part != "a",
                })
            after = [name + "a"]
        return names, after

    for _ in range(hall_count):
        hall, last = add_rooms(hall_length, last)
        legs += [[hall], [add_rooms(wing_length, last)[0] for _ in range(2)]]

    ways = itertools.product(*legs)
    routes = [{"name": f"r{n}", "stops": sum(way, [])} for n, way in enumerate(ways)]
    return {"kiosks": kiosks, "routes": routes, "chapters": chapters}


def drawn_halls_and_wings(seed):
    """About 50 kiosks in a drawn shape, with a drawn story, and one or two early ones to crash."""
    rng = random.Random(seed)
    hall_count = rng.randint(2, 5)
    wing_length = rng.randint(2, 16 // hall_count)
    museum = halls_and_wings(hall_count, 50 // hall_count - 2 * wing_length, wing_length)
    for chapter in museum["chapters"]:
        chapter["importance"] = rng.randint(0, 4 * (seed % 2))
        chapter["seconds"] -= rng.randint(0, 5 * (seed // 2 % 2))
    return museum, rng.sample([kiosk["name"] for kiosk in museum["kiosks"][:20]], rng.randint(1, 2))


def losses(output):
    """How many times a route has lost a chapter."""
    return sum(len(routes) for _, routes in omissions(output))


def walks(museum, count, gap):
    routes = [route["name"] for route in museum["routes"]]
    return "".join(f"{gap * n} walk {routes[n % len(routes)]} w{n}\n" for n in range(count))


def printed_walks(museum, output):
    """Checks each walker's lines against the museum file, and returns what each one watched."""
    chapters = {chapter["name"]: chapter for chapter in museum["chapters"]}
    allowed = {kiosk["name"]: kiosk["seconds"] for kiosk in museum["kiosks"]}
    found = []
    for walk in re.split(r"^  w\d+ on .*\n", output.split("\nWalkers\n")[1], flags=re.M)[1:]:
        known, watched = set(), []
        for kiosk, listing in re.findall(r"^    (\S+): ([^;\n]*)", walk, re.M):
            seconds = 0
            for title in [] if listing in ["down", "nothing"] else listing.split(", "):
                chapter = chapters[title.split()[-1]]
                if title in chapters:
                    assert known >= set(chapter.get("after", [])), walk
                    watched.append(title)
                seconds += chapter["seconds" if title in chapters else "recap"]
                known.add(chapter["name"])
            assert seconds <= allowed[kiosk], walk
        found.append(watched)
    return found


class Network(unittest.TestCase):
    def test_three_crashes_on_a_poor_network_are_planned_for(self):
        script = "0 loss 30\n5 crash hall0\n5 crash hall3\n40 crash west4a\n"
        assert "gave up" not in run(branching_museum(), script)

    def test_a_blackout_takes_a_plan_for_each_of_40_kiosks_alone_and_one_for_them_all(self):
        # As the network fails and recovers, the kiosks hear from one another at different moments.
        output = run(branching_museum(), "5 loss 100\n200 loss 0\n", "--delay", "10")
        self.assertEqual(len(planned_layouts(output)), 40 + 1)

    def test_kiosks_that_never_settle_do_not_plan_for_each_passing_view(self):
        output = run_unchecked(branching_museum(), "5 crash hall3\n", "--loss", "97").stdout
        assert "haven't settled" in output
        self.assertLessEqual(len(planned_layouts(output)), 2)

    def test_promises_last_down_a_long_chain_and_then_every_chapter_shifts_along(self):
        output = run(corridor(), "0 loss 20\n600 crash k0\n")
        assert "now playing" not in output.split("k0 crashed")[0]
        assert output.count("(from ") == 49 and "Nothing is omitted" in output

    def test_promises_last_where_the_silence_limit_is_little_more_than_a_message_takes(self):
        assert "now playing" not in run(corridor(), "", "--silence", "4", "--until", "300")


class Search(unittest.TestCase):
    def test_a_search_that_gives_up_says_so(self):
        output = run(pigeonholes(), "".join(f"0 crash door{n}\n" for n in range(13)))
        assert output.count("REQUIRED") == 1 and "The search for a place gave up" in output

    def test_giving_up_is_the_reason_even_where_a_prerequisite_is_left_out_too(self):
        museum = pigeonholes()
        museum["chapters"][-1]["optional"] = True
        key = {"name": "key", "seconds": 0, "after": ["door12-intro"], "at": ["door12"]}
        museum["chapters"].append(key)
        output = run(museum, door_crashes(13))
        self.assertRegex(output, r"\n  key \(REQUIRED.*\n    The search for a place gave up")

    def test_sixteen_hopeless_chapters_do_not_get_a_long_search_each(self):
        output = run_within(10, pigeonholes(28), door_crashes(28))
        self.assertEqual(output.count("REQUIRED"), 16)

    def test_nine_kiosks_for_eleven_chapters_are_few_enough_to_rule_out(self):
        output = run(pigeonholes(11, shared_count=9), door_crashes(11))
        assert output.count("No layout has a place") == 2 and "gave up" not in output

    def test_each_of_32_branches_gets_its_own_copy_at_its_nearest_kiosk_with_room(self):
        tour = run(fan(16), "5 crash hall\n").split("Tour at")[1]
        hosts = re.findall(r"^ +([a-z]+)\d* .*welcome \(from hall\)", tour, re.M)
        self.assertEqual(hosts, ["east", "west"] * 16)

    def run_line_that_loses_only(self, optional, kiosk_count, seed):
        """Every other chapter is required, and it takes a long search to find room for the last."""
        museum, down = tight_line(kiosk_count, seed)
        require_all_but(museum, optional)
        output = run(museum, crashes(down))
        self.assertEqual(omitted(output), optional)
        assert "gave up" not in output
        return output

    def test_every_required_chapter_fits_a_tight_line_of_40(self):
        optional = ["c1-2", "c13-2", "c14-1", "c21-0", "c21-2", "c28-0", "c39-0", "c39-1", "c39-2"]
        output = self.run_line_that_loses_only(optional, 40, seed=182)
        assert "k2   131/136s  c1-0 (from k1), c1-1 (from k1), c2-0\n" in output
        obstacle = "if it were here, route line reaches c2-0 before c1-2"
        assert f"- k5, k8, k9, k16, k26, k38: {obstacle}" in output

    def test_every_required_chapter_fits_a_tight_line_of_60(self):
        optional = ["c10-1", "c23-2", "c53-1", "c53-2", "c54-2"]
        output = self.run_line_that_loses_only(optional, 60, seed=76)
        assert "k7   140/143s  c6-1 (from k6), c6-2 (from k6), c7-0\n" in output

    def test_long_lines_lose_just_the_chapters_that_they_have_to(self):
        for seed in range(10):
            with self.subTest(seed=seed):
                museum, down = tight_line(80, seed)
                output = run(museum, crashes(down))
                self.assertEqual(omitted(output), rightly_omitted(museum, down))
                assert "gave up" not in output


class PlanningTime(unittest.TestCase):
    def test_a_crash_that_shifts_every_later_chapter_along_is_quick_to_plan_for(self):
        # The losses aren't worked out independently. They're recorded from plans whose search never
        # gave up, so they're those of the best layout by rank. An earlier and slower search found
        # the same for the first two.
        for shape, seconds, lost in [
            ((5, 4, 2), 5, 688),  # 32 routes lose 20 to 23, and 21.5 on average.
            ((8, 1, 2), 30, 6656),  # 256 routes lose 21 to 31, and 26 on average.
            ((2, 30, 10), 30, 96),  # 4 routes lose 24.
        ]:
            with self.subTest(shape=shape):
                output = run_within(seconds, halls_and_wings(*shape), "5 crash k1\n", "-q")
                self.assertEqual(losses(output), lost)
                assert "REQUIRED" not in output and "gave up" not in output

    def test_longer_wings_are_quick_to_plan_for_when_the_first_kiosk_crashes(self):
        # They're harder, since more of their chapters compete for the next hall.
        assert "gave up" not in run_within(30, halls_and_wings(2, 20, 15), "5 crash k0\n", "-q")

    def test_the_opening_layout_is_quick_to_return(self):
        museum = halls_and_wings(5, 4, 2)
        output = run_within(5, museum, "5 crash k1\n200 restart k1\n", "-q", "--until", "600")
        assert output == run(museum, "", "-q").replace("Tour at 0s", "Tour at 600s")

    def test_drawn_crashes_in_drawn_branching_museums_are_quick_to_plan_for(self):
        for seed in range(8):
            with self.subTest(seed=seed):
                museum, down = drawn_halls_and_wings(seed)
                assert "gave up" not in run_within(10, museum, crashes(down), "-q")


class Walkers(unittest.TestCase):
    def test_no_walker_meets_a_chapter_unprepared_whichever_harbor_kiosk_crashes(self):
        museum = harbor()
        for kiosk in museum["kiosks"]:
            with self.subTest(kiosk=kiosk["name"]):
                script = walks(museum, 160, 5) + f"1000 crash {kiosk['name']}\n"
                output = run(museum, script, "--stride", "100")
                assert len(printed_walks(museum, output)) == 160 and "Of 160 who finished" in output

    def test_no_walker_meets_a_chapter_unprepared_in_a_large_museum_on_a_poor_network(self):
        museum = branching_museum()
        for chapter in museum["chapters"][::2]:
            chapter["recap"] = 10
        faults = "0 loss 30\n700 crash hall1\n1500 crash hall3\n"
        output = run(museum, walks(museum, 12, 100) + faults)
        assert len(printed_walks(museum, output)) == 12 and "recap of" in output

    def test_with_no_fault_a_long_chain_of_prerequisites_reaches_every_walker_whole(self):
        museum = corridor()
        output = run(museum, walks(museum, 3, 0), "--stride", "1")
        story = [chapter["name"] for chapter in museum["chapters"]]
        self.assertEqual(printed_walks(museum, output), [story] * 3)

    def test_a_second_costs_no_more_for_the_thousands_who_are_queuing_in_it(self):
        museum = harbor()
        output = run_within(20, museum, walks(museum, 2000, 0), "-q")
        assert "Of 2000 who finished, 0 missed" in output and "Missed" not in output

    def test_resetting_every_kiosk_each_ten_seconds_frees_just_the_stuck_screens(self):
        museum = harbor()
        names = [kiosk["name"] for kiosk in museum["kiosks"]]
        crash_times = range(1000, 20000, 1000)
        outages = "".join(f"{at} crash quay\n{at + 10} restart quay\n" for at in crash_times)
        resets = "".join(f"{at} reset {name}\n" for at in range(0, 20000, 10) for name in names)
        output = run(museum, walks(museum, 200, 5) + outages + resets)
        gone = re.findall(r"(\d+)s  \* (\w+) left (\w+), but it's down", output)
        freed = re.findall(r"(\d+)s  \* (\w+) was reset, ending (\w+)'s session", output)
        assert gone and freed == [(str(int(at) + 10), kiosk, name) for at, name, kiosk in gone]
        assert len(printed_walks(museum, output)) == 200 and "Of 200 who finished" in output
        assert "timed out" not in output


if __name__ == "__main__":
    unittest.main()
