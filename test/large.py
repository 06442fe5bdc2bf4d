#!/usr/bin/env python3
"""Runs large and awkward catalogs through the built program, $PROGRAM."""
import json
import os
import random
import subprocess
import time

LIMIT = 1_000_000_000


def area(left, top, width, height):
    return {"left": left, "top": top, "width": width, "height": height}


def label(name, *box):
    return {"name": name, "box": area(*box)}


def photo(id, width, height, labels=(), versions=()):
    return {"id": id, "file": f"{id}.jpg", "width": width, "height": height,
            "labels": list(labels), "versions": list(versions)}


def convert(title, photos, shape="16:10", shown=None, people=None, caption_length=60):
    """Puts every photo in two albums, and returns the slides."""
    ids = [entry["id"] for entry in photos]
    albums = [{"name": "First", "items": ids}, {"name": "Second", "items": ids}]
    with open("catalog.json", "w") as file:
        json.dump({"photos": photos, "albums": albums}, file)

    options = ["--shape", shape, "--caption-length", str(caption_length)]
    if people is not None:
        options += ["--resident", "resident.json"]
        with open("resident.json", "w") as file:
            json.dump({"people": people}, file)

    start = time.monotonic()
    run = subprocess.run([os.environ["PROGRAM"], "catalog.json", *options],
                         capture_output=True, timeout=120)
    print(f"{title}: {time.monotonic() - start:.2f} s")
    assert run.returncode == 0, run.stderr[-500:]
    slides = json.loads(run.stdout)["slides"]
    assert [slide["photo"] for slide in slides] == (shown or ids)
    return slides


def a_lifetime_of_photos():
    def snapshot(number):
        labels = [label(name, 300 + 900 * at, random.randrange(200, 2400), 400, 400)
                  for at, name in enumerate(["Ann", "Bob", "Cy"])]
        version = {"id": f"v{number}", "edits": [{"crop": area(0, 0, 3800, 3000)}, "mirror"]}
        return photo(f"p{number}", 4000, 3000, labels, [version])

    slides = convert("100,000 photos", [snapshot(number) for number in range(100_000)])
    assert all(slide["caption"] == "Cy, Bob, Ann" for slide in slides)


def a_lifetime_of_portraits():
    slides = convert("100,000 portraits", [photo(f"p{number}", 3000, 4000) for number in range(100_000)])
    assert all(slide["crop"] == area(0, 531, 3000, 1875) for slide in slides)


def a_crowd():
    names = [f"Person {number}" for number in range(10_000)]
    labels = [label(name, 10 * at, 500, 8, 8) for at, name in enumerate(names)]
    random.shuffle(labels)
    [slide] = convert("10,000 people", [photo("crowd", 100_000, 1000, labels)])
    assert slide["names"] == names


def relatives(count):
    return [{"labels": [f"Person {number}"], "call": f"P{number}", "relation": "your cousin"}
            for number in range(count)]


def a_lifetime_for_the_resident():
    def snapshot(number):
        labels = [label(f"Person {number}", 300, 900, 400, 400),
                  label(f"Guest {number}", 900, 900, 400, 400)]
        return dict(photo(f"p{number}", 4000, 3000, labels),
                    details={"place": "Whitby", "date": "1974-06-12"})

    slides = convert("100,000 photos and entries", [snapshot(number) for number in range(100_000)],
                     people=relatives(100_000))
    assert all(slide["caption"] == f"P{number} (your cousin), Guest {number} - Whitby, 1974"
               for number, slide in enumerate(slides))


def a_crowd_of_relatives(count, relations):
    """The caption has room for just this many relations."""
    labels = [label(f"Person {number}", 10 * number, 500, 8, 8) for number in range(count)]
    random.shuffle(labels)
    caption = ", ".join(f"P{number}" + " (your cousin)" * (number < relations)
                        for number in range(count))
    [slide] = convert(f"{count:,} relatives", [photo("crowd", 100_000, 1000, labels)],
                      people=relatives(count), caption_length=len(caption) if relations else 60)
    assert slide["caption"] == caption


def remnants_on_every_edge(max_depth, has_room, is_upright=False):
    """The library's crop leaves a third of each box, and the new crop has to get past them all."""
    side = 100_000
    labels = []
    for number in range(2000):
        along, length = side + random.randrange(side - 2000), random.randrange(1, 2000)
        depth = random.randrange(1, max_depth)
        across = side - 2 * depth if number % 2 else 2 * side - depth
        box = (along, across, length, 3 * depth) if number % 4 < 2 else (across, along, 3 * depth, length)
        labels.append(label(f"Person {number}", *box))

    version = {"id": "cropped", "edits": [{"crop": area(side, side, side - is_upright, side)}]}
    [slide] = convert("2,000 remnants", [photo("edges", 3 * side, 3 * side, labels, [version])])
    assert slide["names"] == [] and any(slide["borders"].values()) != has_room


def many_crops_of_one_size():
    """A chain of remnants runs along the top, and the crop can pass under it anywhere."""
    labels = [label(f"Person {number}", 200 * number, 0, 201, 30) for number in range(1999)]
    version = {"id": "cropped", "edits": [{"crop": area(0, 20, 400_000, 100_000)}]}
    [slide] = convert("a chain of remnants", [photo("chain", 400_000, 100_020, labels, [version])])
    assert slide["crop"] == area(120_008, 30, 159_984, 99_990)


def many_places_in_an_upright_picture():
    """A chain of remnants runs down the left, and the crop can pass beside it anywhere."""
    labels = [label(f"Person {number}", 0, 200 * number, 30, 201) for number in range(1999)]
    version = {"id": "cropped", "edits": [{"crop": area(20, 0, 100_000, 400_000)}]}
    [slide] = convert("an upright chain", [photo("chain", 100_020, 400_000, labels, [version])])
    assert slide["crop"] == area(30, (400_000 - 62_494) // 4, 99_990, 62_494)


def the_largest_portrait():
    version = {"id": "flipped", "edits": ["flip"]}
    [slide] = convert("the largest portrait", [photo("vast", LIMIT - 1, LIMIT, versions=[version])],
                      f"{LIMIT}:1")
    assert slide["crop"] == area(0, LIMIT - 1 - (LIMIT - 1) // 4, LIMIT - 1, 1)


def many_imports_of_one_file():
    imports = [dict(photo(f"p{number}", 4000, 3000, [label("Ann", 0, 0, 400, 400)]), file="p.jpg")
               for number in range(50_000)]
    [slide] = convert("50,000 imports of one file", imports, shown=["p0"])
    assert slide["caption"] == "Ann"


def a_long_history():
    versions = [{"id": f"v{number}", "based_on": f"v{number - 1}", "edits": [{"rotate": 90}]}
                for number in range(1, 100_002)]
    [slide] = convert("100,001 versions", [photo("v0", 4000, 3000, versions=versions)])
    assert slide["rotate"] == 90


def a_long_history_of_tilts():
    """Each version is turned, straightened and trimmed a little further."""
    def version(number):
        side = 1_000_000 - 2 * number
        return {"id": f"v{number}", "based_on": f"v{number - 1}",
                "edits": [{"rotate": 90.5}, {"crop": area(1, 1, side, side)}]}

    versions = [version(number) for number in range(1, 100_002)]
    versions[-1]["labels"] = [label("Ann", 1400, 400_000, 200, 200)]
    [slide] = convert("100,001 tilts", [photo("v0", 1_000_000, 1_000_000, versions=versions)])
    assert (slide["version"], slide["rotate"], slide["caption"]) == ("v100001", 90, "Ann")


def many_small_turns():
    """They add up to exactly halfway between 111 and 112 quarter turns, and then just past it."""
    for steps, rotate in [(100_350, 270), (100_351, 0)]:
        version = {"id": "turned", "edits": [{"rotate": 0.1}] * steps}
        [slide] = convert(f"{steps:,} small turns", [photo("steps", 4000, 3000, versions=[version])])
        assert slide["rotate"] == rotate


def a_crowd_of_namesakes():
    """Their boxes touch on a tilted version, and the one that's shown crops half of them out."""
    labels = [label("Person 0", 10 * at, 5000, 10, 100) for at in range(10_000)]
    versions = [{"id": "tilted", "edits": [{"rotate": 1}], "labels": labels},
                {"id": "half", "edits": [{"crop": area(0, 0, 50_000, 10_000)}]}]
    [slide] = convert("10,000 namesakes", [photo("crowd", 100_000, 10_000, versions=versions)],
                      people=relatives(1))
    assert slide["names"] == ["Person 0"] * 5000


def the_largest_overhangs():
    """The version is the original's last pixel. Only Bob's box hangs off the original too."""
    labels = [label("Ann", 1 - LIMIT, 1 - LIMIT, LIMIT, LIMIT), label("Bob", 0, 0, LIMIT, LIMIT)]
    version = {"id": "corner", "edits": [{"crop": area(LIMIT - 1, LIMIT - 1, 1, 1)}], "labels": labels}
    [slide] = convert("the largest overhangs", [photo("vast", LIMIT, LIMIT, versions=[version])])
    assert slide["names"] == ["Bob"]


def the_largest_numbers():
    everyone = [label("Ann", 0, 0, LIMIT, LIMIT), label("Bob", -LIMIT, LIMIT, LIMIT, LIMIT)]
    photos = [photo("vast", LIMIT, LIMIT, everyone), photo("dot", 1, 1)]
    [vast, _] = convert("the widest frame", photos, f"{LIMIT}:1")
    assert vast["borders"]["left"] == (LIMIT * LIMIT - LIMIT) // 2
    [vast, _] = convert("the tallest frame", photos, f"1:{LIMIT}")
    assert vast["borders"]["top"] == (LIMIT * LIMIT - LIMIT) // 2


random.seed(1)
a_lifetime_of_photos()
a_crowd()
remnants_on_every_edge(40_000, has_room=False)
remnants_on_every_edge(24_000, has_room=True)
many_crops_of_one_size()
many_imports_of_one_file()
a_long_history()
a_long_history_of_tilts()
the_largest_numbers()
a_lifetime_for_the_resident()
a_crowd_of_relatives(10_000, relations=0)
a_crowd_of_relatives(10_000, relations=5000)
a_lifetime_of_portraits()
remnants_on_every_edge(24_000, has_room=True, is_upright=True)
many_places_in_an_upright_picture()
the_largest_portrait()
many_small_turns()
a_crowd_of_namesakes()
the_largest_overhangs()
