// The command's options, files and exit codes. These tests run the real main on a simulated
// machine, as do those in cases/.
import json
import server/scenarios {
  CommandResult, check_all_or_nothing, check_concurrent, read_file, run_command, write_file,
}
import ./helpers { whos_who }

const family_bytes: [u8] = embed "../examples/family.json"
const expected_bytes: [u8] = embed "../examples/family-16x10.json"

fn family() -> Text { family_bytes.utf8_lossy() }
fn expected() -> Text { expected_bytes.utf8_lossy() }

const report = """
  picnic: the adjustment "sepia" is left out
  picnic: Max isn't named: cropped out of picnic-closer
  picnic: these details are left out: title
  picnic-closer: skipped in the album New house: its original is already slide 1
  receipt: left out: it isn't in any album

  """

// The file "in" has the example catalog, and "out" is an earlier run's.
pub fn with_tool(scene: fn()) {
  scenarios.run(main, autostart: false, files: [("in", family()), ("out", "old")], scene)
}

pub fn failure(exit_code: u8, message: Str) -> CommandResult {
  CommandResult { exit_code, stderr: "frame-albums: {message}\n" }
}

test "the sequence is printed or saved, and the report goes to standard error" with scenarios {
  with_tool(() => {
    printed = CommandResult { stdout: expected(), stderr: report }
    expect run_command("in --shape 16:10") == printed
    expect run_command("in --shape 16x10") == printed
    expect run_command("in --shape 16:10 --out out") == CommandResult { stderr: report }
    expect read_file("out") == expected()
  })
}

test "choosing an album leaves the other photos out without a report" with scenarios {
  with_tool(() => {
    write_file("in", family().replace("New house", "House"))
    outcome = run_command("in -s 4:3 -a House --caption-length 7")
    slides = json.decode<convert.FrameCatalog>(outcome.stdout).slides
    expect slides.map(slide => slide.caption) == ["Ann, Cy", "Bob, Ann"]
    expect outcome.stderr == """
      picnic: the adjustment "sepia" is left out
      picnic: Max isn't named: cropped out of picnic-closer
      picnic: the caption takes 8 characters to name everyone, and the frame shows 7
      picnic: these details are left out: title

      """
  })
}

test "a tilted version, a stray box and an unknown item are each reported" with scenarios {
  with_tool(() => {
    write_file(
      "in",
      family()
        .replace(`"rotate": 90`, `"rotate": 88.5`)
        .replace(`"left": 3300`, `"left": 4000`)
        .replace(`"picnic-closer"]`, `"gone", "receipt"]`),
    )
    expect run_command("in -s 4:3 -o out") == CommandResult {
      stderr: """
        picnic: the adjustment "sepia" is left out
        picnic: the label for Max is ignored: its box is outside the picture of picnic
        picnic: these details are left out: title
        stairs: the tilt of stairs-upright is left out: the frame only makes quarter turns
        gone: skipped in the album New house: the catalog has no such photo or version

        """,
    }
  })
}

test "an empty sequence is saved over the old one" with scenarios {
  with_tool(() => {
    write_file("in", family().replace(`"stairs", "picnic-closer"`, ""))
    expect run_command(`in -s 16:10 -a "New house" -o out`) == CommandResult {}
    expect json.decode<convert.FrameCatalog>(try read_file("out")).slides == []
  })
}

test "each failure has its exit code, and changes no file" with scenarios {
  with_tool(() => {
    write_file("bad", family().replace("receipt", "picnic"))
    expect run_command("bad -s 4:3 -o out") == failure(1, "the id picnic is used twice")
    expect run_command("gone -s 4:3 -o out") == failure(2, `"gone": no such file or folder`)
    expect run_command("in -s 4:3 -a Work -o out")
      == failure(2, "the catalog has no album named Work")
    expect run_command("in -s 4:3 -o ./in") == failure(2, "--out is the library's own catalog")
    expect run_command("in -s wide -o out").exit_code == 2
    expect run_command("in -s 4:3 -o gone/out")
      == failure(3, `couldn't write the sequence: "gone/out": no such file or folder`)
    expect read_file("in") == family()
    expect read_file("out") == "old"
  })
}

test "whatever fails, the saved sequence is the old one or the new one" with scenarios {
  with_tool(() => check_all_or_nothing("in -s 4:3 -o out"))
}

test "two runs that save to one file act as if one ran after the other" with scenarios {
  with_tool(() => check_concurrent("in -s 4:3 -o out", "in -s 16:10 -o out"))
}

test "a resident's file that's wrong or missing is refused, and nothing is written" with scenarios {
  with_tool(() => {
    command = "in -s 16:10 --resident who" + each("", " -o out")
    expect run_command(command) == failure(2, `"who": no such file or folder`)

    write_file("who", whos_who([`{"labels": ["Joan Hart", "Mum"], "call": "Nan"}`]))
    expect run_command(command)
      == failure(1, "the resident's file: these labels are in more than one entry: Mum")

    write_file("who", `{"people": [`)
    expect run_command(command)
      == failure(1, "the resident's file: line 1: must be JSON, but ends too soon")
    expect read_file("out") == "old"
  })
}

test "the resident's file is never written over, even if it's invalid" with scenarios {
  with_tool(() => {
    contents = each(whos_who(), "notes")
    write_file("who", contents)
    expect run_command("in -s 16:10 --resident who --out ./who")
      == failure(2, "--out is the resident's file")
    expect read_file("who") == contents
  })
}
