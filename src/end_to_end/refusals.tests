// Command lines and recordings that the command refuses.
import server/scenarios { read_file, run_command, write_file }
import ../main {
  check_output, check_refused, messy_recording, recording_named, tidy_recording, with_tool,
}

test "options that make no sense are refused" with scenarios {
  arguments = each(
    "-n 0",
    "--fanout 1",
    "--samples 0",
    "--groups 0",
    "--ranges 0",
    "--job lunch",
    "--loss 101",
    "--delay=-1s",
    "--crash 0",
    "--crash 273",
    "--crashes 273",
    "--crash 1 --crashes 272",
    "--silent 4097",
  )
  with_tool(() => check_refused(arguments, "", ""))
}

test "a made-up job's options are refused with a recording, even at their defaults" with scenarios {
  option = each("-n 4096", "--processes 4096", "--job ring", "--samples 5")
  with_tool(() => {
    check_refused("--stacks - {option}", "processes 4096\nsample\n0-4095 main\n", "--stacks")
  })
}

test "a crash has to name a collector that the tree has" with scenarios {
  with_tool(() => check_refused("-n 64 --fanout 4 --crash 21", "", "--crash"))
}

test "too many silent processes are refused before too many crashes, in the job's own words"
    with scenarios {
  (job, complaint) = each(
    ("-n 9", "--silent is more than --processes"),
    ("--stacks -", "--silent is more than the recording's processes: it has 9"),
  )
  with_tool(() => check_refused("{job} --silent 10 --crash 1", tidy_recording, complaint))
}

test "faults go by the recording's size" with scenarios {
  (option, most) = each(("--silent", 8), ("--crash", 6), ("--crashes", 6))
  input = "processes 8\nsample\n0-7 main\n"
  with_tool(() => {
    expect run_command("--stacks - --fanout 2 {option} {most}", input).exit_code == 0
    check_refused("--stacks - --fanout 2 {option} {most + 1}", input, "has {most}")
  })
}

test "--from has to name one of a recording's samples" with scenarios {
  with_tool(() => {
    check_refused(
      each("--from 1", "--stacks - --from 0", "--stacks - --from 6"),
      recording_named("late_hang"),
      "--from",
    )
    last = run_command("--stacks - --from 5", recording_named("late_hang")).stdout
    expect last.starts_with("Took 1 sample of") and last.contains("\nSample 5: 8 reported")
  })
}

const mixed_dumps = "# two dumps got mixed\nprocesses 8\n\nsample\n0-5 main;solve\n"
  + "7,5-6 main;solve\n8 main\nsample\n0-7 main\n"

test "a bad recording is refused, with what's wrong" with scenarios {
  with_tool(() => {
    write_file("bad.txt", mixed_dumps)
    check_refused("--stacks bad.txt", "", "line 6: process 5 is listed twice in one sample")
    check_refused("--stacks absent.txt", "", "absent.txt")
    check_refused("--stacks -", "processes 8\n", "no sample")
    check_refused("--stacks -", concat(["processes 8\nsample\n# ", [0xff]]), "UTF-8")
  })
}

test "skipped samples are still checked" with scenarios {
  with_tool(() => {
    write_file("bad.txt", mixed_dumps)
    check_refused("--stacks bad.txt --from 2", "", "line 6")
  })
}

test "a refused run saves nothing" with scenarios {
  arguments =
    each("--stacks -", "--stacks run.txt --from 5", "--stacks run.txt --silent 10", "--crashes 273")
  with_tool(() => {
    write_file("run.txt", messy_recording)
    check_refused("{arguments} --save run.txt", mixed_dumps, "")
    expect read_file("run.txt") == messy_recording
  })
}

test "an older recording still reads back after a refused run" with scenarios {
  older = "processes 2\nsample\n0-1 main;older\n"
  with_tool(() => {
    write_file("hang.txt", "processes 2\nsample\n0-1 main;setup\nsample\n0-1 main;solve\n")
    write_file("run.txt", older)
    check_refused("--stacks hang.txt --from 3 --save run.txt", "", "--from")
    check_output("--stacks run.txt --save -", older)
  })
}

test "an empty prefix is refused, and nothing is saved" with scenarios {
  saving = each("", "--save -", "--save run.txt")
  with_tool(() => {
    check_refused("-n 16 --fold pack --fold '' {saving}", "", "--fold")
    expect read_file("run.txt") is none
  })
}

test "a second recording to read, or file to save, is refused" with scenarios {
  with_tool(() => {
    for name in ["a.txt", "b.txt"] { write_file(name, "processes 2\nsample\n0-1 main;solve\n") }
    check_refused("--stacks a.txt --stacks b.txt", "", "--stacks")
    check_refused("-n 4 --save a --save b", "", "--save")
    expect read_file("a") is none and read_file("b") is none
  })
}

type FileOption = stacks | save

type Spelling = apart | joined | dash

type Mentions = List<(FileOption, Spelling)> where it.size <= 4

fn mention(option: FileOption, spelling: Spelling) -> Text {
  match spelling {
    :apart => "--{option.name} {option.name}_apart"
    :joined => "--{option.name}={option.name}_joined"
    :dash => "--{option.name} -"
  }
}

// Other options can still be repeated, and a value that looks like --stacks or --save isn't one.
test "each file that's named is used, or else the run is refused" (mentions: Mentions)
    with scenarios {
  named = mentions.map(((option, spelling)) => mention(option, spelling)).join(" ")
  arguments = "--seed 2 --seed 3 --fold=--stacks --fold=--save --fold save {named}"
  repeated = FileOption.all.filter(option => mentions.count(each => each.0 == option) > 1)
  with_tool(() => {
    for name in ["stacks_apart", "stacks_joined"] { write_file(name, tidy_recording) }
    small_job = if mentions.any(each => each.0 is :stacks) { "" } else { "-n 9" }
    result = run_command("{arguments} {small_job}", tidy_recording)
    if repeated.is_empty() {
      expect result.exit_code == 0 and result.stderr == ""
    } else {
      expect result.exit_code == 2 and result.stdout == ""
      expect repeated.any(option => result.stderr.contains("--{option.name}"))
    }

    for spelling in Spelling.all[..2] {
      expect (read_file("save_{spelling.name}") is not none)
        == (repeated.is_empty() and mentions.has((:save, spelling)))
    }
  })
}
