// What --fold leaves out of a report.
import server/scenarios { read_file, run_command }
import ../main { check_example, check_output, report_named, with_tool }

test "the tree, the lists and the picks stop at a folded call" with scenarios {
  with_tool(() => check_example("fold_libraries", "--fold pthread_ --fold MPI_"))
}

test "the outermost folded call counts, and a stack that ends there is whole" with scenarios {
  with_tool(() => check_example("fold_outermost", "--fold MPI_Barrier --fold MPI_ --fold MPI_"))
}

test "every sample's tree is folded, and so are doubtful groups" with scenarios {
  with_tool(() => check_example("fold_every_sample", "--from 2 --every-sample --fold MPI_"))
}

test "a pick has just one call if its stack's first is folded" with scenarios {
  with_tool(() => check_example("fold_first_call", "--fold start_thread"))
}

test "a made-up job is folded too" with scenarios {
  arguments = "-n 16 --delay 0ms --fold MPI_Wait --fold pack"
  with_tool(() => check_output(arguments, report_named("fold_made_up")))
}

test "no character of a prefix is a wildcard or a separator" with scenarios {
  with_tool(() => check_example("fold_exact", "--fold 'MPI_*' --fold M.I --fold 'Map<int, C'"))
}

fn every_other(first: Int) -> Text { List.filled_by(60, n => "{first + 2 * n}").join(",") }

test "folding leaves whole stacks and every range in what's saved" with scenarios {
  (even, odd) = (every_other(0), every_other(1))
  sending = "{even} main;halo;MPI_Send;progress;writev\n"
  receiving = "{odd} main;halo;MPI_Recv;progress;poll\n"
  given = "processes 120\nsample\n{receiving}{sending}"
  saved = "processes 120\nsample\n{sending}{receiving}"
  with_tool(() => {
    check_output("--stacks - --fold MPI_ --save -", saved, given)
    report = run_command("--stacks - --fold MPI_ --save run.txt", given).stdout
    expect report.contains("MPI_Send > …") and not report.contains("progress")
    expect read_file("run.txt") == saved
  })
}
