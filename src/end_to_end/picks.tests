// Which processes the report gives to debug.
import server/scenarios
import ../main { check_example, sections, with_tool }

test "a hung machine is picked, though it's too common to be unusual" with scenarios {
  with_tool(() => check_example("hung_machine"))
}

test "the last common group is picked even if its list hides it" with scenarios {
  with_tool(() => check_example("hidden_machine", "--groups 1 --fold MPI_"))
}

test "a process that moves and then vanishes is missing, and not still moving" with scenarios {
  with_tool(() => check_example("vanished"))
}

test "a process vanishes, moved or not, if it's in a sample that's taken" with scenarios {
  with_tool(() => check_example("vanished_from", "--from 2"))
}

test "the vanished come between the always missing and the last common group" with scenarios {
  with_tool(() => check_example("pick_order"))
}

test "a process that's both stuck and missing from every sample is picked once" with scenarios {
  with_tool(() => {
    expect sections("-n 16 --job deadlock --delay 700ms --seed 133")[5].lines()[1..] == [
      "  0: stuck in MPI_Ssend > futex_wait (one of 2)",
      "  3: missing from every sample (one of 3)",
      "  2: missing from the last two samples (one of 2)",
      "  1: waiting in MPI_Allreduce > futex_wait (one of 14)",
    ]
    expect sections("-n 16 --job deadlock --delay 1500ms --seed 21")[6].lines()[1..] == [
      "  0: possibly stuck in MPI_Ssend > futex_wait (one of 2)",
      "  1: missing from every sample (one of 11)",
      "  6: missing from the last two samples (one of 2)",
      "  2: waiting in MPI_Allreduce > futex_wait (one of 14)",
    ]
  })
}
