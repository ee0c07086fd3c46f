import ./helpers { stack }

fn written(frames: Str, prefixes: List<Prefix>) -> Text { excerpt(stack(frames), prefixes).text() }

test "a stack is written as far as its outermost folded call" {
  expect written("main halo MPI_Wait progress poll", ["MPI_"]) == "main > halo > MPI_Wait > …"
  expect written("main halo MPI_Wait", ["MPI_"]) == "main > halo > MPI_Wait"
  expect written("main dump MPI_File_sync MPI_Barrier poll", ["MPI_"])
    == "main > dump > MPI_File_sync > …"
  expect written("main main", ["main"]) == "main > …"
  expect written("", ["main"]) == ""
}

test "prefixes may be in any order, be repeated or match nothing" {
  other = each("poll", "MPI_", "MPI_Wait", "absent")
  expect written("main MPI_Wait poll read", [other, "MPI_"]) == "main > MPI_Wait > …"
  expect written("main MPI_Wait poll read", ["MPI_", other]) == "main > MPI_Wait > …"
}

test "a prefix has to match the start of one name exactly" {
  prefix = each("mpi_", "PI_", "MPI_*", "M.I", " MPI_", "MPI_Waitall", "main;MPI_", "main > MPI_")
  expect written("main MPI_Wait poll", [prefix]) == "main > MPI_Wait > poll"
}
