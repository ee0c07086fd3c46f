processes 24
sample
0-11 main;MPI_Barrier
12-17 main;MPI_Wait
18 main;flock
19 main;fsync
21 main;solve
22-23 main;solve
sample
0-11 main;MPI_Barrier
12-17 main;MPI_Wait
18 main;flock
19 main;fsync
22-23 main;halo
sample
0-11 main;MPI_Barrier
12-17 main;MPI_Wait
18 main;flock
22-23 main;solve
sample
0-11 main;MPI_Barrier
12-17 main;MPI_Wait
18 main;flock
22-23 main;halo
