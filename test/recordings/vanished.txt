processes 8
sample
0-5,7 main;MPI_Barrier
6 main;solve
sample
0-5,7 main;MPI_Barrier
6 main;fsync
sample
0-5,7 main;MPI_Barrier
sample
0-5,7 main;MPI_Barrier
sample
0-5,7 main;MPI_Barrier
