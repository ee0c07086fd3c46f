processes 9
sample
0-4 main;MPI_Barrier
5-8 main;setup
sample
0-4 main;MPI_Barrier
5-7 main;solve
sample
0-4 main;MPI_Barrier
5 main;fsync
7 main;halo
sample
0-4 main;MPI_Barrier
7 main;solve
sample
0-4 main;MPI_Barrier
