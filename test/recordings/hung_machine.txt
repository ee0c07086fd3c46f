processes 4096
sample
0-3967 main;MPI_Barrier
3968-4095 main;fsync
sample
0-3967 main;MPI_Barrier
3968-4095 main;fsync
sample
0-3967 main;MPI_Barrier
3968-4095 main;fsync
sample
0-3967 main;MPI_Barrier
3968-4095 main;fsync
sample
0-3967 main;MPI_Barrier
3968-4095 main;fsync
