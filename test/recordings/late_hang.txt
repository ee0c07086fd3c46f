processes 9
sample
0-7 main;setup
sample
0-3,5-7 main;solve
sample
0-3,5-6 main;MPI_Barrier;poll
4 main;write;fsync
8 ??
sample
0-3,5-6 main;MPI_Barrier;yield
4 main;write;fsync
sample
0-3,5-6 main;MPI_Barrier;poll
4 main;write;fsync
8 ??
