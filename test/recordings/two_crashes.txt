processes 8
sample
0,2-7 main;solve;MPI_Allreduce
1 main;checkpoint;fsync
sample
0,2-7 main;solve;MPI_Allreduce
1 main;checkpoint;fsync
sample
0,2-7 main;solve;MPI_Allreduce
1 main;checkpoint;fsync
