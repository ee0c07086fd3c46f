processes 40
sample
0-19 main;solve;MPI_Allreduce;poll
20-28 main;dump;MPI_File_sync;fsync
29-37 main;halo;MPI_Wait;poll
38 main;log;write
39 main;plot
sample
0-19 main;solve;MPI_Allreduce;poll
20-28 main;dump;MPI_File_sync;fsync
29-37 main;halo;MPI_Wait;poll
38 main;log;write
39 main;draw
