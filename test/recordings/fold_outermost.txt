processes 9
sample
0-5 main;halo;MPI_Wait
6 main;dump;MPI_File_sync;MPI_Barrier;poll
7 main;log;mpi_log;write
8 main;trace;PMPI_Send;poll
sample
0-5 main;halo;MPI_Wait
6 main;dump;MPI_File_sync;MPI_Barrier;poll
7 main;log;mpi_log;write
8 main;trace;PMPI_Send;poll
