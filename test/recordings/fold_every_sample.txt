processes 9
sample
0-8 main;setup
sample
0-5 main;solve;MPI_Allreduce;futex_wait
6 main;dump;MPI_File_write;pwrite
7 main;halo;MPI_Send;poll
sample
0-5 main;solve;MPI_Allreduce;futex_wait
6 main;dump;MPI_File_write;pwrite
7 main;halo;MPI_Recv;poll
sample
0-5 main;solve;MPI_Allreduce;futex_wait
7 main;halo
sample
0-5 main;solve;MPI_Allreduce;futex_wait
7 main;halo;MPI_Send;poll
