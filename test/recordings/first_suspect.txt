processes 16
sample
0-2 main;flock
3-4 main;send
7-15 main;MPI_Barrier
5 main;write
6 main;read
sample
0-2 main;flock
3-4 main;send
7-15 main;MPI_Barrier
6 main;read
sample
0-2 main;flock
3-4 main;send
7-15 main;MPI_Barrier
5 main;write
6 main;read
