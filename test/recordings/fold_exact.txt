processes 4
sample
0-1 main;solve;MPI_Allreduce;poll
2 main;Map<int, Cell>::at;rehash;malloc
3 main;Map<int>::at;find
sample
0-1 main;solve;MPI_Allreduce;poll
2 main;Map<int, Cell>::at;rehash;malloc
3 main;Map<int>::at;find
