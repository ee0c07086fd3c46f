processes 8
sample
0-4,7 main;solve;MPI_Allreduce;wait_sync;futex_wait
5 main;halo;pack;pthread_mutex_lock;futex_wait
6 main;halo;MPI_Wait;progress;poll
sample
0-4,7 main;solve;MPI_Allreduce;wait_sync;futex_wait
5 main;halo;pack;pthread_mutex_lock;futex_wait
6 main;halo;MPI_Wait;progress;poll
