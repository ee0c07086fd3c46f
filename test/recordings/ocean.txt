# ocean model, hung at step 812
processes 20

sample
14-19,0-5,7-12 main;Ocean::step();MPI_Allreduce;poll
6	main;Ocean::step();std::vector<std::pair<int, int> >::resize(unsigned long);__lll_lock_wait
13 main;Ocean::step();MPI_Recv
  sample  
  # ten seconds later
0-3 main;Ocean::step();MPI_Allreduce
4-5,7-12   main;Ocean::step();MPI_Allreduce;poll
13-13 main;Ocean::step();{lambda()#1}
14-19 main;Ocean::step();MPI_Allreduce;poll
6 main ; Ocean::step() ;	std::vector<std::pair<int, int> >::resize(unsigned long) ; __lll_lock_wait