processes 4
sample
0-2 main;solve;smooth
3 start_thread;worker;read
sample
0-2 main;solve;smooth
3 start_thread;worker;read
