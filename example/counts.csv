time,joint,count,home
0.0,shoulder,4000,1
0.0,lift,120,1
0.5,shoulder,909,0
0.5,lift,-104,0
1.0,shoulder,906,0
1.5,shoulder,3997,1
4.0,shoulder,700,0
4.5,shoulder,300,0
5.0,shoulder,3997,1
