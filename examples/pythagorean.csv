mass,x,y,z,vx,vy,vz
3,1,3,0,0,0,0
4,-2,-1,0,0,0,0
5,1,-1,0,0,0,0
