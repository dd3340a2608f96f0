mass,x,y,z,vx,vy,vz
3,-0.25,0,0,0,-0.5,0
1,0.75,0,0,0,1.5,0
