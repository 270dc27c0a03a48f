time,machine,order,amount,notes
02:00,Perkins,start,,
02:00:15,Perkins,look,,
02:00:20,Perkins,speed,-1.46,leave it 0.04 Hz fast
02:00:20,Perkins,volts,-28,
02:00:30,Lister,stop,,too soon
02:00:40,Perkins,close,,a guess
02:00:40.7,Perkins,close,,the time that the refusal gave
02:05,Lister,stop,,for service
03:00,Lister,auto,,
03:05,Perkins,auto,,
