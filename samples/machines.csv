name,kw,volts,hertz,breaker_ms,droop_percent
Lister,40,400,50,90,4
Perkins,100,428,51.5,420,3
Cummins,60,380,48.8,180,6
