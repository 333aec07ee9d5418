lab,email,capacity,analyses
Bergen,samples@bergen.example,3,nutrients;salinity
Kiel,samples@kiel.example,2,DIC;nutrients
