investigator,sample,analysis,volume_ml,lab
Okafor,1010,nutrients,50,
Okafor,1029,nutrients,50,
Lindqvist,1029,DIC,500,
Tanaka,1032,salinity,200,
Lindqvist,1041,DIC,500,Kiel
