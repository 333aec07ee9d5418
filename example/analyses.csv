analysis,destructive
nutrients,yes
DIC,yes
salinity,no
